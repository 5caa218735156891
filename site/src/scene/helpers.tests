import shading { Vec2 }
import ../city/terrain
import ../rules/river { Channel }
import ../world/hand { Tool }
import ../world/world { World }
import ./ground

// Whether a place is in the river or in one of these channels, counting the wall at their edges.
pub fn is_in_water(at: Vec2, wet: [Channel]) -> Bool {
  ground.sound(terrain.to_chart(at)).depth > -2
    or wet.any(channel => terrain.channel_line(channel).any(point => (point - at).length() < 14))
}

pub fn click_with(edit world: World, tool: Tool, places: [Vec2]) {
  world.pick_up(tool)
  for place in places {
    world.pointer = world.camera.to_window(place)
    world.click()
  }
}
