import shading { Vec2 }
import ../city/terrain
import ../rules/river { Channel }
import ./ground

// Whether a place is in the river or in one of these channels, counting the wall at their edges.
pub fn is_in_water(at: Vec2, wet: [Channel]) -> Bool {
  ground.sound(terrain.to_chart(at)).depth > -2
    or wet.any(channel => terrain.channel_line(channel).any(point => (point - at).length() < 14))
}
