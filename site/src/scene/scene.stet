// Draws a frame, from the ground up.
import browser
import gpu
import graphics { Extent, Frame, RenderPass, Texture }
import shading { black, rgb, transparent, white }
import ../camera { Camera }
import ../world { World }
import ./channels
import ./cues
import ./fixtures
import ./ground
import ./light { Light }
import ./paving
import ./people { Throng }
import ./props { Prop }
import ./shapes { Shape }
import ./townscape
import ./trails
import ./water { Current }

const shade = rgb(0.5, 0.54, 0.72)

// What stays on the GPU from frame to frame. None of it is lost for good if the GPU is.
pub type Scene { flow: gpu.Buffer<Current>, paving: gpu.Buffer<Shape>, props: gpu.Buffer<Prop> }

pub fn Scene.new() -> Scene {
  Scene {
    flow: gpu.Buffer.of(water.currents()),
    paving: gpu.Buffer.of(paving.all()),
    props: gpu.Buffer.of(townscape.all()),
  }
}

pub fn Scene.draw(self, canvas: HTMLCanvasElement, world: World) {
  camera = world.camera
  throng = Throng(world.summer.evening.people, world.now())
  var frame = Frame(canvas)
  (width, height) = layer_size(frame, camera)
  light = Light(world.now(), 0.1, camera.in_sight().size.x / F32(width), camera.zoom)
  shadows = frame.render_to_texture(width, height, transparent, format: :r8, (edit pass) => {
    pass.camera = camera.in_sight()
    props.draw_shadows(edit pass, @props, light)
  })

  city = frame.render_to_texture(width, height, transparent, (edit pass) => {
    pass.camera = camera.in_sight()
    @draw_city(edit pass, world, throng, shadows, light)
  })

  frame.render_to_screen(black, (edit pass) => pass.fill(pixel => {
    pixel.sample(city, camera.turn(pixel.uv)).rgb() * light.sky
  }))
}

// Layers are drawn with the river running across them, and only the last pass turns them upright.
fn layer_size(frame: Frame, camera: Camera) -> (Extent, Extent) {
  if camera.is_upright() { (frame.height, frame.width) } else { (frame.width, frame.height) }
}

fn Scene.draw_city(
  self,
  edit pass: RenderPass,
  world: World,
  throng: Throng,
  shadows: Texture,
  light: Light,
) {
  pass.fill(pixel => ground.color_at(pixel.position_2d(), @flow, light))
  channels.draw(edit pass, world.levels, light)
  trails.draw(edit pass, throng.ribbons, light)
  people.draw(edit pass, throng.in_water, light)
  shapes.draw(edit pass, @paving, light)
  pass.fill_with_alpha(:multiply, pixel => {
    white.mix(shade, pixel.sample(shadows, pixel.uv).r * (0.3 + 0.7 * light.sunshine())).opaque()
  })

  props.draw(edit pass, @props, light)
  shapes.draw(edit pass, gpu.Buffer.of(fixtures.underfoot(world.summer.works)), light)
  people.draw(edit pass, throng.on_streets, light)
  footpaths = fixtures.footpaths(world.summer.works, throng.footpaths_in_use)
  shapes.draw(edit pass, gpu.Buffer.of(footpaths), light)
  people.draw(edit pass, throng.on_footpaths, light)
  marks = fixtures.signals(world.summer, light) + cues.all(world)
  shapes.draw(edit pass, gpu.Buffer.of(marks.map(mark => mark.glowing(light))), light)
}
