// Draws a frame, from the ground up.
import browser
import gpu
import graphics { Frame, RenderPass }
import shading { black, transparent }
import ../camera { Camera }
import ./ground
import ./light { Light }
import ./paving
import ./shapes { Shape }
import ./water { Current }

// What stays on the GPU from frame to frame. None of it is lost for good if the GPU is.
pub type Scene { flow: gpu.Buffer<Current>, paving: gpu.Buffer<Shape> }

pub fn Scene.new() -> Scene {
  Scene { flow: gpu.Buffer.of(water.currents()), paving: gpu.Buffer.of(paving.all()) }
}

pub fn Scene.draw(self, canvas: HTMLCanvasElement, camera: Camera, ticks: F32) {
  var frame = Frame(canvas)
  (width, height) = if camera.is_upright() {
    (frame.height, frame.width)
  } else {
    (frame.width, frame.height)
  }

  light = Light(ticks, 0.1, camera.in_sight().size.x / F32(width))
  city = frame.render_to_texture(width, height, transparent, (edit pass) => {
    pass.camera = camera.in_sight()
    @draw_city(edit pass, light)
  })

  frame.render_to_screen(black, (edit pass) => pass.fill(pixel => {
    pixel.sample(city, camera.turn(pixel.uv)).rgb() * light.sky
  }))
}

fn Scene.draw_city(self, edit pass: RenderPass, light: Light) {
  pass.fill(pixel => ground.color_at(pixel.position_2d(), @flow, light))
  shapes.draw(edit pass, @paving, light)
}
