// The page: it finds a GPU, passes input to the world, and draws it on each frame.
import browser
import gpu
import graphics
import shading { Vec2, vec2 }
import extra/gestures
import ./scene/scene { Scene }
import ./world { World }

var screen: HTMLCanvasElement? = none
var has_gpu: Bool? = none
var pointers = gestures.Pointers.new()
var city = World()

// A browser may take its GPU away, as after a long sleep, and then have none for a while.
task find_gpu {
  loop {
    @has_gpu = await gpu.start()
    if @has_gpu == true {
      await gpu.lost()
      @has_gpu = none
    }

    await sleep(2s)
  }
}

task play {
  run while @has_gpu == true and @screen is some(canvas)

  stage = Scene()
  var last_frame = await Window.next_frame()
  loop {
    now = await Window.next_frame()
    graphics.resize_to_display(canvas)
    @city.camera.resize(vec2(F32(canvas.client_width), F32(canvas.client_height)))

    // A hidden tab gets no frames, so the gap is limited.
    @city.advance(min(now - last_frame, 250.0) / 1000.0)
    last_frame = now
    stage.draw(canvas, @city)
  }
}

fn pixels(x: F64, y: F64) -> Vec2 { vec2(F32(x), F32(y)) }

fn move_camera(motion: gestures.Motion) {
  @city.camera.move(pixels(motion.dx, motion.dy), pixels(motion.x, motion.y), F32(motion.scale))
}

view Page() {
  <main>
    <canvas
      role="img"
      aria-label="A city seen from above, whose people float home down its river."
      on.mount={@screen = element}
      on.pointerdown={if event.button == 0 { @pointers.press(event) }}
      on.pointermove={if @pointers.move(event) is some(motion) { move_camera(motion) }}
      on.pointerup={@pointers.lift(event)}
      on.pointercancel={@pointers.cancel(event)}
      on.wheel.prevent={move_camera(gestures.wheel(event, always_zooms: true))}
    ></canvas>
    if @has_gpu == false {
      <p class="no-gpu">"This page needs a browser that has WebGPU."</p>
    }
  </main>
}
