// The page: it finds a GPU, passes input to the world, and draws it on each frame.
import browser
import gpu
import graphics
import shading { vec2 }
import extra/gestures
import extra/zoomable/buttons
import widgets/dialog
import widgets/toasts
import widgets/tooltips
import ./city/districts { District }
import ./page/biography { Biography }
import ./page/crosshair { Crosshair }
import ./page/keeping
import ./page/plan { Plan }
import ./page/presses
import ./page/scoreboard { DistrictLabel, Headcount, Score, Verdict }
import ./page/state
import ./page/toolbar { Toolbar }
import ./scene/scene { Scene }
import ./world/camera

// The saved summer is erased only after a yes, and nothing but a whole summer is saved.
claim before keeping.Keeper.forget() { dialog.confirm returned true }
claim never uses Storage.set except [keeping.Keeper.save, keeping.Keeper.forget]

// A hidden tab gets no frames, and the evening shouldn't leap ahead when it's shown again.
const longest_frame_ms = 250.0

var screen: HTMLCanvasElement? = none
var has_gpu: Bool? = none
var pointers = gestures.Pointers.new()

// A browser may take its GPU away, as after a long sleep, and then have none for a while.
task find_gpu {
  loop {
    @has_gpu = await gpu.start()
    if @has_gpu == true {
      await gpu.lost()
      @has_gpu = none
    }

    await sleep(2s)
  }
}

task play {
  run while @has_gpu == true and @screen is some(canvas)

  painter = Scene()
  var last_frame = await Window.next_frame(), elapsed = 0.0
  loop {
    graphics.resize_to_display(canvas)
    state.advance(elapsed / 1000.0, vec2(F32(canvas.client_width), F32(canvas.client_height)))
    painter.draw(canvas, state.game)

    now = await Window.next_frame()
    elapsed = min(now - last_frame, longest_frame_ms)
    last_frame = now
  }
}

view Page() {
  <main class="dark" on.keydown={toolbar.press(event)}>
    <CityMap/>
    if @has_gpu == true {
      for district in District.all { <DistrictLabel district={district}/> }
      <div class="top">
        <Headcount/>
        <div class="side">
          <Score/>
          if state.game.following.person is some(id) { <Biography id={id}/> }
        </div>
      </div>
      <div class="zoom">
        <buttons.Buttons
          can_zoom_in={state.game.camera.zoom < camera.closest_zoom}
          can_zoom_out={state.game.camera.zoom > 1}
          on.zoom={state.zoom_by(value)}
        />
      </div>
      <div class="foot">
        match state.game.playback.phase {
          :waiting => <Plan/>
          :playing => {}
          :over(_) => <Verdict/>
        }
        <Toolbar/>
      </div>
      <Crosshair/>
    } else if @has_gpu == false {
      <p class="panel no-gpu">"This page needs a browser that has WebGPU."</p>
    }
    <tooltips.Tooltips/>
    <toasts.ToastList/>
    <dialog.ConfirmDialog/>
  </main>
}

view CityMap() {
  var is_stray = false

  <canvas
    role="img"
    aria-label="A city seen from above, whose people float home down its river."
    tabindex="0"
    on.keydown={if @has_gpu == true { crosshair.press(event) }}
    on.keyup={if event.key == "Tab" { crosshair.show() }}
    on.blur={crosshair.hide()}
    on.mount={@screen = element}
    on.pointerdown={
      @is_stray = presses.is_stray(event)
      if event.button == 0 { @pointers.press(event) }
    }
    on.pointermove={
      crosshair.hide()
      state.point(state.pixels(event.x, event.y))
      if @pointers.move(event) is some(motion) { state.move_camera(motion) }
    }
    on.pointerup={
      if @pointers.lift(event) and not @is_stray and @has_gpu == true {
        state.click(state.pixels(event.x, event.y))
      }
    }
    on.pointerleave={state.stop_pointing()}
    on.pointercancel={@pointers.cancel(event)}
    on.wheel.prevent={state.move_camera(gestures.wheel(event, always_zooms: true))}
  ></canvas>
}
