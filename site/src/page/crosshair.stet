// The keyboard's pointer, which the arrow keys move over the map while it has the focus.
import shading { Vec2, vec2 }
import ./state

const step_in_pixels: F32 = 10

// This is from the middle of the window, and is none until the keyboard is used.
var offset: Vec2? = none

live middle = state.game.camera.window / 2
live pixel = @offset.map(it => @middle + it.max(@middle * -1).min(@middle))

// Any key that isn't the crosshair's own goes to the camera.
pub fn press(key: KeyEvent) {
  if key.shift or key.ctrl or key.alt or key.meta { return state.steer(key) }
  match key.key {
    "ArrowLeft" => step(vec2(-1, 0))
    "ArrowRight" => step(vec2(1, 0))
    "ArrowUp" => step(vec2(0, -1))
    "ArrowDown" => step(vec2(0, 1))

    // A key that's held down would build and take away by turns.
    "Enter" | " " => if not key.repeat and @pixel is some(at) { state.click(at) }
    else => return state.steer(key)
  }

  key.prevent_default()
}

pub fn show() { step(Vec2.zero()) }

pub fn hide() {
  if @offset is none { return }
  @offset = none
  state.stop_pointing()
}

fn step(direction: Vec2) {
  @offset = (@pixel else @middle) - @middle + direction * step_in_pixels
  if @pixel is some(at) { state.point(at) }
}

pub view Crosshair() {
  at = @pixel else return

  <div class="crosshair" style.left="{at.x}px" style.top="{at.y}px">
    if at == @middle { <p>"Arrow keys aim, and Enter clicks."</p> }
  </div>
}
