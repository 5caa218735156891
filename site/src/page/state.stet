// The page's world, and the ways in which the page changes it.
import shading { Vec2, vec2 }
import extra/gestures { Motion }
import widgets/dialog
import widgets/toasts
import ../city/walking { BadFootpath }
import ../rules/progress { Progress }
import ../rules/works { TooDear }
import ../world/hand { Hand, Tool }
import ../world/playback { Speed }
import ../world/world { World }
import ./hints
import ./keeping { Keeper }

var keeper = Keeper()

// What the page found when it loaded, or none if that couldn't be read.
var opened = @keeper.known_progress()

// The game's progress, whether or not that could be saved. The score and the plan read this, since
// it has tonight's score from the moment that everyone is home.
pub var progress = @opened else Progress()

pub var game = World.resume(@progress)

task report_unreadable {
  if @opened is none {
    keeping.warn("The saved summer couldn't be read, so this is a new one.")
  }
}

fn record_progress() {
  @progress = @game.summer.progress()
  @keeper.save(@progress)
}

pub action start_over() {
  skip if running

  is_sure = await dialog.confirm(
    "Start a new summer?",
    detail: "You'll lose what you've built, the coins that you've earned, your scores and your stars.",
    accept: "Yes, start over",
    decline: "No, keep playing",
    is_destructive: true,
  )
  if not is_sure { return }
  @keeper.forget()
  @progress = Progress()
  @game = World.resume(@progress)
}

pub fn pixels(x: F64, y: F64) -> Vec2 { vec2(F32(x), F32(y)) }

pub fn advance(seconds: F64, window: Vec2) {
  @game.camera.resize(window)
  was_playing = @game.playback.phase is :playing
  @game.advance(seconds)

  // A go that leaves the score as it was is saved too, since another tab may have started over.
  if was_playing and @game.playback.phase is :over(_) { record_progress() }
}

pub fn move_camera(motion: Motion) {
  @game.move_camera(pixels(motion.dx, motion.dy), pixels(motion.x, motion.y), F32(motion.scale))
}

pub fn zoom_by(scale: F64) {
  middle = @game.camera.window.to_f64() / 2
  move_camera(Motion { x: middle.x, y: middle.y, scale })
}

pub fn steer(key: KeyEvent) {
  window = @game.camera.window.to_f64()
  if gestures.key(key, window.x, window.y) is some(motion) { move_camera(motion) }
}

pub fn start_evening() { @game.start_evening() }

pub fn switch_evening() { @game.switch_evening() }

pub fn set_speed(speed: Speed) { @game.set_speed(speed) }

pub fn pick_up(tool: Tool) { @game.pick_up(tool) }

pub fn point(pixel: Vec2) { @game.pointer = pixel }

pub fn stop_pointing() { @game.pointer = none }

pub fn click(pixel: Vec2) {
  point(pixel)
  @game.click() catch refusal {
    words = match refusal {
      TooDear(dear) => hints.too_dear(dear.price)
      BadFootpath(why) => hints.objection(why)
    }

    toasts.show(words, kind: :warning)
  }

  if @game.summer.progress() != @progress { record_progress() }

  // What's just been built shouldn't be marked for removal before the pointer has moved.
  stop_pointing()
}
