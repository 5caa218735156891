// The page's world, and the ways in which the page changes it.
import shading { Vec2, vec2 }
import extra/gestures { Motion }
import ../world { Speed, World }

pub var game = World()

pub fn pixels(x: F64, y: F64) -> Vec2 { vec2(F32(x), F32(y)) }

pub fn advance(seconds: F64, window: Vec2) {
  @game.camera.resize(window)
  @game.advance(seconds)
}

pub fn move_camera(motion: Motion) {
  @game.camera.move(pixels(motion.dx, motion.dy), pixels(motion.x, motion.y), F32(motion.scale))
}

pub fn set_speed(speed: Speed) { @game.speed = speed }
