// Which part of the map the window shows. In a tall window, x and y trade places, so that the river
// runs down the screen.
import shading { Camera2d, Vec2, clamp, vec2 }

const city_center = vec2(1010, 0)
const city_size = vec2(2040, 1275)
const chase_zoom: F32 = 3
pub const closest_zoom: F32 = 6

// `window` is in the page's pixels. At a zoom of 1, the whole city is in sight.
pub type Camera {
  pub readonly window: Vec2 = vec2(960, 600),
  pub readonly zoom: F32 = 1,
  center: Vec2 = city_center,
}

pub fn Camera.new() -> Camera { Camera {} }

pub fn Camera.is_upright(self) -> Bool { @window.y > @window.x }

// Takes a size or a direction from the window to the map, or back again.
pub fn Camera.turn(self, v: Vec2) -> Vec2 {
  if @is_upright() { vec2(v.y, v.x) } else { v }
}

// How many of the page's pixels one unit of the map takes.
pub fn Camera.scale(self) -> F32 {
  fit = @turn(@window) / city_size
  @zoom * min(fit.x, fit.y)
}

pub fn Camera.to_map(self, pixel: Vec2) -> Vec2 { @center + @turn(pixel - @window / 2) / @scale() }

pub fn Camera.to_window(self, at: Vec2) -> Vec2 { @window / 2 + @turn(at - @center) * @scale() }

pub fn Camera.in_sight(self) -> Camera2d {
  size = @turn(@window) / @scale()
  Camera2d { top_left: @center - size / 2, size }
}

pub fn Camera.resize(edit self, window: Vec2) {
  @window = window.max(vec2(1, 1))
  @look_at(copy @center)
}

// Drags the map by `shift` pixels, and then magnifies it about the pixel `around`.
pub fn Camera.move(edit self, shift: Vec2, around: Vec2, growth: F32) {
  held = @to_map(around - shift)
  @zoom = clamp(@zoom * growth, 1, closest_zoom)
  @look_at(@center + held - @to_map(around))
}

// Eases in toward something that's moving.
pub fn Camera.chase(edit self, quarry: Vec2, seconds: F32) {
  ease = min(seconds * 3, 1)
  @zoom += (max(@zoom, chase_zoom) - @zoom) * ease
  @look_at(@center.mix(quarry, ease))
}

// The camera stops at the city's edge.
fn Camera.look_at(edit self, at: Vec2) {
  slack = ((city_size - @in_sight().size) / 2).max(Vec2.zero())
  @center = at.max(city_center - slack).min(city_center + slack)
}
