// Rounded boxes, which most small things are made of: paving, steps, boats and pools of lamplight.
import gpu
import graphics { Blend, RenderPass }
import shading { Quad, Rgba, Vec2, saturate, vec2 }
import ./light { Light }

// `axis` is the direction of the box's length, and `half` is half of its length and width.
pub data Outline { center: Vec2, axis: Vec2 = vec2(1, 0), half: Vec2, rounding: F32 = 0 }

pub fn Outline.local(self, at: Vec2) -> Vec2 {
  vec2((at - @center).dot(@axis), (at - @center).dot(@axis.perpendicular()))
}

pub fn Outline.place(self, local: Vec2) -> Vec2 {
  @center + @axis * local.x + @axis.perpendicular() * local.y
}

// This is negative inside.
pub fn Outline.distance(self, at: Vec2) -> F32 {
  beyond = @local(at).abs() - @half + @rounding
  beyond.max(Vec2.zero()).length() + min(max(beyond.x, beyond.y), 0) - @rounding
}

// The distance to all that the outline covers as it slides by `sweep`. That's a larger box, with
// two corners cut off by the band that it slides along.
pub fn Outline.swept_distance(self, at: Vec2, sweep: Vec2) -> F32 {
  slide = @local(@center + sweep)
  around = Outline { ..self, center: @center + sweep / 2, half: @half + slide.abs() / 2 }
  aside = slide.normalize_or_zero().perpendicular()
  band = (@half - @rounding).dot(aside.abs()) + @rounding
  max(around.distance(at), @local(at).dot(aside).abs() - band)
}

pub fn Outline.quad(self, margin: F32) -> Quad {
  reach = @half + margin
  Quad { center: @center, across: @axis * reach.x, down: @axis.perpendicular() * reach.y }
}

// A shape with a `blur` fades away over that distance outside its outline.
pub data Shape { outline: Outline, color: Rgba, blur: F32 = 0 }

pub fn Shape.glowing(self, light: Light) -> Shape {
  Shape { ..self, color: light.glowing(@color.rgb()).with_alpha(@color.a) }
}

pub fn box(center: Vec2, axis: Vec2, half: Vec2, color: Rgba) -> Shape {
  Shape { outline: Outline { center, axis, half }, color }
}

pub fn disc(center: Vec2, radius: F32, color: Rgba) -> Shape {
  Shape { outline: Outline { center, half: vec2(radius, radius), rounding: radius }, color }
}

pub fn glow(center: Vec2, radius: F32, color: Rgba) -> Shape {
  Shape { ..disc(center, 0, color), blur: radius }
}

pub fn line(from: Vec2, to: Vec2, radius: F32, color: Rgba) -> Shape {
  Shape { outline: capsule(from, to, radius), color }
}

pub fn capsule(from: Vec2, to: Vec2, radius: F32) -> Outline {
  axis = (to - from).normalize() else vec2(1, 0)
  half = vec2((to - from).length() / 2 + radius, radius)
  Outline { center: from.mix(to, 0.5), axis, half, rounding: radius }
}

// A line with square ends.
pub fn plank(from: Vec2, to: Vec2, radius: F32, color: Rgba) -> Shape {
  half = vec2((to - from).length() / 2, radius)
  box(from.mix(to, 0.5), (to - from).normalize_or_zero(), half, color)
}

// Evenly spaced places along a line, about `spacing` apart.
pub fn beads(from: Vec2, to: Vec2, spacing: F32) -> List<Vec2> {
  count = ((to - from).length() / spacing).to_int_clamped(1, 999)
  List.filled_by(count, k => from.mix(to, (F32(k) + 0.5) / F32(count)))
}

pub fn draw(edit pass: RenderPass, shapes: gpu.Buffer<Shape>, light: Light, blend: Blend = :alpha) {
  pass.draw_quads(
    shapes,
    blend,
    shape => shape.outline.quad(shape.blur + light.pixel),
    (pixel, shape) => {
      distance = shape.outline.distance(pixel.position_2d())
      cover = if shape.blur > 0 {
        saturate(1 - distance / shape.blur).powi(3)
      } else {
        light.cover(distance)
      }

      shape.color.rgb().with_alpha(shape.color.a * cover)
    },
  )
}
