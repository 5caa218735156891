// Things that stand up and cast a shadow: houses, offices and trees.
import gpu
import graphics { RenderPass }
import shading { Quad, Rgb, Rgba, Vec2, abs, fract, noise, saturate, sign, sin, srgb, vec2, white }
import ./light { Light }
import ./shapes { Outline }

const glass = srgb(0x6f9fb8)

pub type Kind = house | office | tree

// `quirk` is a number from 0 to 1 that makes each one a little different.
pub data Prop { kind: Kind, outline: Outline, height: F32, color: Rgb, quirk: F32 }

pub fn draw(edit pass: RenderPass, props: gpu.Buffer<Prop>, light: Light) {
  sunward = light.shadow().normalize_or_zero() * -1
  pass.draw_quads(
    props,
    :alpha,
    prop => prop.outline.quad(2 + light.pixel),
    (pixel, prop) => {
      at = pixel.position_2d()
      match prop.kind {
        :house => prop.pitched_roof(at, sunward, light)
        :office => prop.flat_roof(at, light)
        :tree => prop.crown(at, sunward, light)
      }
    },
  )
}

// Each shadow is its prop's outline, swept away from the sun. Where two overlap, it's no darker.
pub fn draw_shadows(edit pass: RenderPass, props: gpu.Buffer<Prop>, light: Light) {
  cast = light.shadow()
  pass.draw_quads(
    props,
    :max,
    prop => Quad.stroke(
      prop.outline.center,
      prop.outline.center + cast * prop.height,
      prop.outline.half.length() + 2,
    ),
    (pixel, prop) => {
      distance = prop.outline.swept_distance(pixel.position_2d(), cast * prop.height)
      white.opaque() * saturate(0.5 - distance / (1.5 + light.pixel))
    },
  )
}

fn Prop.pitched_roof(self, at: Vec2, sunward: Vec2, light: Light) -> Rgba {
  local = @outline.local(at)
  to_eaves = @outline.half - local.abs()
  side_light = @outline.axis.perpendicular().dot(sunward) * (light.cover(-local.y) * 2 - 1)
  hip_light = @outline.axis.dot(sunward) * sign(local.x)
  hip = if @quirk > 0.55 { light.cover(to_eaves.x - to_eaves.y * 0.8) } else { 0 }
  tiles = sin(shading.mix(local.y, local.x, hip) * 3.6) * 0.05 * saturate(1.2 - light.pixel)
  slope = 0.92 + shading.mix(side_light, hip_light, hip) * 0.36 + tiles
  chimney = light.cover((local - vec2(@quirk * 8 - 4, 3)).max_abs_component() - 1.1)
  distance = @outline.distance(at)
  roof = (@color * slope).mix(@color * 0.4, max(chimney, light.cover(-distance - 0.5) * 0.6))
  roof.with_alpha(light.cover(distance))
}

fn Prop.flat_roof(self, at: Vec2, light: Light) -> Rgba {
  distance = @outline.distance(at)
  pane = (@outline.local(at) / vec2(5 + @quirk * 4, 6)).map(fract) - 0.5
  skylight = light.cover(max(distance + 5, (pane.max_abs_component() - 0.38) * 6))
  parapet = light.cover(-distance - 1.4)
  roof = (@color * (0.8 + parapet * 0.35)).mix(glass, skylight)
  roof.with_alpha(light.cover(distance))
}

fn Prop.crown(self, at: Vec2, sunward: Vec2, light: Light) -> Rgba {
  sway = vec2(sin(light.ticks * 0.02 + at.x * 0.02) * 0.5, 0)
  leaves = noise((at + sway) * 0.4)
  facing = (at - @outline.center).dot(sunward) / @outline.half.x
  color = @color * (0.8 + facing * 0.42 + leaves * 0.4)
  color.with_alpha(light.cover(@outline.distance(at + sway) + 1 - leaves * 2))
}
