// Things that are only there to be looked at. The time alone says where each one is.
import math { tau }
import shading { Vec2, black, direction, modulo, noise, random, sin, srgb, vec2, white }
import ../city/districts { District }
import ../city/terrain { beach_along }
import ./light { Light }
import ./shapes { Shape, disc, line }

const hull = srgb(0x8a4a2c).opaque()
const flame = srgb(0xff9a3c)
pub const bonfires = [on_sand(0.45, -0.55), on_sand(0.5, 0.5)]

pub fn all(light: Light) -> List<Shape> {
  var found = bonfires.map(at => disc(at, 4, light.glowing(flame).with_alpha(light.lamps())))
  for k in 0..13 { found.append(parasol(k, light)) }
  for k in 0..9 { found.append(sailboat(k, light)) }
  for k in 0..14 { found.append(gull(k, light)) }
  found
}

pub fn firelight(light: Light) -> List<Shape> {
  bonfires.map(at => shapes.glow(at, 130, flame.with_alpha(1.6 + noise(at + light.ticks * 0.1))))
}

// `back` runs from 0 to 1 across the dry sand, and `side` from -1 to 1 along it.
fn on_sand(back: F32, side: F32) -> Vec2 {
  terrain.to_map(vec2(beach_along + 42 + back * 38, side * 125))
}

fn parasol(k: Int, light: Light) -> List<Shape> {
  at = on_sand(F32(k % 2), F32(k) / 6 - 1) + direction(random(k) * tau) * 4
  color = srgb(District.all[k % 6].color).opaque()
  ribs = List.filled_by(3, rib => {
    reach = direction(F32(k) + F32(rib) * tau / 6) * 6
    line(at - reach, at + reach, 0.7, white.opaque())
  })

  [disc(at + light.shadow() * 3, 7, black.with_alpha(0.25)), disc(at, 7, color)] + ribs
}

// Each boat sails a long oval, off the beach.
fn sailboat(k: Int, light: Light) -> List<Shape> {
  turn = direction(light.ticks * 0.0009 + F32(k) * 2.4)
  oval = vec2(22, 170 + F32(k) * 35)
  at = terrain.to_map(vec2(beach_along + 165 + F32(k * k) * 5, 0)) + turn * oval
  ahead = (turn.perpendicular() * oval).normalize_or_zero()
  boom = ahead * -9 + vec2(6, 0)
  [
    line(at, at - ahead * 30, 1.5, white.with_alpha(0.12)),
    line(at + ahead * 7, at - ahead * 7, 3.6, hull),
    line(at + ahead * 3, at + boom, 1.7, white.opaque()),
    line(at + ahead * 10, at + ahead * 4 + vec2(3, 0), 1.1, white.opaque()),
  ]
}

// The gulls fly up the river in a loose flock, until they roost at sunset.
fn gull(k: Int, light: Light) -> List<Shape> {
  along = 2900 - modulo(light.ticks * 0.6 + random(k) * 160, 3800)
  at = terrain.to_map(vec2(along, sin(along * 0.004 + F32(k) * 0.2) * 170 + random(k + 50) * 70))
  wing = direction(1 + sin(light.ticks * 0.13 + F32(k)) * 0.35) * 7
  [wing, vec2(wing.x, -wing.y)].flat_map(tip => {
    below = at + light.shadow() * 16
    [
      line(below, below + tip, 0.9, black.with_alpha(0.2 * light.sunshine())),
      line(at, at + tip, 0.9, white.with_alpha(light.sunshine())),
    ]
  })
}
