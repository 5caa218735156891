// Fireworks over the river, once the last commuter is home.
import math { tau }
import shading { direction, exp, random, srgb, vec2 }
import ../city/districts { District }
import ../city/terrain
import ./shapes { Shape }

const rocket_count = 26
const seconds_apart: F32 = 0.36
const burn_seconds: F32 = 2.6
const sparks_per_rocket = 54

pub fn sparks(seconds: F32) -> List<Shape> {
  var found = List<Shape>()
  for rocket in 0..rocket_count {
    age = (seconds - F32(rocket) * seconds_apart) / burn_seconds
    if 0 < age < 1 { found.append(burst(rocket, age)) }
  }

  found
}

// `age` runs from 0 to 1.
fn burst(rocket: Int, age: F32) -> List<Shape> {
  center = terrain.to_map(vec2(450 + random(rocket) * 1400, random(rocket + 99) * 400 - 200))
  color = srgb(District.all[rocket % District.all.size].color) + 0.15
  flash = shapes.glow(center, 260, color.with_alpha(0.4 * (1 - age).powi(2)))
  [flash] + List.filled_by(sparks_per_rocket, spark => {
    reach = direction(F32(spark) * tau / F32(sparks_per_rocket)) * (70 + F32(spark % 3) * 35)
    (head, tail) = (1 - exp(age * -4.5), 1 - exp(age * -2.4))
    shapes.line(center + reach * tail, center + reach * head, 1.3, color.with_alpha(1 - age * age))
  })
}
