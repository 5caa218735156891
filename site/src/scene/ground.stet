// The land and the water under everything else, worked out afresh for each pixel.
import gpu
import shading { Rgb, Vec2, abs, floor, fract, mix, noise, sin, smoothstep, srgb, vec2 }
import ../city/districts
import ../city/terrain { beach_along, lane_width }
import ../rules/week { Day }
import ./light { Light }
import ./water { Current }

const lawn = srgb(0x84ab7c)
const wheat = srgb(0xb3ba82)
const pasture = srgb(0x76a276)
const hedge = srgb(0x4f8060)
const plaza = srgb(0xc9c4b8)
const sand = srgb(0xf7e2a8)
const wet_sand = srgb(0xd8bd85)
pub const quay_wall = srgb(0x8f8878)

const offices_end = terrain.along_of(districts.first_home_column)

// `depth` is how far a place is from the shore, and is negative on land.
pub data Sounding { depth: F32, lanes: F32 }

pub fn sound(chart: Vec2) -> Sounding {
  var across = chart.y - terrain.across_of(chart.x, 0), depth: F32 = 999

  // Taking out each island that lies to the north leaves just the lanes.
  for lens in terrain.lenses {
    width = lens.width_at(chart.x)
    from_spine = across - lens.parting * lane_width - width / 2
    past_tip = max(abs(chart.x - lens.start - lens.length / 2) - lens.length / 2, 0)
    depth = min(depth, abs(from_spine) - width / 2 + past_tip)
    if from_spine > 0 { across -= width }
  }

  to_bank = terrain.half_width + terrain.flare(chart.x) - abs(across - terrain.half_width)
  coast_slope = terrain.flare(chart.x + 1) - terrain.flare(chart.x)
  depth = min(depth, to_bank / vec2(1, coast_slope).length())
  Sounding { depth: min(depth, to_sandbar(chart)), lanes: across / lane_width }
}

fn to_sandbar(chart: Vec2) -> F32 {
  bowed = vec2(chart.x - beach_along - 44 - chart.y * chart.y * 0.0008, max(abs(chart.y) - 112, 0))
  bowed.length() - 50
}

pub fn color_at(at: Vec2, flow: gpu.Buffer<Current>, day: Day, light: Light) -> Rgb {
  chart = terrain.to_chart(at)
  Sounding { depth, lanes } = sound(chart)
  seaward = smoothstep(beach_along - 75, beach_along - 10, chart.x)
  dryness = light.cover(depth)
  var color = quay_wall
  if dryness > 0 { color = land_color(chart, -depth, seaward, light) }
  if dryness == 1 { return color }

  var wet = water.river_color(flow, chart.x, lanes, day, light)
  if day.has_low_water() { wet = water.over_bed(wet, at, depth) }
  if seaward > 0 { wet = wet.mix(water.sea_color(at, depth, light), seaward) }
  surf: F32 = if day.has_high_water() { 4 } else { 1 }
  lapping = (1.2 + sin(chart.x * 0.13 - light.ticks * 0.04) * 0.5) * surf
  wet.mix(water.foam, light.cover(depth - lapping) * 0.45).mix(color, dryness)
}

fn land_color(chart: Vec2, inland: F32, seaward: F32, light: Light) -> Rgb {
  mottle = noise(chart * 0.045)
  out_of_town = max(abs(chart.y) - terrain.town_edge(chart.x), -chart.x)
  var color = plaza.mix(lawn, light.cover(offices_end - chart.x))
  if out_of_town > 0 { color = field_color(chart, light) }

  shore = quay_wall.mix(wet_sand.mix(sand, smoothstep(2, 9, inland)), seaward)
  shore_width = mix(3, 52 + mottle * 14, seaward * seaward)
  color.mix(shore, light.cover(inland - shore_width)) * (0.94 + mottle * 0.12)
}

// A patchwork of crops between hedges, in strips that run out from the town.
fn field_color(chart: Vec2, light: Light) -> Rgb {
  strip = floor(chart.x / 135)
  plot = vec2(chart.x / 135, chart.y / 95 + strip * 0.37)
  crop = noise(plot.map(floor) * 7)
  furrows = sin(if fract(crop * 9) > 0.5 { chart.x } else { chart.y }) * 0.035
  to_edge = (vec2(0.5, 0.5) - (plot.map(fract) - 0.5).abs()) * vec2(135, 95)
  color = pasture.mix(wheat, smoothstep(0.3, 0.8, crop)) * (1 + furrows)
  color.mix(hedge, light.cover(min(to_edge.x, to_edge.y) - 1.3))
}
