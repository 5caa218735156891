// Where the river's columns and lanes lie. On the *chart*, the valley is straight: x runs
// downstream, and y runs south from midstream. The *map* bends the chart into a meander.
import math { pi }
import shading { Vec2, cos, mix, saturate, sin, smoothstep, sqrt, vec2 }
import ../rules/river { Channel, Island, Spot }

pub const column_length: F32 = 30
pub const lane_width: F32 = 19
pub const half_width = lane_width * F32(river.river_lanes) / 2
pub const beach_along = column_length * F32(river.beach_column)

// How far the middle of a quay is from the water, and then from the next street.
pub const quay_setback: F32 = 10
const row_spacing: F32 = 72
pub const rows_per_bank = 5
const last_row = F32(rows_per_bank - 1)

const meander_height: F32 = 62
const meander_rate: F32 = 1.0 / 205.0

fn meander_angle(x: F32) -> F32 { x * meander_rate + 0.9 }

// Columns lean so as to cross the river squarely. Far inland they lean no more, or they would meet.
fn lean(across: F32) -> F32 {
  meander_height * meander_rate * across / sqrt(1 + across * across / 44_000)
}

pub fn to_chart(at: Vec2) -> Vec2 {
  across = at.y - meander_height * sin(meander_angle(at.x))
  vec2(at.x + lean(across) * cos(meander_angle(at.x)), across)
}

// This undoes to_chart by Newton's method.
pub fn to_map(chart: Vec2) -> Vec2 {
  shift = lean(chart.y)
  var x = chart.x
  for _ in 0..3 {
    angle = meander_angle(x)
    x -= (x + shift * cos(angle) - chart.x) / (1 - shift * meander_rate * sin(angle))
  }

  vec2(x, chart.y + meander_height * sin(meander_angle(x)))
}

pub fn along_of(column: Int) -> F32 { F32(column) * column_length }

// An island's outline. It opens at `parting`, which is counted in lanes from the north bank, and
// pushes the water on its two sides apart.
pub data Lens { parting: F32, start: F32, length: F32, width: F32, northward: F32 }

pub fn lens_of(island: Island) -> Lens {
  (width, northward): (F32, F32) = match island {
    :heron => (92, 0.8)
    :minster => (160, 0.5)
    :lantern => (92, 0.8)
  }

  (start, length) = (along_of(island.first), along_of(island.last - island.first))
  Lens { parting: F32(island.north_lane + 1), start, length, width, northward }
}

// These go from north to south.
pub const lenses = [lens_of(:heron), lens_of(:minster), lens_of(:lantern)]

pub fn Lens.width_at(self, along: F32) -> F32 {
  swell = sin(saturate((along - @start) / @length) * pi)
  @width * swell * mix(0.6, 1, swell)
}

// The y on the chart of a place that's a number of lanes from the north bank.
pub fn across_of(along: F32, lanes: F32) -> F32 {
  var across = lanes * lane_width - half_width
  for lens in lenses {
    across += lens.width_at(along) * ((if lanes > lens.parting { 1 } else { 0 }) - lens.northward)
  }

  across
}

// How far each bank has drawn back, where the river opens round the beach and into the sea.
pub fn flare(along: F32) -> F32 { max(along - beach_along + 110, 0).powi(2) * 0.0036 }

// The y of the north shore if `side` is -1, and of the south shore if it's 1.
pub fn shore(along: F32, side: F32) -> F32 {
  across_of(along, if side < 0 { 0 } else { F32(river.river_lanes) }) + side * flare(along)
}

// A shore with its bulges smoothed away, which the outermost streets follow.
fn gentle_shore(along: F32) -> F32 {
  half_width + 85 * smoothstep(150, 750, along) - 30 * smoothstep(1000, 1700, along)
}

pub fn town_edge(along: F32) -> F32 { gentle_shore(along) + quay_setback + last_row * row_spacing }

// The y of a street that runs along the valley. Row 0 is the quay, and each one behind it follows
// the shore less closely.
pub fn row_across(along: F32, side: F32, row: F32) -> F32 {
  mix(shore(along, side), side * gentle_shore(along), saturate(row / last_row))
    + side * (quay_setback + row * row_spacing)
}

// A channel turns inland over this many columns, and then runs between two rows.
pub const turn_columns = 6
const channel_row: F32 = 2.5

pub fn side_of(channel: Channel) -> F32 {
  if channel.bank_lane == 0 { -1 } else { 1 }
}

pub fn channel_across(channel: Channel, along: F32) -> F32 {
  to_mouth = min(along - along_of(channel.first), along_of(channel.last) - along)
  inland = smoothstep(0, along_of(turn_columns), to_mouth)
  bank = across_of(along, F32(channel.bank_lane) + 0.5)
  mix(bank, row_across(along, side_of(channel), channel_row), inland)
}

pub const points_per_column = 5

// Points down the middle of a channel, from its inlet to its outlet.
pub fn channel_line(channel: Channel) -> List<Vec2> {
  List.filled_by((channel.last - channel.first) * points_per_column + 1, k => {
    along = along_of(channel.first) + along_of(k) / F32(points_per_column)
    to_map(vec2(along, channel_across(channel, along)))
  })
}

// Every swimmer and ribbon needs these on every frame, so they're worked out once.
const places = List.filled_by(river.beach_column + 1, column => {
  List.filled_by(river.lane_count, lane => survey(Spot { column, lane }))
})

pub fn place_of(spot: Spot) -> Vec2 { places[spot.column][spot.lane] }

fn survey(spot: Spot) -> Vec2 {
  along = along_of(spot.column)
  if spot.channel() is some(channel) { return to_map(vec2(along, channel_across(channel, along))) }
  to_map(vec2(along, across_of(along, F32(spot.lane) + 0.5)))
}
