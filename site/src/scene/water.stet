// The water. Each lane's color and the speed of its ripples come from the river's own rules.
import gpu
import shading { Rgb, Vec2, abs, clamp, floor, fract, mix, noise, sin, smoothstep, srgb, vec2 }
import ../city/terrain { column_length, lane_width }
import ../rules/river { Pace, Spot, beach_column, river_lanes }
import ../rules/week { Day }
import ./light { Light }

const slack_water = srgb(0x35b9b8)
const swift_water = srgb(0x08668f)
const open_sea = srgb(0x136f9c)
const spate = srgb(0x1c3a78)
const shallows = srgb(0x74c4a8)
const riverbed = srgb(0xd2c58c)
const stones = srgb(0x77785c)
pub const foam = srgb(0xe4fbf4)

// `arrival` is how many ticks the water takes to get to a spot from the top of its lane.
pub data Current { arrival: F32, ticks: F32 }

pub fn currents() -> List<Current> {
  var found = List<Current>()
  for lane in 0..river_lanes {
    var arrival: F32 = 0
    for column in 0..beach_column {
      ticks = F32(Spot { column, lane }.pace().ticks)
      found.push(Current { arrival, ticks })
      arrival += ticks
    }
  }

  found
}

fn current_at(flow: gpu.Buffer<Current>, columns: F32, lanes: F32) -> Current {
  lane = floor(lanes).to_int_clamped(0, river_lanes - 1)
  flow.items()[lane * beach_column + floor(columns).to_int_clamped(0, beach_column - 1)]
}

// `lanes` is counted from the north bank.
pub fn river_color(
  flow: gpu.Buffer<Current>,
  along: F32,
  lanes: F32,
  day: Day,
  light: Light,
) -> Rgb {
  columns = along / column_length
  here = current_at(flow, columns, lanes)
  arrival = here.arrival + here.ticks * (columns - clamp(floor(columns), 0, F32(beach_column - 1)))
  (above, below) = (current_at(flow, columns - 0.5, lanes), current_at(flow, columns + 0.5, lanes))
  color =
    running_color(mix(above.ticks, below.ticks, fract(columns - 0.5)), arrival, lanes, day, light)
  lane_line = light.cover((0.5 - abs(fract(lanes) - 0.5)) * lane_width - 0.2)
  color.mix(foam, lane_line * 0.07)
}

// Water that usually takes `stroke_ticks` to pass a column. Its ripples drift just as a swimmer
// would.
pub fn running_color(stroke_ticks: F32, arrival: F32, lanes: F32, day: Day, light: Light) -> Rgb {
  slackness = (stroke_ticks - F32(Pace.fast.ticks)) / F32(Pace.slow.ticks - Pace.fast.ticks)
  drift = (arrival - light.ticks * F32(day.current())) / 30 + floor(lanes) * 17.3
  swell = noise(vec2(drift * 0.6, lanes * 1.5))
  ripple = smoothstep(0.72, 0.92, noise(vec2(drift * 1.4, lanes * 7 + swell * 2)))
  midlane = smoothstep(0.5, 0.3, abs(fract(lanes) - 0.5))
  color = swift_water.mix(slack_water, slackness * 0.85) * (1 + (swell - 0.5) * 0.2 * midlane)
  if not day.has_high_water() { return color.mix(slack_water * 1.4, ripple * midlane * 0.4) }

  // High water is dark, and its ripples break, though not so brightly as to hide the dots for
  // steps.
  color.mix(spate, 0.65).mix(foam, (ripple + smoothstep(0.7, 1, swell) * 0.5) * midlane * 0.2)
}

// At low water the bed shows through, most of all by the shore. It's all still wet, since the lanes
// haven't moved.
pub fn over_bed(color: Rgb, at: Vec2, depth: F32) -> Rgb {
  gravel = noise(at * 0.16)
  shoal = smoothstep(26, 2, depth + gravel * 10)
  color
    .mix(shallows, 0.2)
    .mix(riverbed, shoal * 0.85)
    .mix(stones, smoothstep(0.74, 0.86, gravel) * (0.35 + shoal * 0.5))
}

// `depth` is the distance to the nearest shore, toward which the waves roll in.
pub fn sea_color(at: Vec2, depth: F32, light: Light) -> Rgb {
  swell = noise(at * 0.02 + vec2(light.ticks * 0.002, 0))
  breaker = smoothstep(0.8, 1, sin(depth * 0.3 + swell * 6 + light.ticks * 0.025))
  glints = noise(vec2(at.x * 0.3, at.y * 0.07) + light.ticks * 0.006)
    * noise(at * 0.11 - light.ticks * 0.005)
  color = slack_water.mix(open_sea, smoothstep(-20, 120, depth + swell * 24))
  color
    .mix(slack_water * 1.4, smoothstep(0.45, 0.8, glints) * 0.45)
    .mix(foam, breaker * smoothstep(42, 0, depth) * 0.4)
}
