// The side channels: dry stone beds behind their gates, until they're opened and the water runs in.
import gpu
import graphics { RenderPass }
import shading { Rgba, Vec2, abs, noise, smoothstep, srgb }
import ../city/terrain { points_per_column }
import ../rules/river { Channel, Pace }
import ../rules/week { Day }
import ../world/strokes
import ../world/world { World }
import ./ground
import ./light { Light }
import ./shapes { Outline, Shape }
import ./water

const radius: F32 = 11
const wall_width: F32 = 2
const dry_bed = srgb(0xb5a37f)
const weeds = srgb(0x8a9a68)
const gate = srgb(0x7a2f24)

// A short length of a channel. `start` is how many columns it is from the inlet, and `front` is how
// many the water has covered.
data Reach { outline: Outline, start: F32, front: F32, is_wall: Bool }

// `levels` says how full each channel is, from 0 to 1.
pub fn draw(edit pass: RenderPass, levels: [F32], day: Day, light: Light) {
  reaches = [true, false].flat_map(is_wall => {
    Channel.all.flat_map(channel => reaches_of(channel, levels[Int(channel)], is_wall))
  })

  pass.draw_quads(
    gpu.Buffer.of(reaches),
    :alpha,
    reach => reach.outline.quad(wall_width + light.pixel),
    (pixel, reach) => reach.color_at(pixel.position_2d(), day, light),
  )
}

fn reaches_of(channel: Channel, level: F32, is_wall: Bool) -> List<Reach> {
  points = terrain.channel_line(channel)

  // The froth at the front starts and ends out of sight, beyond the channel's mouths.
  front = shading.mix(-1, F32(channel.last - channel.first + 2), level)
  List.filled_by(points.size - 1, k => {
    outline = shapes.capsule(points[k], points[k + 1], radius)
    Reach { outline, start: F32(k) / F32(points_per_column), front, is_wall }
  })
}

fn Reach.color_at(self, at: Vec2, day: Day, light: Light) -> Rgba {
  river_depth = ground.sound(terrain.to_chart(at)).depth
  distance = @outline.distance(at)
  if @is_wall {
    return ground.quay_wall.with_alpha(light.cover(max(distance - wall_width, river_depth)))
  }

  local = @outline.local(at)
  columns = @start + (0.5 + local.x / (@outline.half.x - radius) / 2) / F32(points_per_column)
  if columns > @front {
    bed = dry_bed.mix(weeds, smoothstep(0.4, 0.8, noise(at * 0.25)))
    return bed.with_alpha(light.cover(max(distance, river_depth)))
  }

  ticks = F32(Pace.fast.ticks)
  froth =
    max(smoothstep(1, 0, @front - columns), smoothstep(radius - 2, radius, abs(local.y)) * 0.3)

  // At each mouth it takes on the color of the slow water by the bank.
  look = shading.mix(ticks, F32(Pace.slow.ticks), smoothstep(-90, 0, river_depth) * 0.7 + 0.3)
  color = water.running_color(look, columns * ticks, 0.5 + local.y / radius / 2.1, day, light)
  color.mix(water.foam, froth).with_alpha(light.cover(distance) * smoothstep(6, 1, river_depth))
}

// A gate stands a little way in, and waits for those who were already past the inlet.
pub fn shut_gates(world: World) -> List<Shape> {
  (open, people) = (world.summer.works.channels(), world.summer.evening.people)
  Channel.all.filter(channel => not open.has(channel)).filter_map(channel => {
    points = terrain.channel_line(channel)
    k = try points.find_where(at => ground.sound(terrain.to_chart(at)).depth < -38)
    column = channel.first + k / points_per_column
    if world.levels[Int(channel)] > 0 and strokes.is_anyone_in(channel, people, column) {
      return none
    }

    across = (points[k + 1] - points[k]).normalize_or_zero().perpendicular() * (radius + wall_width)
    some(shapes.line(points[k] - across, points[k] + across, 2, gate.opaque()))
  })
}
