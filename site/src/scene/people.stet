// The commuters as they're seen from above, each with a bag of their district's color.
import gpu
import graphics { RenderPass }
import shading { Quad, Rgb, Rgba, Vec2, abs, cos, floor, mix, random, sin, smoothstep, srgb, vec2 }
import ../city/districts { District }
import ../city/streets { CornerId }
import ../rules/commuter { Commuter }
import ../world/poses { Pose }
import ./light { Light }
import ./trails { Piece }
import ./water

const bag_colors = District.all.map(district => srgb(district.color))
const fair_skin = srgb(0xf6cfae)
const dark_skin = srgb(0x7a4a2e)
const hair = srgb(0x38241c)

// `quirk` is a number from 0 to 1 that sets someone's looks and the timing of their stroke.
pub data Figure { at: Vec2, heading: Vec2, wetness: F32, bag: Rgb, quirk: F32 }

// Everyone who's out of doors, in the layers that they're drawn in.
pub data Throng {
  ribbons: List<Piece> = [],
  in_water: List<Figure> = [],
  on_streets: List<Figure> = [],
  on_footpaths: List<Figure> = [],
  footpaths_in_use: Set<(CornerId, CornerId)> = Set(),
}

pub fn Throng.new(people: [Commuter], now: F32) -> Throng {
  var throng = Throng {}
  for id, person in people {
    if poses.pose_of(person, id, now) is some(pose) {
      throng.add_figure(pose, bag_color(person), random(-id))
      throng.add_ribbon(person, id, poses.progress(person, now))
    }
  }

  throng
}

fn bag_color(person: Commuter) -> Rgb { bag_colors[Int(person.district())] }

fn Throng.add_figure(edit self, pose: Pose, bag: Rgb, quirk: F32) {
  figure = Figure { at: pose.at, heading: pose.heading, wetness: pose.wetness, bag, quirk }
  if pose.wetness == 1 {
    @in_water.push(figure)
  } else if pose.footpath is some(leg) {
    _ = @footpaths_in_use.add((leg.from, leg.to))
    @on_footpaths.push(figure)
  } else {
    @on_streets.push(figure)
  }
}

// A ribbon grows while its owner swims, lies still while they queue, and fades as they climb out.
fn Throng.add_ribbon(edit self, person: Commuter, id: Int, progress: F32) {
  (to_go, strength): (F32, F32) = match person.stage {
    :afloat(_) => (1 - progress, 1)
    :queueing(_, _) => (0, 1)
    :climbing(_, _) => (0, 1 - progress)
    else => return
  }

  color = (bag_color(person) * 0.8).with_alpha(
    strength * (if person.times_sent_on() > 0 { 0.6 } else { 0.5 })
  )
  trails.add_ribbon(edit @ribbons, person, id, F32(person.trail.size) - to_go, color)
}

pub fn draw(edit pass: RenderPass, figures: [Figure], light: Light) {
  pass.draw_quads(
    gpu.Buffer.of(figures),
    :premultiplied,
    figure => Quad.square(figure.at, mix(5, 11, figure.wetness) * stature(light) + light.pixel),
    (pixel, figure) => figure.color_at(pixel.position_2d(), light),
  )
}

// People are larger than life from far away, or they'd be lost.
fn stature(light: Light) -> F32 { mix(1.3, 1, smoothstep(1, 3, light.zoom)) }

// A swimmer pushes their bag ahead of them and kicks like a frog. A walker wears it on their back.
fn Figure.color_at(self, at: Vec2, light: Light) -> Rgba {
  local = vec2((at - @at).dot(@heading), (at - @at).dot(@heading.perpendicular())) / stature(light)
  mirrored = vec2(local.x, abs(local.y))
  beat = light.ticks * mix(0.16, 0.07, floor(@wetness)) + @quirk * 90
  skin = fair_skin.mix(dark_skin, @quirk)
  hand = vec2(1 + sin(beat) * shading.sign(local.y) * 1.6, 2.6).mix(vec2(0, 2.7), @wetness)
  head = vec2(mix(1.8, -3, @wetness), 0)
  foot = vec2(-9.2 + cos(beat) * 0.7, 1.5 + sin(beat))
  bag = local - vec2(mix(-0.8, 0.8, @wetness), 0)
  to_bag = bag.length() - mix(2.6, 3.1, @wetness)

  legs = min(to_line(mirrored, vec2(-6, 0.4), foot) - 0.55, to_line(local, head, vec2(-6, 0)) - 1.3)
  var color = skin.mix(water.foam, 0.15).opaque() * (light.cover(legs) * @wetness * 0.4)
  color =
    color.mix(skin.opaque(), light.cover(to_line(mirrored, head + vec2(-0.6, 1.5), hand) - 0.55))
  color = color.mix((@bag * 0.2).opaque(), light.cover(to_bag - 0.45))
  color = color.mix(@lit_bag(bag, light).opaque(), light.cover(to_bag))
  color.mix(hair.mix(skin, @quirk * 0.2).opaque(), light.cover((local - head).length() - 1.35))
}

// After sunset, each bag has a lamp in it.
fn Figure.lit_bag(self, from_middle: Vec2, light: Light) -> Rgb {
  sheen = smoothstep(2.4, 0, (from_middle - 0.6).length())
  color = @bag * (0.9 + sheen * 0.3) + sheen * sheen * 0.2
  color.mix(light.glowing(color), light.lamps())
}

fn to_line(at: Vec2, from: Vec2, to: Vec2) -> F32 {
  t = shading.saturate((at - from).dot(to - from) / (to - from).length_squared())
  (at - from.mix(to, t)).length()
}
