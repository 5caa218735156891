// The smooth curve through the spots that someone has swum, and the ribbon that they leave along
// it.
import gpu
import graphics { RenderPass }
import shading { Rgba, Vec2, abs, mix, random, saturate, smoothstep, vec2 }
import ../city/districts
import ../city/streets { CornerId, corners }
import ../city/terrain
import ../rules/commuter { Commuter }
import ../rules/river { Channel }
import ./light { Light }

// These are in strokes. Someone who's been sent on trails a ribbon from the steps that they missed.
const usual_length: F32 = 4
const greatest_length: F32 = 20
const segments_per_bend = 4

// A quadratic Bézier curve.
pub data Bend { from: Vec2, via: Vec2, to: Vec2 }

pub fn Bend.at(self, t: F32) -> Vec2 { @from.mix(@via, t).mix(@via.mix(@to, t), t) }

pub fn Bend.heading(self, t: F32) -> Vec2 { (@via - @from).mix(@to - @via, t).normalize_or_zero() }

// Each person keeps a little to one side, so that a lane or a street holds several abreast.
fn elbow_room(id: Int) -> Vec2 { vec2(random(2 * id) * 2 - 1, random(2 * id + 1) * 2 - 1) }

// Where one stroke is drawn. It's half a column behind the rules, since rounding off a turn takes
// knowing the spot after it.
pub fn bend_of(person: Commuter, id: Int, stroke: Int) -> Bend {
  // Neighbors swim together, so a lane's ribbons lie in stripes and don't blur into one color.
  stripe = F32(Int(person.district()) % 3 - 1)
  offset = elbow_room(id) * vec2(4, 3) + vec2(0, stripe * 5)
  before = waypoint(person, id, stroke - 2, offset)
  via = waypoint(person, id, stroke - 1, offset)
  after = waypoint(person, id, stroke, offset)
  Bend { from: via.mix(before, 0.5), via, to: via.mix(after, 0.5) }
}

// Whether anyone is still drawn in a channel, at this column or above it. Each is drawn among their
// last three spots, and so is there for a little longer than the rules have them.
pub fn is_anyone_in(channel: Channel, people: [Commuter], down_to: Int) -> Bool {
  people.any(person => {
    person.stage is :afloat(_) | :queueing(_, _) | :climbing(_, _)
      and person.trail[max(person.trail.size - 3, 0)..].any(
        spot => spot.lane == channel.lane() and spot.column <= down_to
      )
  })
}

fn waypoint(person: Commuter, id: Int, stroke: Int, offset: Vec2) -> Vec2 {
  if stroke < 0 {
    return pavement(districts.slipways[person.habits.slipway].corner, id)
  }

  terrain.place_of(person.trail[stroke]) + offset
}

pub fn pavement(corner: CornerId, id: Int) -> Vec2 { corners[corner].at + elbow_room(id) * 3.2 }

// One stroke's worth of ribbon. Its `tail` and `head` are in strokes from the start of this one.
pub data Piece { bend: Bend, color: Rgba, tail: F32, head: F32 }

// `head` is how many strokes the person has swum.
pub fn add_ribbon(edit pieces: List<Piece>, person: Commuter, id: Int, head: F32, color: Rgba) {
  missed_at = if person.sent_on_at.first() is some(stroke) { F32(stroke) } else { head }
  tail = max(missed_at - usual_length, head - greatest_length)
  for stroke in max(tail, 1).to_int_clamped()..person.trail.size {
    start = F32(stroke)
    pieces.push(Piece {
      bend: bend_of(person, id, stroke),
      color,
      tail: tail - start,
      head: head - start,
    })
  }
}

pub fn draw(edit pass: RenderPass, ribbons: [Piece], light: Light) {
  (pieces, camera) = (gpu.Buffer.of(ribbons), pass.camera)
  pass.draw(
    :triangle_strip,
    2 * (segments_per_bend + 1),
    pieces.size,
    :alpha,
    (vertex, instance) => {
      piece = try pieces.items().get(instance)
      t = mix(saturate(piece.tail), saturate(piece.head), F32(vertex / 2) / F32(segments_per_bend))
      freshness = (t - piece.tail) / (piece.head - piece.tail)
      radius = mix(0.2, 0.85, freshness)
      aside = (F32(vertex % 2) * 2 - 1) * (radius + light.pixel)
      at = piece.bend.at(t) + piece.bend.heading(t).perpendicular() * aside
      tint = piece.color.rgb().mix(light.glowing(piece.color.rgb()) * 0.7, light.lamps())
      color = tint.with_alpha(piece.color.a * smoothstep(0, 0.7, freshness))
      (camera.project(at), (color, aside, radius))
    },
    (_, (color, aside, radius), _) => color.rgb()
      .with_alpha(color.a * light.cover(abs(aside) - radius)),
  )
}
