// The ribbon that a swimmer leaves behind them.
import gpu
import graphics { RenderPass }
import shading { Rgba, abs, mix, saturate, smoothstep }
import ../rules/commuter { Commuter }
import ../world/strokes { Bend, bend_of }
import ./light { Light }

// These are in strokes. Someone who's been sent on trails a ribbon from the steps that they missed.
const usual_length: F32 = 4
const greatest_length: F32 = 20
const segments_per_bend = 4

// One stroke's worth of ribbon. Its `tail` and `head` are in strokes from the start of this one.
pub data Piece { bend: Bend, color: Rgba, tail: F32, head: F32 }

// `head` is how many strokes the person has swum.
pub fn add_ribbon(edit pieces: List<Piece>, person: Commuter, id: Int, head: F32, color: Rgba) {
  missed_at = if person.sent_on_at.first() is some(stroke) { F32(stroke) } else { head }
  tail = max(missed_at - usual_length, head - greatest_length)
  for stroke in max(tail, 1).to_int_clamped()..person.trail.size {
    start = F32(stroke)
    pieces.push(Piece {
      bend: bend_of(person, id, stroke),
      color,
      tail: tail - start,
      head: head - start,
    })
  }
}

pub fn draw(edit pass: RenderPass, ribbons: [Piece], light: Light) {
  (pieces, camera) = (gpu.Buffer.of(ribbons), pass.camera)
  pass.draw(
    :triangle_strip,
    2 * (segments_per_bend + 1),
    pieces.size,
    :alpha,
    (vertex, instance) => {
      piece = try pieces.items().get(instance)
      t = mix(saturate(piece.tail), saturate(piece.head), F32(vertex / 2) / F32(segments_per_bend))
      freshness = (t - piece.tail) / (piece.head - piece.tail)
      radius = mix(0.2, 0.85, freshness)
      aside = (F32(vertex % 2) * 2 - 1) * (radius + light.pixel)
      at = piece.bend.at(t) + piece.bend.heading(t).perpendicular() * aside
      tint = piece.color.rgb().mix(light.glowing(piece.color.rgb()) * 0.7, light.lamps())
      color = tint.with_alpha(piece.color.a * smoothstep(0, 0.7, freshness))
      (camera.project(at), (color, aside, radius))
    },
    (_, (color, aside, radius), _) => color.rgb()
      .with_alpha(color.a * light.cover(abs(aside) - radius)),
  )
}
