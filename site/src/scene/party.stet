// Tuesday's street party, in Dyers' Quarter. None of it moves, so it's worked out once.
import shading { Vec2, srgb, vec2, white }
import ../city/districts { District }
import ../city/streets { Street, corners }
import ../rules/river { columns_per_block }
import ./fixtures { ink }
import ./shapes { Shape }

const flag_colors = [srgb(0xd81b60), srgb(0x00acc1), srgb(0xffb300), srgb(0x3949ab)]

// Bunting zigzags over the streets, and every second crossroads has a tent.
pub fn decorations() -> List<Shape> { closed_streets().flat_map(bunting) + venues().flat_map(tent) }

pub fn lanterns() -> List<Shape> {
  closed_streets().map(street => {
    color = flag_colors[street.from % flag_colors.size] + 0.2
    shapes.glow(street.start().mix(street.end(), 0.5), 44, color.with_alpha(1.2))
  })
}

// The quay is left clear, for its steps.
fn is_at_party(id: streets.CornerId) -> Bool {
  districts.district_of(corners[id]) == District.dyers_quarter and corners[id].waterside is none
}

fn closed_streets() -> List<Street> {
  streets.all.filter(street => is_at_party(street.from) and is_at_party(street.to))
}

pub fn venues() -> List<Vec2> {
  streets.corner_ids
    .filter(id => is_at_party(id) and corners[id].column % columns_per_block == 0 and id % 2 == 0)
    .map(id => corners[id].at)
}

fn bunting(street: Street) -> List<Shape> {
  aside = (street.end() - street.start()).normalize_or_zero().perpendicular() * 9
  (from, to) = (street.start() + aside, street.end() - aside)
  var found: List<Shape> = [shapes.line(from, to, 0.5, ink.opaque())]
  for k, at in shapes.beads(from, to, 8) {
    color = flag_colors[(street.from + k) % flag_colors.size]
    found.push(shapes.box(at, vec2(0.707, 0.707), vec2(2.6, 2.6), color.opaque()))
  }

  found
}

fn tent(at: Vec2) -> List<Shape> {
  [shapes.box(at, vec2(1, 0), vec2(16, 12), ink.with_alpha(0.6))] + List.filled_by(5, stripe => {
    color = if stripe % 2 == 0 { flag_colors[3] } else { white }
    shapes.box(at + vec2(F32(stripe - 2) * 6, 0), vec2(1, 0), vec2(3, 11), color.opaque())
  })
}
