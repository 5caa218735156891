// The streets, bridges and slipways, as shapes.
import shading { Vec2, black, srgb, vec2 }
import ../city/districts
import ../city/streets { Site, Street, corners }
import ../city/terrain
import ../rules/river { river_lanes }
import ./shapes { Shape, line, plank }

pub const road_radius: F32 = 4.6
const curb = srgb(0xb5ab98).opaque()
const road = srgb(0xe9dfca).opaque()
const parapet = srgb(0xa8927a).opaque()
pub const railing = srgb(0x74482a)
pub const decking = srgb(0xe3b277)

pub fn all() -> List<Shape> {
  roads = streets.all.filter(street => street.surface == :road)
  districts.slipways.flat_map(slipway)
    + roads.map(street => line(street.start(), street.end(), radius_of(street) + 1, curb))
    + streets.all.flat_map(crossing)
    + roads.map(street => line(street.start(), street.end(), radius_of(street), road))
}

// A quay is a broad promenade.
fn radius_of(street: Street) -> F32 {
  is_quay =
    [street.from, street.to].all(id => corners[id].waterside is some(lane) and lane < river_lanes)
  if is_quay { 6.5 } else { road_radius }
}

fn crossing(street: Street) -> List<Shape> {
  (from, to) = (street.start(), street.end())
  match street.surface {
    :road => []
    :bridge => [shade_under(from, to, 6), plank(from, to, 7, parapet), plank(from, to, 5, road)]
    :boardwalk => boardwalk(from, to, 1)
  }
}

pub fn boardwalk(from: Vec2, to: Vec2, alpha: F32) -> List<Shape> {
  axis = (to - from).normalize_or_zero()
  boards = shapes.beads(from, to, 4)
    .map(at => shapes.box(at, axis, vec2(1.75, 3.6), decking.with_alpha(alpha)))
  [shade_under(from, to, 3.5 * alpha), plank(from, to, 4.8, railing.with_alpha(alpha))] + boards
}

fn shade_under(from: Vec2, to: Vec2, radius: F32) -> Shape {
  Shape { ..plank(from + 4, to + 4, radius, black.with_alpha(0.3)), blur: 5 }
}

// A broad ramp, which fades as it goes under the water.
fn slipway(site: Site) -> List<Shape> {
  top = corners[site.corner].at
  down = (terrain.place_of(site.spot) - top).normalize_or_zero()
  List.filled_by(6, k => {
    color = road.rgb().with_alpha(1 - F32(k) * 0.17)
    shapes.box(top + down * (8 + F32(k) * 3), down, vec2(1.6, 20), color)
  })
}
