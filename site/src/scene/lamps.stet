// The city's lights. A house lights up as its people come home, and the offices go dark as they
// empty.
import shading { Vec2, rgb }
import ../city/districts { AddressId, address_ids, addresses }
import ../city/streets { corners }
import ../rules/commuter { Commuter }
import ../rules/river { columns_per_block }
import ../rules/works { Works }
import ./props { Prop }
import ./shapes { Shape, glow }

const lamplight = rgb(1, 0.62, 0.24)
const hearth = rgb(1, 0.66, 0.3)
const strip_light = rgb(0.7, 0.9, 1)

pub fn street_lamps() -> List<Shape> {
  posts = corners
    .filter(corner => corner.waterside is not none or corner.column % columns_per_block == 0)
    .map(corner => corner.at)
  crossings = streets.all.filter(street => street.surface != :road)
  (posts + crossings.flat_map(street => shapes.beads(street.start(), street.end(), 26))).flat_map(
    lamp
  )
}

fn lamp(at: Vec2) -> List<Shape> {
  [glow(at, 30, lamplight.with_alpha(0.4)), glow(at, 6, lamplight.with_alpha(3))]
}

pub fn on_works(built: Works) -> List<Shape> {
  posts =
    built.footpaths().flat_map(path => shapes.beads(corners[path.from].at, corners[path.to].at, 26))
  posts.flat_map(lamp) + built.steps().map(site => glow(site.waterline(), 60, lamplight.opaque()))
}

// An office has no address. A building is lit while more than `threshold` of its people are in.
pub data Building { at: Vec2, address: AddressId?, threshold: F32 }

pub fn buildings_in(town: [Prop]) -> List<Building> {
  town.filter(prop => prop.kind != :tree).map(prop => {
    at = prop.outline.center
    address = if prop.kind == :house { nearest_address(at) } else { none }
    Building { at, address, threshold: prop.quirk.powi(if address is none { 5 } else { 1 }) * 0.9 }
  })
}

fn nearest_address(at: Vec2) -> AddressId? {
  address_ids.min_by(id => (corners[addresses[id].corner].at - at).length().to_int_clamped())
}

pub fn lit_windows(buildings: [Building], people: [Commuter]) -> List<Shape> {
  at_work = F32(people.count(person => person.stage is :leaving_work)) / F32(people.size)
  at_home = shares_at_home(people)
  buildings.filter_map(building => match building.address {
    some(address) if at_home[address] > building.threshold =>
      some(glow(building.at, 24, hearth.with_alpha(1.5)))
    none if at_work > building.threshold => some(glow(building.at, 30, strip_light.with_alpha(2)))
    else => none
  })
}

fn shares_at_home(people: [Commuter]) -> List<F32> {
  var residents = List.filled(addresses.size, 0), arrived = List.filled(addresses.size, 0)
  for person in people {
    residents[person.habits.home] += 1
    if person.stage is :home { arrived[person.habits.home] += 1 }
  }

  List.filled_by(addresses.size, id => F32(arrived[id]) / F32(max(residents[id], 1)))
}
