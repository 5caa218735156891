// Where people work, where they get into the river, and where they live.
import shading { Vec2, vec2 }
import ../rules/river
import ./streets { Corner, CornerId, Site, corners }
import ./terrain

// A district's people carry bags of its color.
pub table District | title: Str       | color: u32 {
  millside         | "Millside"       | 0xff4f42
  saffron_hill     | "Saffron Hill"   | 0xffd02e
  orchards         | "The Orchards"   | 0xa6e83a
  dyers_quarter    | "Dyers' Quarter" | 0xa970ff
  rosemarket       | "Rosemarket"     | 0xff6fb8
  ropewalk         | "Ropewalk"       | 0xff8f24
  isles            | "The Isles"      | 0xf4f8ff
}

// A district's name is shown where it hides the least. That's just outside the town, except where
// the town comes down to the panels at the bottom of the window.
pub fn District.label_place(self) -> Vec2 {
  (along, side, outside): (F32, F32, F32) = match self {
    :millside => (730, -1, 24)
    :saffron_hill => (1150, -1, 24)
    :orchards => (1450, -1, 24)
    :dyers_quarter => (690, 1, 24)
    :rosemarket => (1150, 1, -10)
    :ropewalk => (1600, 1, -16)
    :isles => return terrain.to_map(vec2(885, 8))
  }

  terrain.to_map(vec2(along, side * (terrain.town_edge(along) + outside)))
}

// Everything upstream of this column is offices.
pub const first_home_column = 15

pub fn district_of(corner: Corner) -> District? {
  if corner.column < first_home_column { return none }
  match (corner.land, corner.column) {
    (:north, 0..=30) => :millside
    (:north, 31..=45) => :saffron_hill
    (:north, _) => :orchards
    (:south, 0..=30) => :dyers_quarter
    (:south, 31..=45) => :rosemarket
    (:south, _) => :ropewalk
    (:island(_), _) => :isles
    (:sandbar, _) => none
  }
}

// One address stands for all the houses along one block of a street.
pub data Address { corner: CornerId, district: District }

// A position in `addresses`.
pub type AddressId = Int where 0 <= it < address_count

pub const addresses = streets.corner_ids.filter_map(address_at)
pub const address_count = addresses.size
pub const address_ids: List<AddressId> = List.filled_by(address_count, id => id)
pub const offices = streets.corner_ids.filter(id => 1 <= corners[id].column <= 11)

// The slipways, where people wade in.
pub const slipways = streets.corner_ids.filter_map(slipway_at)
pub const slipway_count = slipways.size

// A position in `slipways`.
pub type SlipwayId = Int where 0 <= it < slipway_count

fn address_at(id: CornerId) -> Address? {
  if corners[id].column % river.columns_per_block != 1 { return none }
  Address { corner: id, district: try district_of(corners[id]) }
}

fn slipway_at(id: CornerId) -> Site? {
  spot = river.Spot { lane: try corners[id].waterside, column: corners[id].column }
  if spot.column is 4 | 7 { Site { spot, corner: id } } else { none }
}

expect slipways.size == 4
expect District.all.all(district => addresses.count(address => address.district == district) >= 20)
