// The streets: long ones that follow the river, with a corner at every column, and a cross street
// at the end of every block.
import shading { Vec2, vec2 }
import ../rules/river { Channel, Island, Spot, beach_column, columns_per_block }
import ./terrain { along_of, quay_setback, rows_per_bank }

pub type Land = north | south | island(Island) | sandbar

// `waterside` is the lane that runs past a corner of a quay.
pub data Corner { at: Vec2, column: Int, land: Land, waterside: river.Lane? }

// A position in `corners`.
pub type CornerId = Int where 0 <= it < corner_count

pub type Surface = road | bridge | boardwalk
pub data Street { from: CornerId, to: CornerId, surface: Surface = :road }

pub fn Street.start(self) -> Vec2 { corners[@from].at }
pub fn Street.end(self) -> Vec2 { corners[@to].at }

// A place where steps can be built. It's above the beach, so there's somewhere to be sent on to.
pub data Site { spot: Spot, corner: CornerId } where spot.column < beach_column

pub fn Site.waterline(self) -> Vec2 { corners[@corner].at.mix(terrain.place_of(@spot), 0.5) }
pub fn Site.lamp(self) -> Vec2 { @waterline().mix(corners[@corner].at, 2.4) }

pub const corners = long_streets().flat_map(street => street) + [beach_hut()]
pub const corner_count = corners.size
pub const corner_ids: List<CornerId> = List.filled_by(corner_count, id => id)
pub const beach_corner: CornerId = corners.size - 1
pub const all = along_streets() + cross_streets() + boardwalks()
pub const sites = corner_ids.filter_map(site_at)

// Each bridge is named by its column, and the land at its north end.
const bridges: List<(Int, Land)> = [
  (9, :north),
  (21, :north),
  (24, :island(:minster)),
  (36, :north),
  (48, :island(:lantern)),
]

fn corner_at(column: Int, across: F32, land: Land, waterside: river.Lane?) -> Corner {
  Corner { at: terrain.to_map(vec2(along_of(column), across)), column, land, waterside }
}

fn beach_hut() -> Corner { corner_at(beach_column + 1, 0, :sandbar, none) }

fn long_streets() -> List<List<Corner>> {
  List.filled_by(rows_per_bank, row => bank_street(:north, row))
    + List.filled_by(rows_per_bank, row => bank_street(:south, row))
    + Island.all.map(island => island_quay(island, island.north_lane))
    + Island.all.map(island => island_quay(island, island.north_lane + 1))
    + Channel.all.map(towpath)
}

fn bank_street(land: Land, row: Int) -> List<Corner> {
  (side, lane): (F32, Int) = if land == :north { (-1, 0) } else { (1, river.river_lanes - 1) }
  List.filled_by(beach_column + 1, column => {
    across = terrain.row_across(along_of(column), side, F32(row))
    corner_at(column, across, land, if row == 0 { lane } else { none })
  })
}

// An island's tips are too narrow for a quay.
fn island_quay(island: Island, lane: river.Lane) -> List<Corner> {
  lens = terrain.lens_of(island)
  List.filled_by(island.last - island.first - 5, k => {
    column = island.first + 3 + k
    along = along_of(column)
    inset = if lane == island.north_lane {
      quay_setback
    } else {
      lens.width_at(along) - quay_setback
    }

    corner_at(column, terrain.across_of(along, lens.parting) + inset, :island(island), lane)
  })
}

fn towpath(channel: Channel) -> List<Corner> {
  side = terrain.side_of(channel)
  (first, last) = (channel.first + terrain.turn_columns, channel.last - terrain.turn_columns)
  land: Land = if side < 0 { :north } else { :south }
  List.filled_by(last - first + 1, k => {
    across = terrain.channel_across(channel, along_of(first + k)) + side * 19
    corner_at(first + k, across, land, channel.lane())
  })
}

fn continues(before: Corner, after: Corner) -> Bool {
  after.column == before.column + 1 and after.land == before.land
}

fn along_streets() -> List<Street> {
  List
    .filled_by(corners.size - 1, id => Street { from: id, to: id + 1 })
    .filter(street => continues(corners[street.from], corners[street.to]))
}

fn cross_streets() -> List<Street> {
  var found = List<Street>()
  for column in 0..=beach_column {
    ids = corner_ids
      .filter(id => corners[id].column == column)
      .sorted_by(id => corners[id].at.y.to_int_clamped())
    for k in 1..ids.size {
      if surface_between(corners[ids[k - 1]], corners[ids[k]]) is some(surface) {
        found.push(Street { from: ids[k - 1], to: ids[k], surface })
      }
    }
  }

  found
}

// What joins two corners that are next to each other in a column, if anything does.
fn surface_between(north: Corner, south: Corner) -> Surface? {
  column = north.column
  if north.land != south.land {
    return if bridges.has((column, north.land)) { :bridge } else { none }
  }

  is_tip =
    north.land is :island(island) and (column == island.first + 3 or column == island.last - 3)
  if is_tip or column % columns_per_block == 0 { :road } else { none }
}

fn boardwalks() -> List<Street> {
  corner_ids
    .filter(id => corners[id].column == beach_column and corners[id].waterside is not none)
    .map(id => Street { from: beach_corner, to: id, surface: :boardwalk })
}

// Steps start below the offices, and keep clear of bridges and of the mouths of channels.
fn site_at(id: CornerId) -> Site? {
  spot = Spot { lane: try corners[id].waterside, column: corners[id].column }
  is_bridgehead = all.any(street => street.surface == :bridge and [street.from, street.to].has(id))
  is_mouth = Channel.all.any(channel => is_in_mouth(spot, channel))
  if is_bridgehead or is_mouth or not 10 <= spot.column <= beach_column - 3 { return none }
  Site { spot, corner: id }
}

fn is_in_mouth(spot: Spot, channel: Channel) -> Bool {
  spot.lane == channel.bank_lane
    and 1 <= min(spot.column - channel.first, channel.last - spot.column) <= 2
}
