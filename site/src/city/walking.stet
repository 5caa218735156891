// The quickest walks through the streets and along the player's footpaths.
import ./streets { CornerId, corners }

// How many ticks it takes to walk one unit of the map. A footpath has no traffic to wait for.
const street_pace: F32 = 4.4
const footpath_pace: F32 = 1.4
pub const longest_footpath: F32 = 400

// A footpath is walked one way, and that's always back upstream.
pub type Footpath {
  pub readonly from: CornerId,
  pub readonly to: CornerId,
  pub readonly length: Size,
}

pub type BadFootpath = not_upstream | too_long

// The two ends may be given in either order.
pub fn Footpath.between(one: CornerId, other: CornerId) -> Footpath {
  if corners[one].column == corners[other].column { fail BadFootpath.not_upstream }
  if distance(one, other) > longest_footpath { fail BadFootpath.too_long }
  (from, to) = if corners[one].column > corners[other].column { (one, other) } else { (other, one) }
  Footpath { from, to, length: distance(from, to).to_int_clamped(0, 9999) }
}

pub data Leg { from: CornerId, to: CornerId, ticks: Size, is_footpath: Bool }

fn Leg.new(from: CornerId, to: CornerId, is_footpath: Bool = false) -> Leg {
  ticks = distance(from, to) * (if is_footpath { footpath_pace } else { street_pace })
  Leg { from, to, ticks: ticks.to_int_clamped(1, 9999), is_footpath }
}

fn distance(from: CornerId, to: CornerId) -> F32 { (corners[to].at - corners[from].at).length() }

// For each corner, the legs that end there.
pub type Network { legs_into: List<List<Leg>> }

pub fn Network.new(footpaths: [Footpath]) -> Network {
  var legs_into = List.filled(corners.size, List<Leg>())
  for street in streets.all {
    legs_into[street.to].push(Leg(street.from, street.to))
    legs_into[street.from].push(Leg(street.to, street.from))
  }

  for path in footpaths {
    legs_into[path.to].push(Leg(path.from, path.to, is_footpath: true))
  }

  Network { legs_into }
}

// The way to one goal: how far it is from each corner, and which leg to take from there.
pub type Signposts { ticks: List<Size>, legs: List<Leg?> } where ticks.size == streets.corner_count

const unreached = 1_000_000

// This is Dijkstra's search, run backward from the goal.
pub fn Network.signposts_to(self, goal: CornerId) -> Signposts {
  var ticks: List<Size> = List.filled(corners.size, unreached)
  var legs: List<Leg?> = List.filled(corners.size, none)
  var frontier = Heap<(Size, CornerId)>()
  ticks[goal] = 0
  frontier.push((0, goal), is_nearer)
  while frontier.pop(is_nearer) is some((so_far, corner)) {
    if so_far > ticks[corner] { continue }
    for leg in @legs_into[corner] {
      if so_far + leg.ticks >= ticks[leg.from] { continue }
      ticks[leg.from] = so_far + leg.ticks
      legs[leg.from] = leg
      frontier.push((ticks[leg.from], leg.from), is_nearer)
    }
  }

  Signposts { ticks, legs }
}

fn is_nearer(a: (Size, CornerId), b: (Size, CornerId)) -> Bool { a.0 < b.0 }

pub fn Signposts.ticks_from(self, corner: CornerId) -> Size { @ticks[corner] }

// This is none at the goal itself.
pub fn Signposts.leg_from(self, corner: CornerId) -> Leg? { @legs[corner] }
