// The quickest walks through the streets and along the player's footpaths.
import json { Json }
import ./streets { CornerId, Street, corner_count, corners }

// How many ticks it takes to walk one unit of the map. A footpath has no traffic to wait for.
const street_pace: F32 = 4.4
const footpath_pace: F32 = 1.4
const longest_footpath: F32 = 400

// A footpath is walked one way, and that's always back upstream.
pub type Footpath {
  pub readonly from: CornerId,
  pub readonly to: CornerId,
  pub readonly length: Size,
}
  claim corners[@to].column < corners[@from].column
  // README.md gives this limit, so it's written out here, and isn't the code's own constant.
  claim distance(@from, @to) <= 400 and @length <= 400
  claim @length == whole_distance(@from, @to)

pub Footpath is Json

pub type BadFootpath = not_upstream | too_long

// The two ends may be given in either order.
pub fn Footpath.between(one: CornerId, other: CornerId) -> Footpath {
  claim if succeeds {
    (result.from, result.to) == (one, other) or (result.from, result.to) == (other, one)
  }

  if corners[one].column == corners[other].column { fail BadFootpath.not_upstream }
  (from, to) = if corners[one].column > corners[other].column { (one, other) } else { (other, one) }
  if not (distance(from, to) <= longest_footpath) { fail BadFootpath.too_long }
  Footpath { from, to, length: whole_distance(from, to) }
}

pub type LegTicks = Int where 1 <= it <= 9999
pub data Leg { from: CornerId, to: CornerId, ticks: LegTicks, is_footpath: Bool }

fn Leg.new(from: CornerId, to: CornerId, is_footpath: Bool = false) -> Leg {
  ticks = distance(from, to) * (if is_footpath { footpath_pace } else { street_pace })
  Leg { from, to, ticks: ticks.to_int_clamped(1, 9999), is_footpath }
}

fn Leg.reversed(self) -> Leg { Leg { ..self, from: @to, to: @from } }

fn distance(from: CornerId, to: CornerId) -> F32 { (corners[to].at - corners[from].at).length() }

fn whole_distance(from: CornerId, to: CornerId) -> Size {
  distance(from, to).to_int_clamped(0, 9999)
}

const street_legs: List<Leg> = streets.all.map(street => Leg(street.from, street.to))

fn Footpath.leg(self) -> Leg {
  claim result.from == @from and result.to == @to and result.is_footpath

  Leg(@from, @to, is_footpath: true)
}

// A street can be walked either way, and a footpath only from its start.
pub spec fn can_walk(leg: Leg, footpaths: [Footpath]) -> Bool {
  street_legs.has(leg)
    or street_legs.has(leg.reversed())
    or any path in footpaths { leg == path.leg() }
}

// For each corner, the legs that end there.
pub type Network { pub readonly footpaths: List<Footpath>, legs_into: List<List<Leg>> }
  where legs_into.size == corner_count
  claim every to: CornerId {
    every leg in @legs_into[to] { leg.to == to and can_walk(leg, @footpaths) }
  }
  claim every leg: Leg {
    if can_walk(leg, @footpaths) { is_listed(leg, @legs_into) }
  }

pub fn Network.new(footpaths: [Footpath]) -> Network {
  claim result.footpaths == footpaths

  var legs_into = List.filled(corners.size, List<Leg>())
  for k, leg in street_legs {
    invariant every j in 0..k {
      is_listed(street_legs[j], legs_into) and is_listed(street_legs[j].reversed(), legs_into)
    }

    legs_into[leg.to].push(leg)
    legs_into[leg.from].push(leg.reversed())
  }

  for path in footpaths { legs_into[path.to].push(path.leg()) }
  Network { footpaths, legs_into }
}

spec fn is_listed(leg: Leg, legs_into: [List<Leg>]) -> Bool {
  require legs_into.size == corner_count

  legs_into[leg.to].has(leg)
}

// The way to one goal: how far it is from each corner, and which leg to take from there.
pub type Signposts {
  pub readonly goal: CornerId,
  pub readonly footpaths: List<Footpath>,
  ticks: List<Size>,
  legs: List<Leg?>,
}
  where ticks.size == corner_count and legs.size == corner_count,
    // The map's streets all join up. That's checked as each search ends, and isn't proved.
    ticks.all(walk => walk <= longest_walk)
  claim @ticks[@goal] == 0 and @legs[@goal] is none
  // No leg is a short cut.
  claim every leg: Leg {
    if can_walk(leg, @footpaths) { is_no_short_cut(leg, @ticks) }
  }
  claim every corner: CornerId { is_signed(corner, @goal, @footpaths, @ticks, @legs) }

spec fn is_no_short_cut(leg: Leg, ticks: [Size]) -> Bool {
  require ticks.size == corner_count

  ticks[leg.from] <= leg.ticks + ticks[leg.to]
}

// A corner's sign points along a leg that can be walked, and allows time for it and for the rest.
spec fn is_signed(
  corner: CornerId,
  goal: CornerId,
  footpaths: [Footpath],
  ticks: [Size],
  legs: [Leg?],
) -> Bool {
  require ticks.size == corner_count and legs.size == corner_count

  leg = legs[corner] else return ticks[corner] == (if corner == goal { 0 } else { unreached })
  leg.from == corner
    and can_walk(leg, footpaths)
    and leg.ticks + ticks[leg.to] <= ticks[corner] < unreached
}

pub const longest_walk = 4 * 3600
const unreached = 1_000_000

// This is Dijkstra's search, run backward from the goal.
pub fn Network.signposts_to(self, goal: CornerId) -> Signposts {
  claim result.goal == goal and result.footpaths == @footpaths
  claim terminates

  var ticks: List<Size> = List.filled(corners.size, unreached)
  var legs: List<Leg?> = List.filled(corners.size, none)
  var frontier = Heap<(Size, CornerId)>()
  ticks[goal] = 0
  frontier.push((0, goal), is_nearer)
  while frontier.pop(is_nearer) is some((so_far, corner)) {
    decreases (ticks.sum(), frontier.size)
    invariant every id: CornerId { is_signed(id, goal, @footpaths, ticks, legs) }
    invariant every entry in frontier.items() { ticks[entry.1] <= entry.0 }

    // A corner is either waiting in the frontier, or has had all of its legs tried.
    invariant every id: CornerId {
      frontier.items().has((ticks[id], id))
        or every leg in @legs_into[id] { is_no_short_cut(leg, ticks) }
    }

    if so_far > ticks[corner] { continue }
    spec (sum_before, size_before) = (ticks.sum(), frontier.size)
    for k, leg in @legs_into[corner] {
      invariant ticks.sum() < sum_before
        or (ticks.sum() == sum_before and frontier.size == size_before)
      invariant ticks[goal] == 0 and legs[goal] is none and ticks[corner] == so_far
      invariant every id: CornerId { is_signed(id, goal, @footpaths, ticks, legs) }
      invariant every id: CornerId {
        id == corner
          or frontier.items().has((ticks[id], id))
          or every other in @legs_into[id] { is_no_short_cut(other, ticks) }
      }

      invariant every j in 0..k { is_no_short_cut(@legs_into[corner][j], ticks) }

      if so_far + leg.ticks >= ticks[leg.from] { continue }
      ticks[leg.from] = so_far + leg.ticks
      legs[leg.from] = leg
      frontier.push((ticks[leg.from], leg.from), is_nearer)
    }
  }

  Signposts { goal, footpaths: @footpaths, ticks, legs }
}

fn is_nearer(a: (Size, CornerId), b: (Size, CornerId)) -> Bool { a.0 < b.0 }

pub fn Signposts.ticks_from(self, corner: CornerId) -> Size {
  claim result <= longest_walk

  @ticks[corner]
}

// This is none at the goal itself.
pub fn Signposts.leg_from(self, corner: CornerId) -> Leg? {
  claim (result is none) == (corner == @goal)
  claim if result is some(leg) {
    leg.from == corner
      and can_walk(leg, @footpaths)
      and leg.ticks + @ticks_from(leg.to) == @ticks_from(corner)
  }

  @legs[corner]
}

// How long it takes to walk `legs` in turn, if that's allowed and ends at the goal.
pub spec fn walk_time(from: CornerId, legs: [Leg], goal: CornerId, footpaths: [Footpath]) -> Int? {
  if from == goal { return 0 }
  if legs.is_empty() or legs[0].from != from or not can_walk(legs[0], footpaths) { return none }
  legs[0].ticks + try walk_time(legs[0].to, legs[1..], goal, footpaths)
}

pub proof fn no_walk_is_quicker(signs: Signposts, from: CornerId, legs: [Leg]) {
  claim if walk_time(from, legs, signs.goal, signs.footpaths) is some(other) {
    signs.ticks_from(from) <= other
  }

  if not legs.is_empty() { no_walk_is_quicker(signs, legs[0].to, legs[1..]) }
}
