import ../rules/helpers { north_quay, north_quay_path, street_corner }

fn corner_of(choice: u16) -> CornerId { Int(choice) % corners.size }

// The slow way to the same times, which goes over every leg until nothing improves.
fn relaxed_ticks(network: Network, goal: CornerId) -> List<Int> {
  var ticks = List.filled_by(corners.size, id => if id == goal { 0 } else { unreached })
  loop {
    before = ticks.sum()
    for legs in network.legs_into {
      for leg in legs {
        ticks[leg.from] = min(ticks[leg.from], ticks[leg.to] + leg.ticks)
      }
    }

    if ticks.sum() == before { return ticks }
  }
}

test "signposts lead from everywhere to the goal, by the quickest walk" (
  to: u16,
  ends: [(u16, u16)],
) {
  paths =
    ends.filter_map(((a, b)) => some(Footpath.between(corner_of(a), corner_of(b))) catch _ { none })
  (network, goal) = (Network(paths), corner_of(to))
  signs = network.signposts_to(goal)
  for corner, best in relaxed_ticks(network, goal) {
    expect signs.ticks_from(corner) == best
    if signs.leg_from(corner) is some(leg) {
      expect leg.from == corner and leg.ticks + signs.ticks_from(leg.to) == best
    } else {
      expect corner == goal
    }
  }
}

test "a footpath shortens the walk upstream, and not the walk back" {
  (up, down) = (north_quay(48), north_quay(56))
  (plain, improved) = (Network([]), Network([Footpath.between(up, down)]))
  expect 2 * improved.signposts_to(up).ticks_from(down) < plain.signposts_to(up).ticks_from(down)
  expect improved.signposts_to(down).ticks_from(up) == plain.signposts_to(down).ticks_from(up)
}

test "a footpath has to gain ground upstream, and can't be too long" {
  expect Footpath.between(north_quay(20), street_corner(:north, 1, 20)) fails :not_upstream
  expect Footpath.between(north_quay(20), north_quay(40)) fails :too_long
  expect north_quay_path(20, 25) == north_quay_path(25, 20)
}

// A footpath can only shorten a walk, so no search can fail its check on `longest_walk`.
test "the streets alone lead from every corner to every other" {
  network = Network([])
  for goal in streets.corner_ids {
    expect network.signposts_to(goal).ticks.all(walk => walk <= longest_walk)
  }
}

// This takes its legs from the map, and not from a Network.
test "each street is walked both ways, and a footpath one way at about three times the speed" {
  path = north_quay_path(48, 56)
  legs = Network([path]).legs_into.flat_map(into => into)
  expect legs.size == 2 * streets.all.size + 1
  for street in streets.all {
    ticks = ((street.end() - street.start()).length() * 4.4).to_int_clamped(1, 9999)
    expect legs.has(Leg { from: street.from, to: street.to, ticks, is_footpath: false })
    expect legs.has(Leg { from: street.to, to: street.from, ticks, is_footpath: false })
  }

  [leg] = legs.filter(it => it.is_footpath) else panic("there's one footpath")
  expect (leg.from, leg.to) == (north_quay(56), north_quay(48))
  expect (leg.ticks - path.length * 14 / 10).abs() <= 2
}
