import ../rules/helpers { north_quay, north_quay_path, site }
import ../rules/river { Channel }

test "a click near a quay takes the nearest site, and one in midstream takes none" {
  near = site(18, 0).waterline() + 6
  expect Hand {}.aim(near, 40, Works(0)) == :toggle(:steps(site(18, 0)))
  expect Hand {}.aim(near + shading.vec2(-200, 200), 40, Works(0)) == :nothing
}

test "a channel's sites are offered while it's open, or while steps stand there" {
  var built = Works(20)
  inland = site(22, Channel.mill_race.lane())
  expect not open_sites(built).has(inland)
  built.toggle(:channel(:mill_race))
  expect open_sites(built).has(inland)
  built.toggle(:steps(inland))
  built.toggle(:channel(:mill_race))
  expect open_sites(built).has(inland)
}

test "a click on the end of a short footpath starts another there, and leaves it standing" {
  var built = Works(9)
  built.toggle(:footpath(north_quay_path(50, 53)))
  expect Hand { tool: :footpath }.aim(corners[north_quay(50)].at, 48, built)
    == :anchor(north_quay(50))
}

test "a click on the lamp of steps at an island's narrow end takes those steps away" {
  var built = Works(9)
  steps = site(30, 2)
  built.toggle(:steps(steps))
  expect Hand {}.aim(steps.lamp(), 48, built) == :toggle(:steps(steps))
}

// A click reaches least when it's zoomed right in, and furthest on a small phone.
const reaches: List<F32> = [22, 48, 80]

test "at any zoom, a footpath's ends start another and its middle takes it away" (
  start: u16,
  rows: u8,
  columns: u8,
) {
  one = Int(start) % (corners.size - 140)
  path = Footpath.between(one, one + Int(rows) % 3 * 61 + 1 + Int(columns) % 12) catch _ { return }
  var built = Works(9)
  built.toggle(:footpath(path))
  (held, from, to) = (Hand { tool: :footpath }, corners[path.from].at, corners[path.to].at)
  for reach in reaches {
    expect held.aim(from, reach, built) == :anchor(path.from)
    expect held.aim(to, reach, built) == :anchor(path.to)
    expect held.aim(from.mix(to, 0.5), reach, built) == :toggle(:footpath(path))
  }
}

test "at any zoom, steps are taken away by their foot or their lamp, and hide no other site" {
  for steps in streets.sites {
    var built = Works(99)
    for channel in Channel.all { built.toggle(:channel(channel)) }
    built.toggle(:steps(steps))
    nearby = streets.sites.filter(it => (it.waterline() - steps.waterline()).length() < 80)
    for reach in reaches {
      expect Hand {}.aim(steps.lamp(), reach, built) == :toggle(:steps(steps))
      for other in nearby {
        expect Hand {}.aim(other.waterline(), reach, built) == :toggle(:steps(other))
      }
    }
  }
}
