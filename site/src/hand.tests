import ./rules/helpers { site }
import ./rules/river { Channel }
import ./scene/fixtures

test "a click near a quay takes the nearest site, and one in midstream takes none" {
  near = site(18, 0).waterline() + 6
  expect Hand {}.aim(near, 40, Works(0)) == :toggle(:steps(site(18, 0)))
  expect Hand {}.aim(near + shading.vec2(-200, 200), 40, Works(0)) == :nothing
}

test "a channel's sites are offered while it's open, or while steps stand there" {
  var built = Works(20)
  inland = site(22, Channel.mill_race.lane())
  expect not open_sites(built).has(inland)
  built.toggle(:channel(:mill_race))
  expect open_sites(built).has(inland)
  built.toggle(:steps(inland))
  built.toggle(:channel(:mill_race))
  expect open_sites(built).has(inland)
}

test "a click on the end of a short footpath starts another there, and leaves it standing" {
  var built = Works(9)
  built.toggle(:footpath(Footpath.between(50, 53)))
  expect Hand { tool: :footpath }.aim(corners[50].at, 48, built) == :anchor(50)
}

test "a click on the lamp of steps at an island's narrow end takes those steps away" {
  var built = Works(9)
  steps = site(30, 2)
  built.toggle(:steps(steps))
  expect Hand {}.aim(fixtures.signal_place(steps), 48, built) == :toggle(:steps(steps))
}
