import ./helpers { north_quay_home, north_quay_path, site, street_corner }

const start = Spot { column: 4, lane: 0 }

test "a swimmer picks the steps that get them home soonest, and not the first that they pass" {
  guide = Guide([site(16, 0), site(34, 0), site(34, 13)], [], [], :monday)
  expect guide.choose(start, north_quay_home(19)) == 1
  expect guide.choose(start, north_quay_home(37)) == 2
}

test "a swimmer who has passed all the steps, or is sent on from the last, makes for the beach" {
  guide = Guide([site(16, 0)], [], [], :monday)
  (home, at_steps) = (north_quay_home(16), Spot { column: 16, lane: 0 })
  expect guide.choose(at_steps, home) == 1
  expect guide.choose(at_steps, home, must_pass: true) == 0
  expect guide.choose(Spot { column: 14, lane: 5 }, home) == 0
}

test "a footpath back upstream makes it worth floating past home" {
  (steps, home) = ([site(22, 0), site(44, 0)], north_quay_home(34))
  expect Guide(steps, [], [], :monday).choose(start, home) == 1
  expect Guide(steps, [], [north_quay_path(44, 34)], :monday).choose(start, home) == 2
}

test "steps on a side channel are used only while it's open" {
  steps = [site(22, Channel.mill_race.lane())]
  home = districts.addresses.find_where(it => it.corner == street_corner(:north, 3, 22))
    else panic("no address")
  expect Guide(steps, [], [], :monday).choose(start, home) == 0
  expect Guide(steps, [:mill_race], [], :monday).choose(start, home) == 1
}
