import ./helpers { north_quay_home, site }

// Takes someone from an office on the north quay all the way home.
fn commute(guide: Guide, take lines: Queues) -> Commuter {
  habits = Habits {
    office: 2,
    leaves_at: 0,
    slipway: 0,
    favorite_lane: 3,
    home: north_quay_home(19),
  }

  var person = Commuter { habits, until: 0 }
  while person.stage != :home { person.move_on(person.until, guide, edit lines) }
  person
}

// Someone whose stroke has just brought them to `spot`, making for this one of the guide's
// landings.
fn arriving_at(spot: Spot, landing: Size, guide: Guide) -> Commuter {
  Commuter { ..commute(guide, Queues()), stage: :afloat(Swim { spot, landing }) }
}

test "a commuter walks to the slipway, swims to the best steps and walks home" {
  guide = Guide([site(18, 0), site(26, 0)], [], [], :monday)
  person = commute(guide, Queues())
  expect person.trail.map(spot => spot.lane) == [0, 1, 2, 3, 3, 3, 3, 3, 3, 3, 3, 3, 2, 1, 0]
  expect person.trail.last() == site(18, 0).spot and person.times_sent_on() == 0

  // The trip takes just as long as the guide said, after the walk down and the wade in.
  walk_down = walking.Network([]).signposts_to(4).ticks_from(2)
  expect guide.ticks_home(person.trail[0], 1, person.habits.home) == person.since - walk_down - 72
}

test "crowded steps send a latecomer on to the next, and in the end to the beach" {
  guide = Guide([site(18, 0), site(26, 0)], [], [], :monday)
  var lines = Queues()
  _ = lines.join(:steps(site(18, 0).spot), 9000, :monday)
  once = commute(guide, lines)
  expect once.trail.last() == site(26, 0).spot and once.times_sent_on() == 1

  _ = lines.join(:steps(site(26, 0).spot), 9000, :monday)
  twice = commute(guide, lines)
  expect twice.trail.last()?.column == river.beach_column and twice.times_sent_on() == 2
}

test "building something just as a swimmer is sent on doesn't count them twice" {
  steps = site(18, 0)
  guide = Guide([steps], [], [], :monday)
  var lines = Queues()
  _ = lines.join(:steps(steps.spot), 9000, :monday)
  var person = arriving_at(steps.spot, 1, guide)
  for now in 0..2 {
    person.move_on(now, guide, edit lines)
    person.think_again(guide)
  }

  expect person.times_sent_on() == 1
}

// Someone who has just reached the steps at column 18, at tick 1000, and found a wait of this many
// ticks.
fn after_finding(wait: Int) -> Commuter {
  steps = site(18, 0)
  guide = Guide([steps], [], [], :monday)
  var lines = Queues()
  _ = lines.join(:steps(steps.spot), 1000 + wait - 30, :monday)
  var person = arriving_at(steps.spot, 1, guide)
  person.move_on(1000, guide, edit lines)
  person
}

test "a swimmer climbs free steps at once, waits up to four minutes, and is sent on after that" {
  expect after_finding(0).stage is :climbing(_, _) and after_finding(0).until == 1070
  wait = each(1, 200, 240)
  expect after_finding(wait).stage is :queueing(_, _) and after_finding(wait).until == 1000 + wait
  expect after_finding(241).stage is :afloat(swim) and swim.spot.column == 19
}

test "the beach has no queue, but its climb takes four minutes" {
  guide = Guide([], [], [], :monday)
  var lines = Queues()
  var person = arriving_at(Spot { column: river.beach_column, lane: 5 }, 0, guide)
  person.move_on(100, guide, edit lines)
  expect person.stage == :climbing(:beach, streets.beach_corner) and person.until == 340
}
