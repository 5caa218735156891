const steps = Exit.steps(Spot { column: 20, lane: 0 })

test "steps take a crowd in turn, and send latecomers on until there's room again" {
  var queues = Queues()
  for place in 0..=8 { expect queues.join(steps, 100, :monday) == place * 30 }
  expect queues.join(steps, 129, :monday) is none
  expect queues.join(:steps(Spot { column: 21, lane: 0 }), 129, :monday) == 0
  expect queues.join(steps, 130, :monday) == 240
}

fn waits_of_a_crowd(spot: Spot, day: Day) -> List<Int> {
  var queues = Queues(), waits = List<Int>()
  while queues.join(:steps(spot), 100, day) is some(wait) { waits.push(wait) }
  waits
}

test "at low water, steps on a bank or an island take one a minute, up to a wait of four" {
  spot = Spot { column: 35, lane: each(0, 3, 13) }
  expect waits_of_a_crowd(spot, :wednesday) == [0, 60, 120, 180, 240]
}

test "steps take one every half minute on a towpath at low water, and anywhere on other days" {
  (lane, day) = each((14, Day.wednesday), (0, Day.tuesday), (0, Day.thursday), (0, Day.friday))
  expect waits_of_a_crowd(Spot { column: 22, lane }, day) == List.filled_by(9, place => place * 30)
}
