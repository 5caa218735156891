const steps = Exit.steps(Spot { column: 20, lane: 0 })

test "steps take a crowd in turn, and send latecomers on until there's room again" {
  var queues = Queues()
  for place in 0..=8 { expect queues.join(steps, 100) == place * 30 }
  expect queues.join(steps, 129) is none
  expect queues.join(:steps(Spot { column: 21, lane: 0 }), 129) == 0
  expect queues.join(steps, 130) == 240
}
