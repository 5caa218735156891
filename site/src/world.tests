import ./rules/helpers { site }

fn World.watch(edit self, seconds: Int) {
  for _ in 0..seconds * 10 { @advance(0.1) }
}

test "a shut channel drains only when its last swimmer has left" {
  var world = World()
  world.summer.toggle(:channel(:mill_race))
  world.summer.toggle(:steps(site(22, Channel.mill_race.lane())))
  world.watch(15)
  world.summer.toggle(:channel(:mill_race))
  world.watch(5)
  expect world.levels == [1, 0, 0, 0]
  world.watch(20)
  expect world.levels == [0, 0, 0, 0]
}

test "the stragglers are hurried home, and daylight comes back for the next evening" {
  var world = World()
  while not world.summer.evening.has_only_stragglers() { world.watch(1) }
  before = world.now()
  world.watch(1)
  expect (world.now() - before - 240).abs() < 0.1 and world.dusk == 1

  while world.summer.scores.is_empty() { world.watch(1) }
  world.watch(5)
  expect world.dusk < 0.05 and world.party_seconds == 0
}
