import ./rules/helpers { site }

fn World.watch(edit self, seconds: Int) {
  for _ in 0..seconds * 10 { @advance(0.1) }
}

test "a shut channel drains only when its last swimmer has left" {
  var world = World()
  world.summer.toggle(:channel(:mill_race))
  world.summer.toggle(:steps(site(22, Channel.mill_race.lane())))
  world.watch(15)
  world.summer.toggle(:channel(:mill_race))
  world.watch(5)
  expect world.levels == [1, 0, 0, 0]
  world.watch(20)
  expect world.levels == [0, 0, 0, 0]
}
