import ./rules/helpers { after_evenings, site }
import ./city/walking

fn World.watch(edit self, seconds: Int) {
  for _ in 0..seconds * 10 { @advance(0.1) }
}

test "a shut channel drains only when its last swimmer has left" {
  var world = World()
  world.summer.toggle(:channel(:mill_race))
  world.summer.toggle(:steps(site(22, Channel.mill_race.lane())))
  world.watch(15)
  world.summer.toggle(:channel(:mill_race))
  world.watch(5)
  expect world.levels == [1, 0, 0, 0]
  world.watch(20)
  expect world.levels == [0, 0, 0, 0]
}

test "the stragglers are hurried home, and daylight comes back for the next evening" {
  var world = World()
  while not world.summer.evening.has_only_stragglers() { world.watch(1) }
  before = world.now()
  world.watch(1)
  expect (world.now() - before - 240).abs() < 0.1 and world.dusk == 1

  while world.summer.scores.is_empty() { world.watch(1) }
  world.watch(5)
  expect world.dusk < 0.05 and world.party_seconds == 0
}

test "a resumed first evening is joined at 6:50, and a later one at six, with its channels full" {
  (evenings, now) = each((0, 50 * 60), (1, 0), (9, 0))
  var summer = Summer.resume(after_evenings(evenings))
  summer.toggle(:channel(:dyers_leat))
  summer.toggle(:footpath(walking.Footpath.between(497, 312)))
  world = World.resume(summer.progress())
  expect world.levels == [0, 1, 0, 0] and world.dusk == F32(now) / nightfall

  // What's standing has stood since six.
  for _ in 0..now { summer.tick() }
  expect world.summer.evening.now == now and world.summer.evening.people == summer.evening.people
}
