import ../rules/helpers { after_evenings, leat_flights, office_footpath, site }
import ../rules/river { Channel }

fn World.watch(edit self, seconds: Int) {
  for _ in 0..seconds * 10 { @advance(0.1) }
}

test "a shut channel drains only when its last swimmer has left" {
  var world = World()
  world.summer.toggle(:channel(:mill_race))
  world.summer.toggle(:steps(site(22, Channel.mill_race.lane())))
  world.watch(15)
  world.summer.toggle(:channel(:mill_race))
  world.watch(5)
  expect world.levels == [1, 0, 0, 0]
  world.watch(20)
  expect world.levels == [0, 0, 0, 0]
}

test "the stragglers are hurried home, and daylight comes back for the next evening" {
  var world = World()
  while not world.summer.evening.has_only_stragglers() { world.watch(1) }
  before = world.now()
  world.watch(1)
  expect (world.now() - before - 240).abs() < 0.1 and world.dusk == 1

  while world.summer.scores.is_empty() { world.watch(1) }
  world.watch(5)
  expect world.dusk < 0.05 and world.playback.fireworks_seconds() == 0
}

test "a resumed first evening is joined at 6:50, and a later one at six, with its channels full" {
  (evenings, now) = each((0, 50 * 60), (1, 0), (9, 0))
  var summer = Summer.resume(after_evenings(evenings))
  summer.toggle(:channel(:dyers_leat))
  summer.toggle(:footpath(office_footpath()))
  world = World.resume(summer.progress())
  expect world.levels == [0, 1, 0, 0] and world.dusk == F32(now) / nightfall

  // What's standing has stood since six.
  for _ in 0..now { summer.tick() }
  expect world.summer.evening.now == now and world.summer.evening.people == summer.evening.people
}

test "the next evening waits at six at any speed, and is started at the normal one" {
  var world = World()
  expect not world.is_waiting()
  world.set_speed(:hurried)
  while world.summer.scores.is_empty() { world.watch(1) }
  world.set_speed(each(Speed.paused, Speed.normal, Speed.hurried))
  world.watch(60)
  expect world.is_waiting() and world.now() == 0 and world.summer.evening.day() == :tuesday

  world.start_evening()
  world.advance(2.0)
  expect world.playback.speed == :normal and world.now() == 120
}

test "another go waits at six, even at the first evening, and can't be left once it has started" {
  var world = World.resume(after_evenings(1))
  world.switch_evening()
  world.watch(5)
  expect world.is_waiting() and world.now() == 0 and world.summer.evening.day() == :monday

  // That goes for the frame before its first tick, and for its fireworks.
  world.start_evening()
  while not world.is_waiting() {
    world.switch_evening()
    expect world.summer.is_another_go
    world.watch(1)
  }

  expect world.summer.evening.day() == :tuesday and world.summer.progress() == after_evenings(1)
}

test "a channel that's opened while the evening waits fills with water, and has stood since six" {
  var world = World.resume(after_evenings(1))
  world.summer.toggle(:channel(:dyers_leat))
  for steps in leat_flights() { world.summer.toggle(:steps(steps)) }
  world.watch(2)
  expect world.levels == [0, 1, 0, 0] and world.now() == 0

  world.start_evening()
  while not world.summer.evening.is_over() { world.watch(1) }
  expect world.summer.evening.tally().average_trip() == 5080
}

test "an evening is over from the frame in which its last person is home, until the next waits" {
  var world = World()
  world.set_speed(each(Speed.normal, Speed.hurried))
  while not world.is_waiting() {
    expect (world.playback.phase is :over(_)) == world.summer.evening.is_over()
    world.advance(0.25)
  }

  expect world.summer.evening.day() == :tuesday
}

test "the camera chases whoever is followed until the player moves it, and they're still followed" {
  var world = World()
  id = world.summer.evening.people.find_where(it => it.stage is :afloat(_)) else panic("it's empty")
  world.pick_up(:follow)
  world.pointer = world.camera.to_window(world.place_of(id) else panic("a swimmer is out of doors"))
  world.click()
  world.watch(2)
  expect world.following.person == id and world.camera.zoom > 2.9

  world.move_camera(Vec2.zero(), Vec2.zero(), 0.1)
  world.watch(2)
  expect world.following.person == id and world.camera.zoom == 1
}
