import random { Rng }
import ../city/districts { District }
import ../city/walking { Footpath }
import ./helpers { after_evenings, north_quay_home, site }
import ./river { Channel }
import ../city/streets

fn Summer.play_evening(edit self) {
  while not @evening.is_over() {
    expect @evening.now < 30_000
    @tick()
  }

  @start_next_evening()
}

test "the score is the average of the trips, timed from door to door" {
  var summer = Summer(), ticks_on_the_way = 0
  while not summer.evening.is_over() {
    ticks_on_the_way += summer.evening.people.count(person => {
      person.habits.leaves_at <= summer.evening.now and person.stage is not :home
    })

    summer.tick()
  }

  expect District.all.sum(it => summer.evening.tally(district: it).trip_ticks) == ticks_on_the_way
  summer.start_next_evening()
  expect summer.scores == [ticks_on_the_way / 3000]
}

test "each evening waits for the last to end, keeps what was built and brings coins up to a limit" {
  var summer = Summer()
  summer.start_next_evening()
  expect summer.scores == [] and summer.works.coins == 12
  for coins in [18, 24, 30, 36, 42, 48, 54, 54] {
    summer.play_evening()
    expect summer.works.coins == coins and summer.evening.now == 0
  }

  expect summer.scores.min() == summer.scores.max()
}

test "steps, a channel and a footpath each get the city home sooner" {
  var summer = Summer()
  summer.toggle(:steps(site(22, Channel.mill_race.lane())))
  summer.play_evening()
  path = Footpath.between(streets.beach_corner, 50)
  for work in [Work.steps(site(20, 13)), Work.channel(:mill_race), Work.footpath(path)] {
    summer.toggle(work)
    summer.play_evening()
  }

  for k in 1..4 { expect summer.scores[k] < summer.scores[k - 1] }
}

test "a footpath among the offices takes 72 ticks off the score" {
  var summer = Summer()
  summer.play_evening()
  summer.toggle(:footpath(Footpath.between(497, 312)))
  summer.play_evening()
  expect summer.scores == [5936, 5864]
}

test "a footpath is used until it's taken away, whatever else is built" {
  var summer = Summer()
  (path, home) = (Work.footpath(Footpath.between(44, 34)), north_quay_home(34))
  summer.toggle(path)
  summer.toggle(each(Work.steps(site(20, 13)), Work.channel(:mill_race)))
  expect summer.evening.guide.leg_home(44, home)?.to == 34
  summer.toggle(path)
  expect summer.evening.guide.leg_home(44, home)?.to == 43
}

// Something to build or to take away, if the dice come up with anything.
fn whim(edit rng: Rng, built: [Work]) -> Work? {
  corner = rng.below(streets.corner_count - 70)
  match rng.below(4) {
    0 => Work.steps(try rng.choice(streets.sites))
    1 => Work.channel(try rng.choice(Channel.all))
    2 => some(Work.footpath(Footpath.between(corner, corner + rng.between(62, 70)))) catch _ {
      none
    }
    else => rng.choice(built)
  }
}

test "everyone gets home, whatever the player does in the rush hour" {
  var summer = Summer.resume(after_evenings(5)), rng = random.new(each(0..12))
  for _ in 0..40 {
    for _ in 0..rng.below(500) { summer.tick() }
    if whim(edit rng, summer.works.built) is some(work) {
      summer.toggle(work) catch _ {}
    }
  }

  summer.play_evening()
  expect summer.scores.size == 6
}

fn Summer.reloaded(self) -> Summer {
  Summer.resume(Progress.from_text(@progress().to_text()) else panic("it was refused"))
}

test "a reload keeps whatever was built, in order, with the purse and the scores" {
  var summer = Summer.resume(after_evenings(each(0, 3, 9))), rng = random.new(5)
  for _ in 0..30 {
    for _ in 0..50 { summer.tick() }
    if whim(edit rng, summer.works.built) is some(work) {
      summer.toggle(work) catch _ {}
    }

    again = summer.reloaded()
    expect again.works == summer.works and again.scores == summer.scores and again.evening.now == 0
  }
}

test "an evening is kept from the tick that its last person is home, and only once" {
  var summer = Summer()
  while not summer.evening.is_over() {
    expect summer.progress() == Progress()
    summer.tick()
  }

  again = summer.reloaded().reloaded()
  expect again.scores == [5936] and again.works.coins == 18

  // What's built during the fireworks is paid for out of today's purse.
  summer.toggle(:channel(:mill_race))
  expect summer.works.coins == 9 and summer.reloaded().works.coins == 15
  summer.start_next_evening()
  expect summer.reloaded().scores == [5936] and summer.reloaded().works.coins == 15
}
