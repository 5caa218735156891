import random { Rng }
import ../city/districts { District }
import ../city/streets { Site }
import ../city/walking { Footpath }
import ./helpers {
  after_evenings, leat_flights, north_quay, north_quay_home, north_quay_path, office_footpath,
  play_to_end, site, three_more_flights, two_star_flights, with_scores,
}
import ./river { Channel }

fn Summer.play_and_go_on(edit self) {
  play_to_end(edit self)
  @start_next_evening()
}

fn Summer.toggle_steps(edit self, flights: [Site]) {
  for steps in flights { @toggle(:steps(steps)) }
}

// The score of a Monday, with the works that stand now.
fn Summer.monday_score(self) -> Int {
  var monday = Summer.resume(Progress.of(@works, []))
  monday.play_and_go_on()
  monday.scores[0].ticks
}

fn Summer.ticks(self) -> List<Int> { @scores.map(score => score.ticks) }

test "with nothing built, each day has its own score, and the sixth evening is a Monday again" {
  var summer = Summer(), sent_on = List<Int>()
  for _ in 0..5 {
    play_to_end(edit summer)
    sent_on.push(summer.evening.tally().sent_on)
    summer.start_next_evening()
  }

  expect summer.scores.map(score => score.day) == Day.all
  expect summer.ticks() == [5936, 7056, 7049, 5509, 7187]
  expect sent_on == [1597, 1839, 2315, 1042, 2363]
  expect summer.evening.day() == :monday and summer.works.coins == 42
}

test "the Dyers' Leat and three flights on its towpath help each day by a different amount" {
  var summer = Summer()
  summer.toggle(:channel(:dyers_leat))
  summer.toggle_steps(leat_flights())
  for _ in 0..5 { summer.play_and_go_on() }
  expect summer.ticks() == [5199, 5080, 6281, 4924, 6515]
}

test "six more flights earn two stars on Monday and none on Tuesday, and Monday keeps them" {
  var summer = Summer()
  summer.toggle_steps(two_star_flights())
  for _ in 0..2 { summer.play_and_go_on() }
  summer.toggle_steps(two_star_flights())
  for _ in 0..4 { summer.play_and_go_on() }
  expect summer.ticks() == [3725, 5324, 7049, 5509, 7187, 5936]
  expect Day.all.map(day => scores.stars_on(day, summer.scores)) == [2, 0, 0, 0, 0]
  expect scores.next_target(:monday, summer.scores) == 50
}

test "building and taking away in the rush hour leaves an evening with its own day's rules" {
  (evenings, score) = each((1, 7056), (2, 7049), (3, 5509), (4, 7187))
  var summer = Summer.resume(after_evenings(evenings))
  for _ in 0..2500 { summer.tick() }
  for work in [Work.channel(:mill_race), Work.footpath(north_quay_path(44, 34))] {
    summer.toggle(work)
    summer.toggle(work)
  }

  summer.play_and_go_on()
  expect summer.scores.last() == Score { day: Day.all[evenings], ticks: score }
}

test "the score is the average of the trips, timed from door to door" {
  var summer = Summer(), ticks_on_the_way = 0
  while not summer.evening.is_over() {
    ticks_on_the_way += summer.evening.people.count(person => {
      person.habits.leaves_at <= summer.evening.now and person.stage is not :home
    })

    summer.tick()
  }

  expect District.all.sum(it => summer.evening.tally(district: it).trip_ticks) == ticks_on_the_way
  summer.start_next_evening()
  expect summer.ticks() == [ticks_on_the_way / 3000]
}

test "each evening waits for the last to end, keeps what was built and brings coins up to a limit" {
  var summer = Summer()
  summer.start_next_evening()
  expect summer.scores == [] and summer.works.coins == 12
  for coins in [18, 24, 30, 36, 42, 48, 54, 54] {
    summer.play_and_go_on()
    expect summer.works.coins == coins and summer.evening.now == 0
  }

  expect summer.scores[5..] == summer.scores[..3]
}

test "steps, a channel and a footpath each get the city home sooner" {
  var summer = Summer()
  summer.toggle(:steps(site(22, Channel.mill_race.lane())))
  path = Footpath.between(streets.beach_corner, 50)
  for work in [Work.steps(site(20, 13)), Work.channel(:mill_race), Work.footpath(path)] {
    before = summer.monday_score()
    summer.toggle(work)
    expect summer.monday_score() < before
  }
}

test "a footpath among the offices takes 72 ticks off the score" {
  var summer = Summer()
  expect summer.monday_score() == 5936
  summer.toggle(:footpath(office_footpath()))
  expect summer.monday_score() == 5864
}

test "a footpath is used until it's taken away, whatever else is built" {
  var summer = Summer()
  (path, home) = (Work.footpath(north_quay_path(44, 34)), north_quay_home(34))
  summer.toggle(path)
  summer.toggle(each(Work.steps(site(20, 13)), Work.channel(:mill_race)))
  expect summer.evening.guide.leg_home(north_quay(44), home)?.to == north_quay(34)
  summer.toggle(path)
  expect summer.evening.guide.leg_home(north_quay(44), home)?.to == north_quay(43)
}

// Something to build or to take away, if the dice come up with anything.
fn whim(edit rng: Rng, built: [Work]) -> Work? {
  corner = rng.below(streets.corner_count - 70)
  match rng.below(4) {
    0 => Work.steps(try rng.choice(streets.sites))
    1 => Work.channel(try rng.choice(Channel.all))
    2 => some(Work.footpath(Footpath.between(corner, corner + rng.between(62, 70)))) catch _ {
      none
    }
    else => rng.choice(built)
  }
}

test "everyone gets home, whatever the player does in the rush hour of any day" {
  set_time_limit(2m)

  // Twelve of these are Mondays, and each other day has four.
  seed = each(0..28)
  evenings = if seed < 12 { 5 } else { 6 + seed % 4 }
  var summer = Summer.resume(after_evenings(evenings)), rng = random.new(seed)
  for _ in 0..40 {
    for _ in 0..rng.below(500) { summer.tick() }
    if whim(edit rng, summer.works.built) is some(work) {
      summer.toggle(work) catch _ {}
    }
  }

  summer.play_and_go_on()
  expect summer.scores.size == evenings + 1
}

fn Summer.reloaded(self) -> Summer {
  Summer.resume(Progress.from_text(@progress().to_text()) else panic("it was refused"))
}

test "a reload keeps whatever was built, in order, with the purse and the scores" {
  var summer = Summer.resume(after_evenings(each(0, 3, 9))), rng = random.new(5)
  for _ in 0..30 {
    for _ in 0..50 { summer.tick() }
    if whim(edit rng, summer.works.built) is some(work) {
      summer.toggle(work) catch _ {}
    }

    again = summer.reloaded()
    expect again.works == summer.works and again.scores == summer.scores and again.evening.now == 0
  }
}

test "an evening is kept from the tick that its last person is home, and only once" {
  var summer = Summer()
  while not summer.evening.is_over() {
    expect summer.progress() == Progress()
    summer.tick()
  }

  again = summer.reloaded().reloaded()
  expect again.ticks() == [5936] and again.works.coins == 18

  // What's built during the fireworks is paid for out of today's purse.
  summer.toggle(:channel(:mill_race))
  expect summer.works.coins == 9 and summer.reloaded().works.coins == 15
  summer.start_next_evening()
  expect summer.reloaded().ticks() == [5936] and summer.reloaded().works.coins == 15
}

test "a Monday that's tried three times has one score, and brings its coins once" {
  var summer = Summer()
  summer.play_and_go_on()
  summer.switch_evening()
  expect summer.evening_number() == 1 and summer.evening.day() == :monday
  expect summer.works.coins == 18 and summer.next_grant() == 0
  summer.toggle_steps(two_star_flights())
  summer.play_and_go_on()
  expect summer.ticks() == [3725] and summer.works.coins == 6

  summer.switch_evening()
  summer.toggle_steps(three_more_flights())
  summer.play_and_go_on()
  expect summer.ticks() == [3564] and summer.works.coins == 0
  expect summer.evening_number() == 2 and summer.evening.day() == :tuesday
}

test "Thursday is tried again at high water, and Friday is still evening 5" {
  var summer = Summer.resume(with_scores([5936, 7056, 7049, 5509]))
  expect summer.works.coins == 36 and summer.other_day() == :thursday
  summer.switch_evening()
  summer.toggle(:channel(:dyers_leat))
  summer.toggle_steps(leat_flights())
  summer.play_and_go_on()
  expect summer.evening_number() == 5 and summer.works.coins == 27
  summer.play_and_go_on()
  expect summer.ticks() == [5936, 7056, 7049, 4924, 6515]
}

test "another go at any day, with nothing changed, scores just what the first did" {
  first_week: List<Size> = [5936, 7056, 7049, 5509, 7187]
  kept = with_scores(first_week[..each(1..=5)])
  var summer = Summer.resume(kept)
  summer.switch_evening()
  play_to_end(edit summer)
  expect summer.evening.tally().average_trip() == kept.scores.last()?.ticks
  expect summer.progress() == kept
}

test "a go that's given up, by going on or by a reload, leaves the scores and what was built" {
  var summer = Summer.resume(with_scores([5936, 7056]))
  summer.switch_evening()
  expect summer.evening.day() == :tuesday and summer.other_day() == :wednesday
  summer.toggle_steps([site(20, 13)])
  if each(true, false) {
    summer.switch_evening()
  } else {
    for _ in 0..3600 { summer.tick() }
    summer = summer.reloaded()
  }

  expect summer.evening_number() == 3 and summer.evening.day() == :wednesday
  expect summer.works.coins == 22 and summer.evening.guide.steps.size == 6
  expect summer.ticks() == [5936, 7056] and summer.evening.now == 0
}

test "the earlier score stands until the tick that a worse go's last person is home" {
  earlier: List<Size> = [3725, 5324, 7049, 5509, 7187]
  var summer = Summer.resume(with_scores(earlier + [5936]))
  summer.switch_evening()
  for work in copy summer.works.built { summer.toggle(work) }
  while not summer.evening.is_over() {
    expect summer.progress().scores == summer.scores
    summer.tick()
  }

  expect summer.reloaded().ticks() == earlier + [8004]
}

test "until an evening has finished, there's none to try again" {
  var summer = Summer()
  summer.switch_evening()
  expect summer.other_day() is none and summer.evening_number() == 1 and summer.next_grant() == 6
}
