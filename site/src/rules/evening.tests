import ./helpers { site }
import ./river { Channel }

fn Evening.run(edit self, ticks: Int) {
  for _ in 0..ticks { @tick() }
}

fn last_column(person: Commuter) -> Int? { person.trail.last()?.column }

test "with nothing built, the beach takes everyone, and they all get home" {
  var evening = Evening(Guide([], [], []))
  expect evening.census() == Census { walking: population, swimming: 0, home: 0 }
  evening.run(25_000)
  expect evening.is_over() and evening.census().home == population
  expect evening.people.all(person => last_column(person) == 60 and person.times_sent_on() == 0)
}

test "one flight of steps for the whole city sends many on" {
  var evening = Evening(Guide([site(26, 0)], [], []))
  evening.run(25_000)
  expect evening.is_over()
  expect 200 < evening.people.count(person => last_column(person) == 26) < 400
  expect evening.people.count(person => person.times_sent_on() == 1) > 500
}

test "shutting a channel and taking its steps away strands nobody who's in it" {
  race = Channel.mill_race.lane()
  var evening = Evening(Guide([site(22, race)], [:mill_race], []))
  evening.run(3000)
  inside = evening.people.find_where(person => {
    person.stage is :afloat(swim) and swim.spot.lane == race and swim.spot.column < 20
  }) else panic("the race is empty")

  evening.follow(Guide([], [], []))
  evening.run(22_000)
  expect evening.is_over() and last_column(evening.people[inside]) == 60
}

fn crowded_evening() -> Evening { Evening(Guide([site(26, 0), site(44, 0)], [], [])) }

test "crowded steps take one climber every half minute, and never two any closer" {
  var evening = crowded_evening(), climbs = List<Int>()
  steps = site(each(26, 44), 0)
  while not evening.is_over() {
    evening.tick()
    for person in evening.people {
      is_climbing = person.stage == :climbing(:steps(steps.spot), steps.corner)
      if is_climbing and person.since == evening.now { climbs.push(evening.now) }
    }
  }

  gaps = List.filled_by(climbs.size - 1, k => climbs[k + 1] - climbs[k])
  expect gaps.min() == 30 and gaps.count(gap => gap == 30) > 200
}

test "a swimmer is home at the time that they last hoped for, plus their wait in the queue" {
  var evening = crowded_evening(), due = List.filled(population, 0)
  while not evening.is_over() {
    evening.tick()
    for id, person in evening.people {
      if person.stage is :afloat(swim) {
        due[id] =
          person.until + try evening.guide.ticks_home(swim.spot, swim.landing, person.habits.home)
      } else if person.stage is :queueing(_, _) and person.until > evening.now {
        due[id] += 1
      }
    }
  }

  for id, person in evening.people { expect person.since == due[id] }
}
