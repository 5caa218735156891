import ./helpers { site }
import ./river { Channel }

fn Evening.run(edit self, ticks: Int) {
  for _ in 0..ticks { @tick() }
}

fn last_column(person: Commuter) -> Int? { person.trail.last()?.column }

test "with nothing built, the beach takes everyone, and they all get home" {
  var evening = Evening(Guide([], [], []))
  expect evening.census() == Census { walking: population, swimming: 0, home: 0 }
  evening.run(25_000)
  expect evening.is_over() and evening.census().home == population
  expect evening.people.all(person => last_column(person) == 60 and person.times_sent_on() == 0)
}

test "one flight of steps for the whole city sends many on" {
  var evening = Evening(Guide([site(26, 0)], [], []))
  evening.run(25_000)
  expect evening.is_over()
  expect 200 < evening.people.count(person => last_column(person) == 26) < 400
  expect evening.people.count(person => person.times_sent_on() == 1) > 500
}

test "shutting a channel and taking its steps away strands nobody who's in it" {
  race = Channel.mill_race.lane()
  var evening = Evening(Guide([site(22, race)], [:mill_race], []))
  evening.run(3000)
  inside = evening.people.find_where(person => {
    person.stage is :afloat(swim) and swim.spot.lane == race and swim.spot.column < 20
  }) else panic("the race is empty")

  evening.follow(Guide([], [], []))
  evening.run(22_000)
  expect evening.is_over() and last_column(evening.people[inside]) == 60
}
