import ../city/walking { Footpath }
import ./helpers { leat_flights, office_footpath, site, street_corner }
import ./river { Channel }

fn Evening.run_for(edit self, ticks: Int) {
  for _ in 0..ticks { @tick() }
}

fn last_column(person: Commuter) -> Int? { person.trail.last()?.column }

test "with nothing built, the beach takes everyone, and they all get home" {
  var evening = Evening(Guide([], [], [], :monday))
  expect evening.census() == Census { walking: population, swimming: 0, home: 0 }
  evening.run_to_end()
  expect evening.now <= 25_000 and evening.is_over() and evening.census().home == population
  expect evening.people.all(person => last_column(person) == 60 and person.times_sent_on() == 0)
}

test "with no steps at all, Thursday scores 7,045, and all 3,000 get out at the beach" {
  var evening = Evening(Guide([], [], [], :thursday))
  evening.run_to_end()
  expect evening.tally().average_trip() == 7045
  expect evening.people.count(person => last_column(person) == 60) == 3000
}

test "on Tuesday, Dyers' Quarter counts its guests" {
  expect Evening(Guide([], [], [], :tuesday)).tally(district: :dyers_quarter).people == 1743
}

test "one flight of steps for the whole city sends many on" {
  var evening = Evening(Guide([site(26, 0)], [], [], :monday))
  evening.run_to_end()
  expect evening.now <= 25_000 and evening.is_over()
  expect 200 < evening.people.count(person => last_column(person) == 26) < 400
  expect evening.people.count(person => person.times_sent_on() == 1) > 500
}

test "shutting a channel and taking its steps away strands nobody who's in it" {
  race = Channel.mill_race.lane()
  var evening = Evening(Guide([site(22, race)], [:mill_race], [], :monday))
  evening.run_for(3000)
  inside = evening.people.find_where(person => {
    person.stage is :afloat(swim) and swim.spot.lane == race and swim.spot.column < 20
  }) else panic("the race is empty")

  evening.change_guide(Guide([], [], [], :monday))
  evening.run_to_end()
  expect evening.now <= 25_000 and evening.is_over() and last_column(evening.people[inside]) == 60
}

fn crowded_evening() -> Evening { Evening(Guide([site(26, 0), site(44, 0)], [], [], :monday)) }

test "crowded steps take one climber every half minute, and never two any closer" {
  var evening = crowded_evening(), climbs = List<Int>()
  steps = site(each(26, 44), 0)
  while not evening.is_over() {
    evening.tick()
    for person in evening.people {
      is_climbing = person.stage == :climbing(:steps(steps.spot), steps.corner)
      if is_climbing and person.since == evening.now { climbs.push(evening.now) }
    }
  }

  gaps = List.filled_by(climbs.size - 1, k => climbs[k + 1] - climbs[k])
  expect gaps.min() == 30 and gaps.count(gap => gap == 30) > 200
}

test "on Wednesday, queues go up a towpath's flights 30 ticks apart, and up the river's 60 apart" {
  on_river = [site(24, 0), site(30, 13), site(35, 3), site(44, 0), site(50, 13)]
  flights = on_river[..] + leat_flights()
  var evening = Evening(Guide(flights, [:dyers_leat], [], :wednesday))
  var last_start = Map<Spot, Int>(), has_queued = Set<Int>(), gaps = Set<(Spot, Int)>()
  while not evening.is_over() {
    evening.tick()
    for id, person in evening.people {
      if person.since != evening.now { continue }
      if person.stage is :queueing(_, _) { _ = has_queued.add(id) }
      :climbing(:steps(spot), _) = person.stage else continue
      if has_queued.has(id) { _ = gaps.add((spot, evening.now - try last_start.get(spot))) }
      last_start[spot] = evening.now
    }
  }

  expect gaps.size == 8
  expect flights.all(it => gaps.has((it.spot, if on_river.has(it) { 60 } else { 30 })))
}

test "a swimmer is home at the time that they last hoped for, plus their wait in the queue" {
  var evening = crowded_evening(), due = List.filled(population, 0)
  while not evening.is_over() {
    evening.tick()
    for id, person in evening.people {
      if person.stage is :afloat(swim) {
        due[id] =
          person.until + try evening.guide.ticks_home(swim.spot, swim.landing, person.habits.home)
      } else if person.stage is :queueing(_, _) and person.until > evening.now {
        due[id] += 1
      }
    }
  }

  for id, person in evening.people { expect person.since == due[id] }
}

// How long each person takes from leaving work to wading in.
fn walks_to_river(footpaths: [Footpath]) -> List<Int> {
  var evening = Evening(Guide([], [], footpaths, :monday)), walks = List.filled(population, 0)
  while evening.people.any(person => person.trail.is_empty()) {
    evening.tick()
    for id, person in evening.people {
      if person.stage is :to_river(_) { walks[id] += 1 }
    }
  }

  expect evening.people.all(it => it.trail[0] == districts.slipways[it.habits.slipway].spot)
  walks
}

test "a footpath among the offices gets 440 people to their slipways sooner, and nobody later" {
  (before, after) = (walks_to_river([]), walks_to_river([office_footpath()]))
  everyone = List.filled_by(population, id => id)
  at_its_start = everyone.filter(id => crowd.habits_of(id).office == office_footpath().from)
  expect at_its_start.map(id => (before[id], after[id])) == List.filled(19, (1277, 314))
  expect everyone.count(id => after[id] < before[id]) == 440
  expect everyone.all(id => after[id] <= before[id])
}

// The footpath leads from a slipway back to some offices whose people use it.
test "nobody takes a footpath downstream to the river" {
  (offices, slipway) = (street_corner(:south, 3, 6), street_corner(:south, 0, 7))
  expect walks_to_river([Footpath.between(offices, slipway)]) == walks_to_river([])
}

fn is_on_footpath(person: Commuter) -> Bool { person.stage is :to_river(leg) and leg.is_footpath }

test "walkers turn for a new footpath at the next corner, and finish one that's taken away" {
  var evening = Evening(Guide([], [], [], :monday))
  evening.run_for(1000)
  on_the_way = evening.people.map(person => person.stage is :to_river(_))
  evening.change_guide(Guide([], [], [office_footpath()], :monday))
  evening.run_for(200)
  id = List
      .filled_by(population, k => k)
      .first_where(k => on_the_way[k] and is_on_footpath(evening.people[k]))
    else panic("nobody turned for it")

  (walker, taken_at) = (copy evening.people[id], copy evening.now)
  evening.change_guide(Guide([], [], [], :monday))
  while evening.now < walker.until {
    expect evening.people[id] == walker
    evening.tick()
    expect evening.people.all(person => not is_on_footpath(person) or person.since <= taken_at)
  }

  expect evening.people[id].trail == [districts.slipways[walker.habits.slipway].spot]
}
