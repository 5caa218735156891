// The whole city on its way home, a tick at a time.
import ../city/districts
import ./commuter { Commuter, has_thought_again, has_way_out, status_of }
import ./crowd
import ./guide { Guide }
import ./homecoming { longest_evening, most_ticks_left }
import ./moves { is_fair_move, is_on_time, keeps_promise, steps_reached }
import ./queues { Queues }
import ./river { Spot }
import ./turns { are_orderly }
import ./week { Day }

pub const population = 3000

// `now` counts ticks from six o'clock. The guide says which day it is.
pub type Evening {
  pub readonly now: Size = 0,
  pub readonly people: List<Commuter>,
  pub readonly guide: Guide,
  pub readonly queues: Queues,
}
  claim @people.size == population
  // Everyone keeps to the day's habits, all evening.
  claim every k, person in @people { person.habits == crowd.habits_on(@guide.day, k) }
  // Nobody is ever in the water without an exit that they can reach.
  claim every person in @people { has_way_out(person.stage, @guide) }
  claim every person in @people { is_on_time(person, @now) }
  // People take turns on each flight of steps, as far apart as the day's water makes them.
  claim every steps: Spot { are_orderly(@queues, @people, steps, @now, @guide.day) }

pub fn Evening.new(take guide: Guide) -> Evening {
  claim identical(result.guide, guide) and result.is_fresh()

  people = List.filled_by(population, person => {
    habits = crowd.habits_on(guide.day, person)
    Commuter { habits, until: habits.leaves_at }
  })

  Evening { people, guide, queues: Queues() }
}

pub fn Evening.day(self) -> Day { @guide.day }

// It's six o'clock, and the usual people are at work, with nothing left over from yesterday.
pub spec fn Evening.is_fresh(self) -> Bool {
  @now == 0 and every k, person in @people {
    person.habits == crowd.habits_on(@guide.day, k)
      and person.stage == :leaving_work
      and person.until == person.habits.leaves_at
      and person.trail.is_empty()
      and person.sent_on_at.is_empty()
  }
}

pub fn Evening.tick(edit self) {
  claim @now == old @now + 1 and identical(@guide, old @guide)
  claim every k in 0..population { has_had_turn((old @people)[k], @people[k], @now, @guide) }
  claim every k in 0..population { keeps_promise((old @people)[k], @people[k], @guide) }
  claim every k in 0..population {
    is_sent_on_only_if_full((old @people)[k], @people[k], @guide, @queues, @now)
  }

  @now += 1
  for k in 0..population {
    if @people[k].until > @now or @people[k].stage is :home { continue }
    edit person = @people[k]
    person.move_on(@now, @guide, edit @queues)
    prove is_sent_on_only_if_full((old @people)[k], @people[k], @guide, @queues, @now)
    prove every steps: Spot { are_orderly(@queues, @people, steps, @now, @guide.day) }
  }
}

spec fn has_had_turn(before: Commuter, after: Commuter, now: Int, guide: Guide) -> Bool {
  if before.until > now { return after == before }
  is_fair_move(before, after, now, guide)
}

spec fn is_sent_on_only_if_full(
  before: Commuter,
  after: Commuter,
  guide: Guide,
  lines: Queues,
  now: Int,
) -> Bool {
  steps = steps_reached(before.stage, guide) else return true
  if before.until <= now and after.stage is :afloat(_) {
    lines.ticks_till_free(steps, now) > 4 * 60
  }
}

// Changes the exits, channels and footpaths. Nobody moves, and every swimmer chooses again.
pub fn Evening.change_guide(edit self, take guide: Guide) {
  proved require guide.day == @guide.day
  claim identical(@guide, guide) and @now == old @now and identical(@queues, old @queues)
  claim every k in 0..population { has_thought_again((old @people)[k], @people[k], @guide) }
  claim never panics

  @guide = guide
  for edit person in @people { person.think_again(@guide) }
}

pub data Census { walking: Int, swimming: Int, home: Int }

pub fn Evening.census(self) -> Census {
  claim result.walking + result.swimming + result.home == population
  claim result.swimming == @people.count(person => person.stage is :afloat(_) | :queueing(_, _))
  claim result.home == @people.count(person => person.stage == :home)

  var census = Census { walking: 0, swimming: 0, home: 0 }
  for k, person in @people {
    invariant census.walking + census.swimming + census.home == k

    match status_of(person.stage) {
      :walking => census.walking += 1
      :swimming => census.swimming += 1
      :home => census.home += 1
    }
  }

  census
}

pub fn Evening.has_only_stragglers(self) -> Bool {
  @people.all(person => person.stage is :to_home(_) | :home) and not @is_over()
}

pub fn Evening.is_over(self) -> Bool { @people.all(person => person.stage is :home) }

// `trip_ticks` adds up the trips, door to door, of those who are home.
pub data Tally { people: Int = 0, home: Int = 0, sent_on: Int = 0, trip_ticks: Int = 0 }

pub fn Tally.average_trip(self) -> Int? {
  if @home == 0 { none } else { @trip_ticks / @home }
}

// How the evening is going for one district, or else for the whole city.
pub fn Evening.tally(self, district: districts.District? = none) -> Tally {
  spec counted = @people.filter(
    person => district is none or district == districts.addresses[person.habits.home].district
  )
  spec arrived = counted.filter(person => person.stage == :home)
  claim result.people == counted.size and result.home == arrived.size
  claim result.sent_on == counted.count(person => not person.sent_on_at.is_empty())
  claim result.trip_ticks == arrived.sum(person => person.since - person.habits.leaves_at)

  var tally = Tally {}
  for k, person in @people {
    spec seen = @people[..k].filter(
      it => district is none or district == districts.addresses[it.habits.home].district
    )
    spec seen_home = seen.filter(it => it.stage == :home)

    invariant tally.people == seen.size and tally.home == seen_home.size
    invariant tally.sent_on == seen.count(it => not it.sent_on_at.is_empty())
    invariant tally.trip_ticks == seen_home.sum(it => it.since - it.habits.leaves_at)

    if district is some(only) and person.district() != only { continue }
    tally.people += 1
    if person.times_sent_on() > 0 { tally.sent_on += 1 }
    if person.stage is :home {
      tally.home += 1
      tally.trip_ticks += person.since - person.habits.leaves_at
    }
  }

  tally
}

// Whatever the player has done so far, everyone gets home once they leave the evening to run.
pub fn Evening.run_to_end(edit self) {
  require @now < 1 << 50  // Otherwise the clock could overflow.
  claim @is_over()
  claim never panics
  claim terminates

  for gone in 0..longest_evening {
    invariant every k in 0..population {
      @people[k].stage == :home or @ticks_left(k) <= longest_evening - gone
    }

    if @is_over() { return }
    spec before = self
    @tick()
    prove every k in 0..population {
      @people[k].stage == :home or @ticks_left(k) < before.ticks_left(k)
    } by {
      homecoming.each_turn_gains(before.people[k], @people[k], @now, @guide)
    }
  }
}

spec fn Evening.ticks_left(self, k: Size) -> Int {
  require k < @people.size

  most_ticks_left(@people[k], @now, @guide)
}
