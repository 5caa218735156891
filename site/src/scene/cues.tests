import ../rules/helpers { north_quay, site }
import ./helpers as scene_helpers { click_with, is_in_water }

test "the dots for steps below Mill Race stay out of it while it's dry" {
  expect funnel(site(33, 0), Works(0), :monday).all(dot => is_in_water(dot.outline.center, []))
}

// The spots from which strokes lead to this one, found by working back a column at a time.
fn spots_above(steps: Spot, open: [Channel], day: Day) -> List<Spot> {
  var found = List<Spot>(), below: List<Spot> = [steps]
  for column in reverse (if day == :thursday {
    0
  } else {
    max(steps.column - 12, 0)
  })..steps.column {
    below = List
      .filled_by(river.lane_count, lane => Spot { column, lane })
      .filter(spot => below.any(next => spot.leads_to(next.lane, open, day)))
    found.extend(below)
  }

  found
}

test "the dots are on just the water from which steps could be reached, whichever channels are open" (
  choice: u8,
  gates: [Channel],
  day: Day,
) {
  var built = Works(12)
  for channel in gates { built.toggle(:channel(channel)) }
  (steps, open) = (streets.sites[Int(choice) % streets.sites.size], built.channels())
  wet = spots_above(steps.spot, open, day)
    .filter(spot => spot.channel().map(channel => open.has(channel)) else true)
  dots = funnel(steps, built, day).map(dot => dot.outline.center)
  expect dots.size == wet.size and wet.all(spot => dots.has(terrain.place_of(spot)))
  expect dots.all(at => is_in_water(at, open))
}

test "on Thursday, the dots for steps show which slipways are in reach of them" {
  dotted_slipways = [site(24, 0), site(30, 13), site(50, 13)].map(steps => {
    dots = funnel(steps, Works(0), :thursday).map(dot => dot.outline.center)
    [0, 13].filter(lane => dots.has(terrain.place_of(Spot { column: 7, lane })))
  })

  expect dotted_slipways[0] == [0] and dotted_slipways[1] == [13] and dotted_slipways[2] == [13]
}

// A world in which people have taken to a long footpath back from the steps at column 24.
fn world_with_footpath() -> World {
  var world = World()
  click_with(edit world, :footpath, [corners[north_quay(24)].at, corners[north_quay(16)].at])
  world.advance(15.0)
  world
}

fn dots_ahead(edit world: World, id: Size) -> List<Vec2> {
  click_with(edit world, :follow, [world.place_of(id) else panic("they're indoors")])
  expect world.following.person == id
  way_ahead(world).map(dot => dot.outline.center)
}

test "the way ahead of someone on a footpath is dotted along it" {
  var world = world_with_footpath()
  now = world.summer.evening.now
  id = world.summer.evening.people.find_where(person => {
    person.stage is :to_home(leg) and leg.is_footpath and person.until - now > leg.ticks / 2
  }) else panic("nobody is on the footpath's first half")

  further_on = corners[north_quay(24)].at.mix(corners[north_quay(16)].at, 0.75)
  expect dots_ahead(edit world, id).any(at => (at - further_on).length() < 10)
}

test "wherever someone goes next was dotted ahead of them, unless they're sent on" {
  var world = world_with_footpath(), plans = Map<Size, (Size, List<Vec2>)>()
  for id in 0..600 {
    person = copy world.summer.evening.people[id]
    if person.stage is :leaving_work | :to_river(_) | :home { continue }
    plans[id] = (person.times_sent_on(), dots_ahead(edit world, id))
  }

  expect plans.size > 100
  while not plans.is_empty() {
    world.advance(1.0)
    people = world.summer.evening.people
    plans.retain((id, plan) => people[id].stage != :home and people[id].times_sent_on() == plan.0)
    for id, (_, dots) in plans {
      expect world.place_of(id) is some(here) and dots.any(at => (at - here).length() < 25)
    }
  }
}
