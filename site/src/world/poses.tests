import ../city/districts
import ../city/terrain
import ../rules/commuter { Swim }
import ../rules/crowd
import ../rules/evening { Evening }
import ../rules/guide { Guide }
import ../rules/helpers { after_evenings, site }
import ../rules/queues { Queues }
import ../rules/river { Channel }
import ../rules/summer { Summer }
import ../rules/week { Day }
import ../scene/ground
import ../scene/helpers as scene_helpers { is_in_water }

test "people never jump, and a swimmer is drawn in the water, going down to their next spot" {
  // High water carries a swimmer twice as far in a tick.
  (evenings, longest_step): (Int, F32) = each((0, 2), (3, 4))
  var summer = Summer.resume(after_evenings(evenings)), last_seen = Map<Int, Vec2>()
  while not summer.evening.is_over() {
    summer.tick()
    for id in 0..60 {
      person = summer.evening.people[id]
      pose = pose_of(person, id, F32(summer.evening.now)) else continue
      before = last_seen.get(id) else pose.at
      expect (pose.at - before).length() < longest_step

      // The first two strokes are the wade out from the slipway.
      if person.stage is :afloat(swim) and person.trail.size > 2 {
        expect pose.at.x >= before.x and (pose.at - terrain.place_of(swim.spot)).length() < 95
        expect ground.sound(terrain.to_chart(pose.at)).depth > 0
      }

      last_seen[id] = pose.at
    }
  }

  expect last_seen.size == 60
}

// Where each person who joins a busy queue is drawn, halfway through their wait and at its end.
fn places_in_queue(steps: streets.Site) -> List<(Vec2, Vec2)> {
  var evening = Evening(Guide([steps], Channel.all, [], :monday)), places = List<(Vec2, Vec2)>()
  while places.size < 50 {
    evening.tick()
    for id, person in evening.people {
      if person.stage is not :queueing(_, _) or person.since < evening.now { continue }
      halfway = pose_of(person, id, F32(person.since + person.until) / 2)
      end = pose_of(person, id, F32(person.until))
      places.push((halfway?.at else panic("it's outdoors"), end?.at else panic("it's outdoors")))
    }
  }

  places
}

test "nobody in a queue swims back upstream for their turn" {
  for (halfway, end) in places_in_queue(site(24, 0)) {
    expect terrain.to_chart(end).x > terrain.to_chart(halfway).x - 0.5
  }
}

test "a queue in a side channel stays between its walls" {
  for (halfway, _) in places_in_queue(site(28, Channel.dyers_leat.lane())) {
    expect is_in_water(halfway, [:dyers_leat])
  }
}

// Someone who has just waded in and is making for the guide's first steps, if those are in reach.
fn making_for_steps(id: Int, guide: Guide) -> Commuter? {
  habits = crowd.habits_of(id)
  spot = districts.slipways[habits.slipway].spot
  _ = try guide.landings[1].course.ticks_from(spot)
  Commuter { habits, stage: :afloat(Swim { spot, landing: 1 }), until: 0, trail: [spot] }
}

test "at every site, whoever looks afloat is in the water and never goes against the current" {
  set_time_limit(2m)
  day = each(Day.monday, Day.thursday)
  base = Guide([], [], [], day)
  for k, steps in streets.sites {
    guide = base.with_river([steps], Channel.all, day)
    for id in 12 * k..12 * (k + 1) {
      var person = making_for_steps(id, guide) else continue
      var lines = Queues(), furthest: F32 = 0

      // Each finds a different wait, from none to the longest.
      arrival = guide.landings[1].course.ticks_from(person.trail[0]) else panic("it's in reach")
      _ = lines.join(:steps(steps.spot), arrival + id % 9 * 30 - 30, day)
      while person.stage is :afloat(_) | :queueing(_, _) {
        person.move_on(person.until, guide, edit lines)
        for now in person.since..person.until by 12 {
          pose = pose_of(person, id, F32(now)) else panic("it's outdoors")
          if pose.wetness < 1 { continue }
          along = terrain.to_chart(pose.at).x
          expect along > furthest - 0.5
          furthest = max(furthest, along)

          // The first two strokes are the wade out from the slipway.
          is_on_shore = person.trail.size <= 2 or person.stage is :climbing(_, _)
          expect is_on_shore or is_in_water(pose.at, Channel.all)
        }
      }
    }
  }
}
