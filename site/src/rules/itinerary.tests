import ./helpers { play_to_end }
import ./summer { Summer }

test "a swimmer who isn't sent on swims just the way that was foreseen" {
  var summer = Summer()
  for _ in 0..2000 { summer.tick() }
  plans = summer.evening.people.map(person => Itinerary(person, summer.evening.guide))
  play_to_end(edit summer)

  var checked = 0
  for id, person in summer.evening.people {
    Itinerary { swim, walk } = plans[id]
    if swim.is_empty() or person.times_sent_on() > 0 { continue }
    expect person.trail[person.trail.size - swim.size..] == swim
    expect walk.last() == districts.addresses[person.habits.home].corner
    checked += 1
  }

  expect checked > 100
}
