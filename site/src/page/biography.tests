import ../rules/evening { Evening }
import ../rules/helpers { north_quay_path, office_footpath }
import ../rules/summer { Summer }

// The beach has no queue, so nothing holds these people up.
test "the time that a swimmer's card gives is the time at which they get home" {
  var evening = Evening(Guide([], [], [], :monday))
  for _ in 0..3000 { evening.tick() }
  swimmers = List.filled_by(3000, id => id).filter(id => evening.people[id].stage is :afloat(_))
  stories = swimmers.map(id => story(evening.people[id], evening.guide))
  evening.run_to_end()

  expect swimmers.size > 100
  for k, id in swimmers {
    arrival = words.time_of_day(evening.people[id].since)
    expect stories[k] == "Making for the beach, and hoping to be home at {arrival}."
  }
}

test "a walker's card says whether they're on a footpath, and which way they're going" {
  var evening = Evening(Guide([], [], [office_footpath(), north_quay_path(58, 48)], :monday))
  for _ in 0..5000 { evening.tick() }
  var told = Set<(Bool, Bool, Text)>()
  for person in evening.people {
    if person.stage is :to_river(leg) | :to_home(leg) {
      _ = told.add((person.trail.is_empty(), leg.is_footpath, story(person, evening.guide)))
    }
  }

  expect told.size == 4
  expect told.has((true, true, "Taking the footpath to the river."))
  expect told.has((true, false, "Walking down to the river."))
  expect told.has((false, true, "Taking the footpath upstream."))
  expect told.has((false, false, "Dripping along the street."))
}

test "Edda Eddy's card tells each part of her Monday in turn, from six o'clock until she's home" {
  var summer = Summer(), told = List<Text>()
  while not summer.evening.is_over() {
    line = story(summer.evening.people[4], summer.evening.guide)
    if told.last() != line { told.push(line) }
    summer.tick()
  }

  edda = summer.evening.people[4]
  expect name_of(4) == "Edda Eddy" and edda.district().title == "Ropewalk"
  expect edda.times_sent_on() == 0 and not crowd.is_guest(4, :monday)
  expect told == [
    "Leaves work at 6:42 pm.",
    "Walking down to the river.",
    "Making for the steps, and hoping to be home at 8:17 pm.",
    "Waiting for a turn on the steps.",
    "Climbing out.",
    "Dripping along the street.",
    "Home, in 99 min.",
  ]
}
