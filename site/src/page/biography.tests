import ../rules/evening { Evening }

// The beach has no queue, so nothing holds these people up.
test "the time that a swimmer's card gives is the time at which they get home" {
  var evening = Evening(Guide([], [], []))
  for _ in 0..3000 { evening.tick() }
  swimmers = List.filled_by(3000, id => id).filter(id => evening.people[id].stage is :afloat(_))
  stories = swimmers.map(id => story(evening.people[id], evening.guide))
  evening.run_to_end()

  expect swimmers.size > 100
  for k, id in swimmers {
    arrival = words.time_of_day(evening.people[id].since)
    expect stories[k] == "Making for the beach, and hoping to be home at {arrival}."
  }
}
