import ./helpers { after_evenings, almost_won, play_to_end }
import ./summer { Summer }

// So no score that's really made is below its day's least. A footpath only leads upstream.
test "no street and no water takes anyone down a column more quickly than the day's fast water" {
  expect Pace.all.all(pace => pace.ticks >= Pace.fast.ticks)
  for street in streets.all {
    columns = (corners[street.to].column - corners[street.from].column).abs()
    expect (street.end() - street.start()).length() * 4.4 > F32(columns * Pace.fast.ticks)
  }

  var summer = Summer.resume(after_evenings(each(0..5)))
  play_to_end(edit summer)
  expect summer.evening.people.all(it => {
    it.since - it.habits.leaves_at > least_trip(it.habits, summer.evening.day())
  })
}

test "a day that hasn't been played has no best and no stars, and aims at its first target" {
  expect best_on(:tuesday, after_evenings(1).scores) is none and total_stars([]) == 0
  expect Day.all.map(day => next_target(day, [])) == [80, 70, 85, 65, 75]
}

test "a day holds the stars of its best evening, whether that came first, last or twice" {
  var kept = after_evenings(0)
  for monday in each([3725, 5936, 4500], [5936, 4500, 3725], [3725, 3725, 5936]) {
    for ticks in [monday, 5324, 3000, 3000, 5000] { kept.add_evening(ticks) }
  }

  expect best_on(:monday, kept.scores) == 3725
  expect Day.all.map(day => stars_on(day, kept.scores)) == [2, 0, 3, 2, 0]
  expect Day.all.map(day => next_target(day, kept.scores))
    == [some(50), some(70), none, some(45), some(75)]
  expect total_stars(kept.scores) == 7
}

test "the summer is won by the evening that brings the fifteenth star, and by no other" {
  var kept = almost_won()
  (near_miss, winner) = (Score { day: :friday, ticks: 3330 }, Score { day: :friday, ticks: 3329 })
  expect total_stars(kept.scores + [near_miss]) == 14 and not wins_summer(near_miss, kept.scores)
  expect total_stars(kept.scores + [winner]) == 15 and wins_summer(winner, kept.scores)

  kept.add_evening(3329)
  expect day_after(kept.scores) == :monday and next_target(:monday, kept.scores) is none
  expect not wins_summer(Score { day: :monday, ticks: each(2000, 5936) }, kept.scores)
}

test "another go at a Friday of 3,330 wins the summer with 3,329" {
  var kept = almost_won()
  kept.add_evening(3330)
  expect total_stars(kept.scores) == 14
  expect wins_summer(Score { day: :friday, ticks: 3329 }, kept.scores)
  kept.add_another_go(3329)
  expect total_stars(kept.scores) == 15 and day_after(kept.scores) == :monday
}
