import ./helpers { after_evenings }
import ./summer { Summer }

// So no score that's really made is below its day's least. A footpath only leads upstream.
test "no street and no water takes anyone down a column more quickly than the day's fast water" {
  expect Pace.all.all(pace => pace.ticks >= Pace.fast.ticks)
  for street in streets.all {
    columns = (corners[street.to].column - corners[street.from].column).abs()
    expect (street.end() - street.start()).length() * 4.4 > F32(columns * Pace.fast.ticks)
  }

  var summer = Summer.resume(after_evenings(each(0..5)))
  while not summer.evening.is_over() { summer.tick() }
  expect summer.evening.people.all(it => {
    it.since - it.habits.leaves_at > least_trip(it.habits, summer.evening.day())
  })
}
