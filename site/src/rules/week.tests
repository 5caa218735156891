test "the days run from Monday to Friday, and then repeat" {
  expect Day.all.map(day => day.next().title)
    == ["Tuesday", "Wednesday", "Thursday", "Friday", "Monday"]
}

test "a Monday of 3,929 ticks shows as 65 min and earns two stars, and one of 3,930 earns one" {
  expect whole_minutes(3929) == 65 and Day.monday.stars_for(3929) == 2
  expect whole_minutes(3930) == 66 and Day.monday.stars_for(3930) == 1
}

test "each target earns its star for as long as the page shows no more minutes than that" {
  (day, targets) = each(
    (Day.monday, [80, 65, 50]),
    (Day.tuesday, [70, 55, 45]),
    (Day.wednesday, [85, 70, 50]),
    (Day.thursday, [65, 55, 45]),
    (Day.friday, [75, 65, 55]),
  )

  for k, minutes in targets {
    expect day.stars_for(minutes * 60 + 29) == k + 1 and day.stars_for(minutes * 60 + 30) == k
  }
}
