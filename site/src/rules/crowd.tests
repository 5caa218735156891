import ./helpers { site, street_corner }

fn door(day: Day, person: Size) -> CornerId {
  districts.addresses[habits_on(day, person).home].corner
}

test "on Tuesday every second person takes the next of Dyers' Quarter's addresses, for one night" {
  (first, second) = (street_corner(:south, 0, 16), street_corner(:south, 0, 19))
  own = street_corner(:south, 2, 22)
  expect [0, 56, 2, 1].map(person => door(:tuesday, person)) == [first, first, second, own]
  expect door(:monday, 1) == own
  expect door(:wednesday, 0) == site(46, river.Channel.ropewalk_canal.lane()).corner
  expect districts.addresses[habits_on(:wednesday, 0).home].district == :ropewalk

  doors = List.filled_by(28, k => door(:tuesday, 2 * k))
  expect doors
    == districts.addresses.filter(it => it.district == :dyers_quarter).map(it => it.corner)
  for guest in 0..1500 { expect door(:tuesday, 2 * guest) == doors[guest % 28] }
}

test "on Friday, people are due to leave after a third of their usual time" {
  expect Day.all.map(day => habits_on(day, 0).leaves_at) == [3011, 3011, 3011, 3011, 1003]
}
