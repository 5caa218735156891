fn at(column: river.Column, lane: Lane) -> Spot { Spot { column, lane } }

fn lanes_swum(course: Course, from: Spot, favorite: Lane) -> List<Int> {
  var spot = from, lanes = List<Int>()
  while not course.exit.is_at(spot) {
    spot = course.stroke_from(spot, favorite)
    lanes.push(spot.lane)
  }

  lanes
}

test "a swimmer goes out to the fast water, and edges back just in time" {
  course = Course(:steps(at(10, 0)), [], :monday)
  expect lanes_swum(course, at(2, 0), 0) == [1, 2, 2, 2, 2, 2, 1, 0]
  expect lanes_swum(course, at(2, 0), 9) == [1, 2, 3, 4, 3, 2, 1, 0]
  expect course.ticks_from(at(2, 0)) == 72 + 50 + 5 * 36 + 50
}

test "steps are out of reach from downstream, from too far across, and from behind an island" {
  course = Course(:steps(at(26, 0)), [], :monday)
  expect course.ticks_from(each(at(27, 0), at(23, 4), at(15, 7))) is none
  expect course.ticks_from(each(at(26, 0), at(23, 3), at(14, 7))) is not none
}

test "an open channel is a way round the bank's slow water" {
  exit = Exit.steps(at(31, 0))
  race = Channel.mill_race.lane()
  expect lanes_swum(Course(exit, [:mill_race], :monday), at(11, 0), 0)
    == List.filled(19, race) + [0]
  expect not lanes_swum(Course(exit, [], :monday), at(11, 0), 0).has(race)
}

test "from the north slipway in column 7, high water is quicker, but the south bank is too far" {
  slipway = at(7, 0)
  expect Course(:steps(at(24, 0)), [], :monday).ticks_from(slipway) == 676
  expect Course(:steps(at(24, 0)), [], :thursday).ticks_from(slipway) == 438

  south = Exit.steps(at(each(30, 50), 13))
  expect Course(south, [], :monday).ticks_from(slipway) is not none
  expect Course(south, [], :thursday).ticks_from(slipway) is none
}
