fn lanes_after(column: Column, lane: Lane, open: [Channel], day: Day = :monday) -> List<Int> {
  List.filled_by(lane_count, k => k).filter(next => Spot { column, lane }.leads_to(next, open, day))
}

test "a stroke goes straight on, or one lane to either side" {
  expect lanes_after(5, 6, []) == [5, 6, 7]
  expect lanes_after(5, 0, []) == [0, 1]
  expect lanes_after(5, 13, Channel.all) == [12, 13]
  expect lanes_after(beach_column, 6, []) == []
}

test "an island parts the lanes from one of its tips to the other" {
  expect lanes_after(14, 6, []) == [5, 6, 7]
  expect lanes_after(each(15, 35), 6, []) == [5, 6]
  expect lanes_after(each(15, 35), 7, []) == [7, 8]
  expect lanes_after(36, 7, []) == [6, 7, 8]
}

test "a side channel is entered only while it's open, and can always be left" {
  race = Channel.mill_race.lane()
  expect lanes_after(11, 0, [:dyers_leat]) == [0, 1]
  expect lanes_after(11, 0, [:mill_race]) == [0, 1, race]
  expect lanes_after(12, race, []) == [race]
  expect lanes_after(30, race, []) == [0]
}

test "the water is slow by each shore and fast in midstream" {
  arm: List<Pace> = [:slow, :steady, :fast, :fast, :fast, :steady, :slow]
  expect List.filled_by(river_lanes, lane => Spot { column: 20, lane }.pace()) == arm + arm
}

test "at high water a lane is crossed only on the first stroke of a block" {
  expect lanes_after(each(0, 3, 6, 57), 6, [], day: :thursday) == [5, 6, 7]
  expect lanes_after(each(1, 2, 4, 59), 6, [], day: :thursday) == [6]
  expect lanes_after(15, 6, [], day: :thursday) == [5, 6]
}

test "at high water a channel is entered and left as ever" {
  race = Channel.mill_race.lane()
  expect lanes_after(11, 0, [:mill_race], day: :thursday) == [0, race]
  expect lanes_after(55, Channel.orchard_brook.lane(), [], day: :thursday) == [0]
}

test "a stroke takes half as long on Thursday, in a channel too" {
  day = each(Day.monday, Day.tuesday, Day.wednesday, Day.thursday, Day.friday)
  ticks =
    [0, 1, 2, Channel.mill_race.lane()].map(lane => Spot { column: 20, lane }.stroke_ticks(day))
  expect ticks == (if day == :thursday { [36, 25, 18, 18] } else { [72, 50, 36, 36] })
}
