fn lanes_after(column: Column, lane: Lane, open: [Channel]) -> List<Int> {
  List.filled_by(lane_count, k => k).filter(next => Spot { column, lane }.leads_to(next, open))
}

test "a stroke goes straight on, or one lane to either side" {
  expect lanes_after(5, 6, []) == [5, 6, 7]
  expect lanes_after(5, 0, []) == [0, 1]
  expect lanes_after(5, 13, Channel.all) == [12, 13]
  expect lanes_after(beach_column, 6, []) == []
}

test "an island parts the lanes from one of its tips to the other" {
  expect lanes_after(14, 6, []) == [5, 6, 7]
  expect lanes_after(each(15, 35), 6, []) == [5, 6]
  expect lanes_after(each(15, 35), 7, []) == [7, 8]
  expect lanes_after(36, 7, []) == [6, 7, 8]
}

test "a side channel is entered only while it's open, and can always be left" {
  race = Channel.mill_race.lane()
  expect lanes_after(11, 0, [:dyers_leat]) == [0, 1]
  expect lanes_after(11, 0, [:mill_race]) == [0, 1, race]
  expect lanes_after(12, race, []) == [race]
  expect lanes_after(30, race, []) == [0]
}

test "the water is slow by each shore and fast in midstream" {
  arm: List<Pace> = [:slow, :steady, :fast, :fast, :fast, :steady, :slow]
  expect List.filled_by(river_lanes, lane => Spot { column: 20, lane }.pace()) == arm + arm
}
