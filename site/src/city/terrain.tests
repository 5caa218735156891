test "the map and the chart undo each other" (along: u8, across: i8) {
  chart = vec2(F32(along) * 9, F32(across) * 6)
  expect (to_chart(to_map(chart)) - chart).length() < 0.05
}

test "an island lies between its two lanes, and the others stay side by side" {
  along = along_of(25) + 15
  expect (across_of(along, 7.5) - across_of(along, 6.5) - lane_width - 160).abs() < 0.1
  expect (across_of(along, 6.5) - across_of(along, 5.5) - lane_width).abs() < 0.1
}

test "every stroke is a short way, and downstream" {
  for column in 0..river.beach_column {
    for lane in 0..river.lane_count {
      for next in 0..river.lane_count {
        spot = Spot { column, lane }
        if not spot.leads_to(next, Channel.all, :monday) { continue }
        way = place_of(spot.next(next)) - place_of(spot)
        expect way.x > 0 and way.length() < 85
      }
    }
  }
}
