import ../rules/helpers { play_to_end }
import ../rules/summer { Summer }
import ./townscape

test "the offices are lit at first, and the houses in the end" {
  var summer = Summer()
  town = townscape.all()
  buildings = buildings_in(town)
  expect lit_windows(buildings, summer.evening.people).size == town.count(it => it.kind == :office)
  play_to_end(edit summer)
  expect lit_windows(buildings, summer.evening.people).size == town.count(it => it.kind == :house)
}
