import ../rules/helpers { site }
import ../rules/river { Channel }

fn has_square_sign(steps: Site, wait: Int, day: Day) -> Bool {
  signal(steps, wait, day, Light(0, 0, 2, 1)).any(shape => shape.outline.rounding == 0)
}

test "steps change their lamp's shape when the day's queue has one place left, or none" {
  (bank, towpath) = (site(24, 0), site(22, Channel.mill_race.lane()))
  (steps, day, roomy) =
    each((bank, Day.monday, 210), (bank, Day.wednesday, 180), (towpath, Day.wednesday, 210))
  expect not has_square_sign(steps, 0, day) and not has_square_sign(steps, roomy, day)
  expect has_square_sign(steps, roomy + 1, day) and has_square_sign(steps, 270, day)
}
