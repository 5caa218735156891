import ../rules/helpers { site }
import ./helpers as scene_helpers { is_in_water }

test "the dots for steps below Mill Race stay out of it while it's dry" {
  expect funnel(site(33, 0), Works(0)).all(dot => is_in_water(dot.outline.center, []))
}
