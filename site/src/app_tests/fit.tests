// The panels and labels fit the window. Other subjects' tests also check the fit of what they bring
// up, with `expect_panels_fit`.
import test_tabs { css, wait }
import ../rules/helpers as rules_helpers { after_evenings, almost_won, with_scores }
import ./helpers {
  Input, expect_panels_fit, finish_evening, first_flights, is_inside, is_waiting, misfits,
  open_paused, open_untouched, use_tool, watch_fireworks, water_at, window_of,
}

with test_tabs

const phones = [
  (320, 568), (360, 640), (375, 667), (390, 844), (393, 852), (568, 320), (667, 375), (844, 390),
]

test "in windows of every shape, each panel is on the screen, whole and clear of the others" {
  set_time_limit(12m)
  (is_late, is_following) = (each(false, true), each(false, true))
  tab = open_paused(summer: if is_late { after_evenings(11) } else { none })

  // A later evening has to fill the river first.
  if is_late {
    tab.click("Start the evening")
    tab.click("Hurry")
    wait(12s)
    tab.click("Pause")
  }

  // The middle of the river, just below the offices, always has someone in it.
  if is_following { use_tool(tab, "Follow", [water_at(12, 6)]) }
  expect_panels_fit(tab, if is_following { 5 } else { 4 })
}

// With no steps, the times are at their longest. Someone's card is up beside each of the others.
test "by mouse and by touch, the fullest page fits in the rush, at the end and while it waits" {
  set_time_limit(12m)
  input = each(Input.mouse, Input.touch)
  tab = open_untouched(with_scores(List.filled(6, 9400)), input: input)
  use_tool(tab, "Steps", first_flights()[1..])
  tab.click("Start the evening")
  tab.click("Hurry")
  wait(12s)
  tab.click("Pause")
  use_tool(tab, "Follow", [water_at(30, 6)])
  expect_panels_fit(tab, 5)

  finish_evening(tab)
  expect_panels_fit(tab, 6)
  watch_fireworks(tab)
  expect_panels_fit(tab, 6)
  tab.click("Try Tuesday again")
  expect_panels_fit(tab, 6)

  // This tool has the longest hint.
  tab.click("Steps")
  expect_panels_fit(tab, 5)
}

test "on a phone's touch screen, everything fits while each day waits" {
  set_time_limit(12m)
  tab = open_untouched(after_evenings(each(5..10)), input: :touch)
  expect is_waiting(tab) and tab.bounding_boxes(css(".purse, .toolbar button")).size == 7
  expect misfits(tab, phones) == []
}

test "on a phone's touch screen, everything fits when the summer is won" {
  set_time_limit(12m)
  tab = open_untouched(almost_won(), input: :touch)
  finish_evening(tab)
  expect tab.is_visible(css(".won")) and misfits(tab, phones) == []
}

// Wednesday has the longest name.
test "on a phone, the button for another go is inside the plan, whole and clear of the rest" {
  set_time_limit(12m)
  tab = open_paused(summer: after_evenings(each(2, 3)))
  for _ in 0..2 {
    expect_panels_fit(tab, 5)
    for (across, down) in [(320, 568), (568, 320)] {
      tab.resize(across, down)
      (plan, button) = (tab.bounding_box(css(".plan")), tab.bounding_box(css(".switch")))
      expect plan.x <= button.x and button.x + button.width <= plan.x + plan.width
      expect plan.y <= button.y and button.y + button.height <= plan.y + plan.height
      expect not tab.overflows_horizontally(css(".switch"))
      expect not tab.bounding_boxes(css(".plan li, .plan .primary")).any(it => it.overlaps(button))
    }

    tab.click(css(".switch"))
  }
}

test "in a window of 1020 by 640, the toolbar is clear of Rosemarket's label" {
  set_time_limit(12m)
  tab = open_paused()
  label = tab.bounding_box(css(".district", showing: "Rosemarket"))
  expect not tab.bounding_box(css(".toolbar")).overlaps(label)
}

// Labels and panels are at their widest late in a summer, once every district has a long time.
test "with the whole city showing, every label is whole and clear, from 1020 by 640 up" {
  set_time_limit(12m)
  tab = open_untouched(with_scores(List.filled(12, 9400)), input: each(Input.mouse, Input.touch))
  use_tool(tab, "Steps", first_flights()[1..])
  finish_evening(tab)
  expect tab.count(css(".district b")) == 7
  var covered = Set<Text>(), cut_off = Set<Text>()
  for across in [1020, 1060, 1080, 1120, 1200, 1366, 1920, 2560] {
    for down in [640, 680, 768, 1080, 1640, 1920] {
      tab.resize(across, down)
      wait(300ms)
      (names, labels) = (tab.texts(css(".district")), tab.bounding_boxes(css(".district")))
      expect labels.size == 7
      for k, label in labels {
        if not is_inside(label, window_of((across, down))) { _ = cut_off.add(names[k]) }
      }

      // Each tool has its own hint. Only the verdict isn't always up.
      for key in ["1", "2", "3", "4"] {
        tab.press(key)
        panels = tab.bounding_boxes(css(".panel:not(.verdict), .zoom button"))
        for k, label in labels {
          if panels.any(panel => panel.overlaps(label)) { _ = covered.add(names[k]) }
        }
      }
    }
  }

  expect (covered, cut_off) == (Set(), Set())
}
