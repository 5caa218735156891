// Which presses reach the map: none through a panel, and none where one has just been.
import test_tabs { BrowserTab, becomes_true, css, wait }
import ../city/streets { corners }
import ../rules/helpers as rules_helpers { after_evenings, site, street_corner }
import ./helpers {
  Input, click_on, clock, hint, is_waiting, load_and_pause, open_page, open_paused, open_untouched,
  pixel_in, pixel_of, plan_buttons, purse, reload_and_pause, saved_text, settings, standing,
  water_at,
}

with test_tabs

// A click at a place in the window, which goes to whatever is on top there.
fn click_at(tab: BrowserTab, x: F64, y: F64) {
  tab.point_at(css("html"), x, y)
  tab.pointer_down()
  tab.pointer_up()
}

fn press_at(tab: BrowserTab, input: Input, at: (F64, F64)) {
  if input == :mouse { return click_at(tab, at.0, at.1) }
  tab.finger_down(css("html"), at.0, at.1)
  tab.finger_up()
}

fn middle_of(tab: BrowserTab, target: Str) -> (F64, F64) {
  box = tab.bounding_box(target)
  (box.x + box.width / 2.0, box.y + box.height / 2.0)
}

fn press_on(tab: BrowserTab, input: Input, target: Str) {
  if input == :mouse { tab.click(target) } else { tab.tap(target) }
}

// The second press goes to whatever is there by then.
fn press_twice(tab: BrowserTab, input: Input, target: Str, gap: Duration) {
  at = middle_of(tab, target)
  press_on(tab, input, target)
  wait(gap)
  press_at(tab, input, at)
}

// A press is held at `at` while the window changes its size, and so what's under it.
fn press_through_resize(tab: BrowserTab, input: Input, at: (F64, F64), size: (Int, Int)) {
  if input == :touch {
    tab.finger_down(css("html"), at.0, at.1)
  } else {
    tab.point_at(css("html"), at.0, at.1)
    tab.pointer_down()
  }

  tab.resize(size.0, size.1)
  if input == :touch { tab.finger_up() } else { tab.pointer_up() }
}

fn is_anchored(tab: BrowserTab) -> Bool { hint(tab) == "Now click its other end." }

fn zoom_in(tab: BrowserTab) {
  for _ in 0..4 { tab.press_in(css("canvas"), "+") }
}

// Zoomed in with Footpath in hand, every press that reaches the map picks a first end.
fn reaches_map(tab: BrowserTab, input: Input, at: (F64, F64)) -> Bool {
  tab.press("3")
  press_at(tab, input, at)
  is_anchored(tab)
}

// `close` closes or folds `cover`, whose top is then bare map.
fn expect_half_a_second(tab: BrowserTab, input: Input, cover: Str, close: fn()) {
  wait(1s)
  box = tab.bounding_box(cover)
  close()
  zoom_in(tab)
  inside = [(box.x + 8.0, box.y + 8.0), (box.x + box.width - 8.0, box.y + 8.0)]
  for gap in [0ms, 480ms] {
    wait(gap)
    expect not inside.any(at => reaches_map(tab, input, at))
    expect reaches_map(tab, input, (box.x + box.width / 2.0, box.y - 3.0))
  }

  wait(40ms)
  expect inside.all(at => reaches_map(tab, input, at))
}

test "a click on the blank screen that a lost GPU leaves takes nothing away" {
  set_time_limit(12m)
  tab = open_page()
  wait(40ms)
  tab.lose_gpu(missing_for: 1s)
  wait(500ms)
  click_on(tab, site(24, 0).waterline())
  wait(3s)
  expect purse(tab) == "12 coins"
}

test "a click on the headcount doesn't buy a footpath to a corner that's hidden under it" {
  set_time_limit(12m)
  tab = open_page()
  wait(40ms)
  tab.click("Footpath")
  click_on(tab, corners[street_corner(:north, 3, 18)].at)
  click_at(tab, 200.0, 100.0)
  expect tab.bounding_box(css(".headcount")).height > 95.0
  expect purse(tab) == "12 coins"
}

// Zoomed in, there's a corner for a footpath to start from under every part of the window.
test "a click reaches the map only where the map can be seen" {
  set_time_limit(12m)
  tab = open_page()
  tab.set_frame_rate(4)
  wait(500ms)
  tab.click("Hurry")
  expect becomes_true(90s, () => tab.is_visible("Everyone's home"))
  tab.click("Pause")
  for key in ["+", "+", "+", "3"] { tab.press_in(css("canvas"), key) }

  panels = tab.bounding_boxes(css(".panel"))
  expect panels.size == 5
  for panel in panels {
    click_at(tab, panel.x + 20.0, panel.y + 3.0)
    expect not is_anchored(tab)
  }

  tab.lose_gpu(missing_for: 1s)
  wait(500ms)
  click_at(tab, 500.0, 300.0)
  wait(3s)
  expect not is_anchored(tab)
  click_at(tab, 500.0, 300.0)
  expect is_anchored(tab)
}

test "on a phone, folding the plan uncovers the water beneath it, and steps can be built there" {
  set_time_limit(12m)
  tab = open_paused(summer: after_evenings(1))
  tab.resize(390, 800)
  wait(300ms)
  (x, y) = pixel_in((390, 800), site(52, 0).waterline())
  click_at(tab, x, y)
  expect purse(tab) == "18 coins"

  tab.click(css(".plan summary"))
  wait(500ms)
  click_at(tab, x, y)
  expect purse(tab) == "16 coins" and is_waiting(tab)
}

test "a double tap that starts the evening or folds the plan builds nothing, and a later tap does" {
  set_time_limit(12m)
  size = (390, 844)
  tuesday = after_evenings(1)
  tab = open_untouched(tuesday, input: :touch, size: size)
  for target in ["Start the evening", css(".plan summary")] {
    for gap in [100ms, 250ms] {
      press_twice(tab, :touch, target, gap)
      expect purse(tab) == "18 coins" and saved_text(tab) == tuesday.to_text()
      expect is_waiting(tab) == (target != "Start the evening") and not tab.is_visible(css(".week"))

      wait(1s)
      press_at(tab, :touch, pixel_in(size, site(52, 0).waterline()))
      expect purse(tab) == "16 coins"
      tab.store(:local, "summer", tuesday.to_text())
      tab.reload()
      wait(600ms)
    }
  }
}

test "a double click on either answer to starting over builds nothing" {
  set_time_limit(12m)
  (size, answer, coins, saved) = each(
    ((390, 800), "No, keep playing", "18 coins", some(after_evenings(1).to_text())),
    ((1366, 768), "Yes, start over", "12 coins", none),
  )

  tab = open_untouched(after_evenings(1), size: size)
  tab.click("Start over")
  press_twice(tab, :mouse, answer, 100ms)
  expect purse(tab) == coins and saved_text(tab) == saved
  expect standing(tab)[1]
    == if saved is none { "Monday · evening 1" } else { "Tuesday · evening 2" }
}

test "whatever a press closes or folds, the map ignores just that place, for just half a second" {
  set_time_limit(12m)
  input = each(Input.mouse, Input.touch)
  tab = open_untouched(after_evenings(1), input: input)
  (plan, heading, question) = (css(".plan"), css(".plan summary"), css("dialog"))
  expect_half_a_second(tab, input, plan, () => press_on(tab, input, heading))
  expect_half_a_second(tab, input, plan, () => press_on(tab, input, "Start the evening"))

  press_on(tab, input, "Start over")
  expect_half_a_second(tab, input, question, () => press_on(tab, input, "No, keep playing"))
  press_on(tab, input, "Start over")
  expect_half_a_second(tab, input, question, () => tab.press("escape"))
  press_on(tab, input, "Start over")
  expect_half_a_second(tab, input, question, () => press_on(tab, input, "Yes, start over"))

  load_and_pause(tab, "damaged")
  expect_half_a_second(tab, input, css(".toast"), () => press_on(tab, input, "Dismiss"))

  reload_and_pause(tab)
  press_on(tab, input, "Follow")
  press_at(tab, input, pixel_of(water_at(12, 6)))
  expect_half_a_second(tab, input, css(".biography"), () => press_on(tab, input, "Steps"))
}

// The hint grows when the second end is tapped, which can push the plan up under the finger.
test "a tap just above the plan leaves the evening waiting, and the plan unfolded" {
  set_time_limit(12m)
  tab = open_untouched(after_evenings(1), input: :touch)
  tab.tap("Footpath")
  for size in [(844, 390), (360, 640), (667, 375), (852, 393), (768, 1024), (820, 1180)] {
    tab.resize(size.0, size.1)
    wait(300ms)
    before = settings(tab)
    for target in ["Start the evening", css(".plan summary")] {
      expect reaches_map(tab, :touch, pixel_in(size, water_at(26, 0)))
      wait(1s)
      press_at(tab, :touch, (middle_of(tab, target).0, tab.bounding_box(css(".plan")).y - 15.0))
      wait(6s)
      expect not is_anchored(tab) and settings(tab) == before and clock(tab) == "6:00 pm"
      expect plan_buttons(tab) == ["Start the evening", "Try Monday again"]
    }
  }
}

test "a press acts on the map or on a panel, whichever it began on, and never on both" {
  set_time_limit(12m)
  input = each(Input.mouse, Input.touch)
  small = (800, 500)
  large = (1400, 1000)
  tab = open_untouched(after_evenings(1), input: input, size: small)
  zoom_in(tab)
  tab.press("3")
  before = settings(tab)

  // In the large window, there's bare map where each of these is in the small one.
  for box in tab.bounding_boxes(css("button, summary")) {
    tab.resize(large.0, large.1)
    wait(600ms)
    press_through_resize(tab, input, (box.x + box.width / 2.0, box.y + box.height / 2.0), small)
    expect is_anchored(tab) and settings(tab) == before
    tab.press("3")
  }

  for panel in [".plan .week", ".purse", ".hint", ".score dl"] {
    tab.resize(small.0, small.1)
    press_through_resize(tab, input, middle_of(tab, css(panel)), large)
    expect not is_anchored(tab)
  }
}
