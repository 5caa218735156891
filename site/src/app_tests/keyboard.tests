// Playing by keyboard, and keys that are held down.
import shading { Vec2 }
import test_tabs { BrowserTab, css, wait }
import ../city/streets { corners }
import ../rules/helpers as rules_helpers { after_evenings, site, street_corner }
import ../rules/progress { Progress }
import ../rules/river { Channel }
import ./helpers {
  Input, buttons_on, clock, first_evening, height, is_waiting, open_page, open_paused,
  open_untouched, pixel_of, purse, second_evening, settings, standing, water_at, width,
}

with test_tabs

// The arrow keys aim ten pixels at a time, starting from the middle of the window.
fn aim_by_keys(tab: BrowserTab, edit aimed: (Int, Int), place: Vec2) {
  (x, y) = pixel_of(place)
  goal = (
    ((x - F64(width / 2)) / 10.0).round().to_int_clamped(),
    ((y - F64(height / 2)) / 10.0).round().to_int_clamped(),
  )

  for _ in 0..(goal.0 - aimed.0).abs() {
    tab.press(if goal.0 > aimed.0 { "right" } else { "left" })
  }

  for _ in 0..(goal.1 - aimed.1).abs() {
    tab.press(if goal.1 > aimed.1 { "down" } else { "up" })
  }

  aimed = goal
}

// All that the page says before and after each tool is used, at places that build, take away, are
// refused and follow someone.
fn use_each_tool(is_by_keys: Bool) -> List<Text> {
  tab = open_page()
  wait(40ms)
  for key in ["p", "tab"] { tab.press(key) }
  var aimed = (0, 0), said = List<Text>()
  for (key, place) in [
    ("1", site(34, 13).waterline()),
    ("1", site(30, 13).waterline()),
    ("2", water_at(28, Channel.dyers_leat.lane())),
    ("3", corners[street_corner(:south, 2, 33)].at),
    ("", corners[street_corner(:south, 2, 37)].at),
    ("", corners[street_corner(:south, 2, 35)].at),
    ("", corners[street_corner(:south, 2, 33)].at),
    ("", corners[street_corner(:south, 3, 33)].at),
    ("4", water_at(30, 11)),
  ] {
    if key != "" { tab.press(key) }
    (x, y) = pixel_of(place)
    if is_by_keys {
      aim_by_keys(tab, edit aimed, place)
    } else {
      tab.point_at(css("canvas"), (x / 10.0).round() * 10.0, (y / 10.0).round() * 10.0)
    }

    said.append(tab.texts(css(".hint, .purse")))
    if is_by_keys {
      tab.press("enter")
    } else {
      tab.pointer_down()
      tab.pointer_up()
    }

    said.append(tab.texts(css(".hint, .purse, .biography, .toasts")))
  }

  // The next tab is to be a new player's too.
  tab.store(:local, "summer", none)
  tab.close()
  said
}

fn crosshair_x(tab: BrowserTab) -> F64 {
  ring = tab.bounding_box(css(".crosshair"))
  ring.x + ring.width / 2.0
}

test "steps can be built with the keyboard alone" {
  set_time_limit(12m)
  tab = open_page()
  wait(40ms)
  var aimed = (0, 0)
  tab.press("tab")
  aim_by_keys(tab, edit aimed, site(34, 13).waterline())
  tab.press("enter")
  expect purse(tab) == "10 coins"
}

test "the keyboard does and finds out all that the pointer does, with every tool" {
  set_time_limit(12m)
  by_pointer = use_each_tool(false)
  for words in ["Take these", "Open Dyers'", "Take this footpath", "further upstream", "hoping"] {
    expect by_pointer.any(text => text.contains(words))
  }

  expect use_each_tool(true) == by_pointer
}

test "the crosshair comes with Tab, stays in the window, and gives way to the pointer" {
  set_time_limit(12m)
  tab = open_page()
  wait(40ms)
  expect not tab.is_visible(css(".crosshair"))
  tab.press("tab")
  expect tab.is_visible("Arrow keys aim, and Enter clicks.") and crosshair_x(tab) == 510.0
  for _ in 0..55 { tab.press("left") }
  tab.press("right")
  expect crosshair_x(tab) == 10.0

  // With Shift, the arrows move the map instead.
  tab.press("+")
  before = tab.bounding_boxes(css(".district"))[0].x
  tab.press("shift+left")
  expect tab.bounding_boxes(css(".district"))[0].x > before + 50.0 and crosshair_x(tab) == 10.0

  tab.point_at(css("canvas"), 500.0, 300.0)
  expect not tab.is_visible(css(".crosshair"))
}

test "by keyboard, the plan is folded, steps are built and the evening is started" {
  set_time_limit(12m)
  tab = open_paused(summer: after_evenings(1))
  var aimed = (0, 0)
  tab.focus(css("canvas"))
  aim_by_keys(tab, edit aimed, site(34, 13).waterline())
  tab.press("enter")
  expect purse(tab) == "16 coins" and is_waiting(tab)

  // Tab passes "Start over" and the zoom buttons.
  for _ in 0..6 {
    if not tab.is_focused(css(".plan summary")) { tab.press("tab") }
  }

  expect tab.is_visible(css(".week"))
  tab.press("enter")
  expect not tab.is_visible(css(".week"))
  for key in ["tab", "enter"] { tab.press(key) }
  wait(2100ms)
  expect clock(tab) == "6:02 pm"

  // The button has gone, and the keys still work.
  tab.press("p")
  wait(2s)
  expect clock(tab) == "6:02 pm"
}

test "the button for another go works by keyboard, keeps the focus, and folds away with the plan" {
  set_time_limit(12m)
  tab = open_paused(summer: after_evenings(1))
  tab.focus("Start the evening")
  for key in ["tab", "enter"] { tab.press(key) }
  expect standing(tab)[1] == "Monday · evening 1" and tab.is_focused("Go on to Tuesday")
  tab.press("space")
  expect standing(tab) == second_evening and tab.is_focused("Try Monday again")

  tab.click(css(".plan summary"))
  expect not tab.is_visible("Try Monday again") and is_waiting(tab)
}

test "starting over works by keyboard, and fits on the smallest phones" {
  set_time_limit(12m)
  tab = open_untouched(after_evenings(1), input: each(Input.mouse, Input.touch))
  tab.focus(css("canvas"))
  for key in ["tab", "enter"] { tab.press(key) }
  for (across, down) in [(320, 568), (568, 320)] {
    tab.resize(across, down)
    for box in tab.bounding_boxes(css(".score button, dialog, dialog button")) {
      expect 0.0 <= box.x and box.x + box.width <= F64(across)
      expect 0.0 <= box.y and box.y + box.height <= F64(down)
    }
  }

  // Escape says no, and so does a second Enter.
  for key in ["escape", "enter", "enter"] { tab.press(key) }
  expect standing(tab) == second_evening and tab.is_focused("Start over")
  for key in ["enter", "tab", "enter"] { tab.press(key) }
  expect standing(tab) == first_evening(12)
}

test "Enter clicks once however long it's held, and not at all while the GPU is lost" {
  set_time_limit(12m)
  tab = open_page()
  wait(40ms)
  var aimed = (0, 0)
  tab.press("tab")
  aim_by_keys(tab, edit aimed, site(34, 13).waterline())
  tab.key_down("enter")
  tab.key_repeat("enter")
  tab.key_up("enter")
  expect purse(tab) == "10 coins"

  tab.lose_gpu(missing_for: 1s)
  wait(500ms)
  tab.press("enter")
  wait(3s)
  expect purse(tab) == "10 coins"
}

test "P and H act once, however long they're held" {
  set_time_limit(12m)
  tab = open_untouched(Progress())
  for (key, button) in [("p", "Pause"), ("h", "Hurry")] {
    for repeats in [1, 2, 5] {
      tab.key_down(key)
      for _ in 0..repeats {
        expect buttons_on(tab) == [button]
        tab.key_repeat(key)
      }

      tab.key_up(key)
      expect buttons_on(tab) == [button]
      tab.press(key)
      expect buttons_on(tab) == []
    }
  }
}

test "a held key does no more than its first press did, unless it moves something" {
  set_time_limit(12m)
  tab = open_untouched(after_evenings(1))
  map = css("canvas")
  var keys = ["2", "3", "4", "1", "escape", "p", "h", "enter", "space"].map(key => (copy map, key))
  for target in ["Pause", "Hurry", css(".switch"), css(".plan summary"), "Start over"] {
    keys.push((copy target, "enter"))
  }

  var repeated = List<Text>()
  for (target, key) in keys {
    tab.focus(target)
    tab.key_down(key)
    first = (settings(tab), buttons_on(tab), purse(tab))
    tab.key_repeat(key)
    if (settings(tab), buttons_on(tab), purse(tab)) != first { repeated.push("{key} on {target}") }
    tab.key_up(key)
  }

  expect repeated == []

  tab.press("escape")
  tab.press_in(map, "left")
  before = crosshair_x(tab)
  tab.key_down("left")
  for _ in 0..4 { tab.key_repeat("left") }
  expect crosshair_x(tab) == before - 50.0
}
