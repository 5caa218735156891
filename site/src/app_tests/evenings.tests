// An evening as it's watched: its clock and its speeds, its figures and its end.
import test_tabs { BrowserTab, becomes_true, css, wait }
import ../city/districts { District }
import ../rules/commuter
import ../rules/helpers as rules_helpers { after_evenings, play_to_end }
import ../rules/summer { Summer }
import ../world/world { World }
import ./helpers {
  buttons_on, clock, color_of, finish_evening, is_waiting, open_painted, open_paused,
  open_untouched, paint_slowly, purse, second_evening, standing, verdict, watch_fireworks, water_at,
}

with test_tabs

fn counts(tab: BrowserTab) -> List<Int> {
  tab.texts(css(".headcount dd")).filter_map(text => text.replace(",", "").to_int())
}

fn average_minutes(people: [commuter.Commuter]) -> Int {
  (people.sum(person => person.since - person.habits.leaves_at) / people.size + 30) / 60
}

test "the page counts everyone, and its clock can be paused and hurried" {
  set_time_limit(12m)
  (tab, same_world) = (open_painted(), World())
  census = same_world.summer.evening.census()
  [walking, swimming, home] = counts(tab) else panic("there are three counts")
  expect tab.texts(css(".headcount dt")) == ["walking or at work", "swimming", "home"]
  expect walking + swimming + home == 3000

  // The page is a tick or two ahead.
  expect (swimming - census.swimming).abs() <= 3 and (home - census.home).abs() <= 3
  expect clock(tab) == "6:50 pm"

  tab.set_frame_rate(4)
  tab.click("Pause")
  wait(3s)
  expect clock(tab) == "6:50 pm"
  tab.press("h")
  wait(5s)
  expect clock(tab) == "7:10 pm"
  expect counts(tab).sum() == 3000 and counts(tab)[2] > home + 50
}

test "the evening ends with its figures and fireworks, and the next begins with more coins" {
  set_time_limit(12m)
  var same = Summer()
  play_to_end(edit same)
  trips = District.all.map(it => same.evening.people.filter(person => person.district() == it))
  sent_on = same.evening.people.count(person => person.times_sent_on() > 0)
  score = average_minutes(same.evening.people)

  tab = open_painted()
  tab.set_frame_rate(4)
  tab.click("Hurry")
  expect becomes_true(90s, () => tab.is_visible("Everyone's home"))
  expect counts(tab) == [0, 0, 3000] and tab.is_visible("The average trip took {score} min.")
  expect verdict(tab)[1..]
    == ["That earns 0 stars.", "Tomorrow is Tuesday, and you'll have 6 more coins."]
  expect tab.texts(css(".score dd")) == ["{score} min", sent_on.with_commas()]
  expect tab.texts(css(".district b")) == trips.map(people => "{average_minutes(people)} min")

  // Only a spark is bright red over the dark, empty river.
  wait(3s)
  paint_slowly(tab)
  fast_water = List.filled_by(16 * 5, k => water_at(40 + k / 5, 4 + k % 5))
  expect fast_water.any(at => color_of(tab, at).r > 90)

  tab.set_frame_rate(4)
  wait(10s)
  expect tab.texts(css(".score p")) == second_evening[1..4]
  expect purse(tab) == "18 coins" and not tab.is_visible("Everyone's home")
}

test "Pause and Hurry each turn the other off, and play comes back from a pause at normal speed" {
  set_time_limit(12m)
  tab = open_untouched(after_evenings(1))
  tab.click("Start the evening")
  presses: List<(Text, Text, List<Text>)> = [
    ("h", "6:20 pm", ["Hurry"]),
    ("p", "6:20 pm", ["Pause"]),
    ("p", "6:25 pm", []),
    ("p", "6:25 pm", ["Pause"]),
    ("h", "6:45 pm", ["Hurry"]),
  ]

  for (key, time, buttons) in presses {
    tab.press(key)
    wait(5s)
    expect clock(tab) == time and buttons_on(tab) == buttons
  }
}

test "no frame counts for more than a quarter of a second" {
  set_time_limit(12m)
  tab = open_untouched(after_evenings(1))
  tab.set_frame_rate(1)
  wait(1s)
  tab.click("Start the evening")
  wait(20s)
  expect clock(tab) == "6:05 pm"
}

test "the fireworks last 12 seconds, apart from a pause, and evening 7 brings the last coins" {
  set_time_limit(12m)
  tab = open_paused(summer: after_evenings(6))
  expect is_waiting(tab) and standing(tab)[1] == "Tuesday · evening 7" and purse(tab) == "48 coins"
  finish_evening(tab)
  expect verdict(tab).last() == "Tomorrow is Wednesday, and you'll have 6 more coins."
  wait(1m)
  expect tab.is_visible("Everyone's home") and purse(tab) == "48 coins"

  tab.click("Pause")
  wait(11s)
  expect tab.is_visible("Everyone's home")
  wait(2s)
  expect is_waiting(tab) and standing(tab)[1] == "Wednesday · evening 8"
  expect purse(tab) == "54 coins" and not tab.is_visible("Everyone's home")

  finish_evening(tab)
  expect verdict(tab).last() == "Tomorrow is Thursday."
  watch_fireworks(tab)
  expect standing(tab)[1] == "Thursday · evening 9" and purse(tab) == "54 coins"
}
