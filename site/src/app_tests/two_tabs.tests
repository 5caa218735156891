// Two tabs that share one saved summer.
import test_tabs { BrowserTab, wait }
import ../city/streets { corners }
import ../rules/helpers as rules_helpers { after_evenings, almost_won, north_quay, site }
import ./helpers {
  finish_evening, first_evening, first_flights, has_steps, hint_at, mill_race, notices, open_paused,
  pause, purse, reload_and_pause, saved_text, second_evening, standing, use_steps, use_tool,
  watch_fireworks,
}

with test_tabs

const changed_elsewhere =
  "Your summer has changed in another tab, so this one isn't being saved. Reload to pick it up."

// The first tab has built steps and saved, and the second has been told that it can't.
fn open_rival_tabs() -> (BrowserTab, BrowserTab) {
  (first, second) = (open_paused(), open_paused())
  use_steps(first, [site(20, 13)])
  use_tool(second, "Channel", [mill_race])
  expect purse(first) == "10 coins" and notices(first) == 0
  expect purse(second) == "9 coins" and second.is_visible(changed_elsewhere)
  (first, second)
}

test "tabs play on undisturbed, and the whole summer of the first to build is kept" {
  set_time_limit(12m)
  (first, second) = (open_paused(), open_paused())

  // A click that builds nothing saves nothing.
  use_tool(first, "Footpath", [corners[north_quay(21)].at, corners[north_quay(8)].at])
  expect first.is_visible("That's too far for one footpath.") and first.stored_keys(:local) == []

  use_tool(second, "Channel", [mill_race])
  use_steps(first, [site(20, 13)])
  wait(1s)
  expect purse(first) == "10 coins" and purse(second) == "9 coins"
  reload_and_pause(first)
  expect purse(first) == "9 coins" and not has_steps(first, site(20, 13).waterline())
  expect hint_at(first, "Channel", mill_race) == "Shut Mill Race, and get 3 coins back."
}

test "a forgotten tab's evening runs out, and the summer that another tab has saved is untouched" {
  set_time_limit(12m)
  (forgotten, twelve_stars) = (open_paused(), almost_won())
  other = open_paused(summer: twelve_stars)
  finish_evening(forgotten)
  watch_fireworks(forgotten)
  expect saved_text(forgotten) == twelve_stars.to_text()
  expect standing(forgotten) == second_evening
  expect forgotten.is_visible(changed_elsewhere) and notices(forgotten) == 1

  for tab in [forgotten, other] {
    reload_and_pause(tab)
    expect standing(tab)[1] == "Friday · evening 10" and standing(tab)[3] == "12 of 15 stars"
    expect notices(tab) == 0
  }
}

test "a tab that's behind says so once, and saves again after a reload" {
  set_time_limit(12m)
  (first, second) = open_rival_tabs()
  second.click("Dismiss")
  wait(1s)
  use_tool(second, "Channel", [mill_race])
  use_steps(first, [site(18, 13)])
  expect purse(second) == "12 coins" and notices(second) == 0 and notices(first) == 0

  reload_and_pause(second)
  expect purse(second) == "8 coins"
  expect [18, 20].all(column => has_steps(second, site(column, 13).waterline()))
  expect hint_at(second, "Channel", mill_race) == "Open Mill Race for 3 coins."
  use_tool(second, "Channel", [mill_race])
  reload_and_pause(second)
  expect purse(second) == "5 coins" and notices(second) == 0
}

test "a tab that's behind saves again once it has started over, and then the other is behind" {
  set_time_limit(12m)
  (first, second) = open_rival_tabs()
  second.click("Start over")
  second.click("Yes, start over")
  pause(second)
  wait(500ms)
  use_tool(second, "Channel", [mill_race])
  use_steps(first, [site(18, 13)])
  expect first.is_visible(changed_elsewhere)

  for tab in [first, second] {
    reload_and_pause(tab)
    expect purse(tab) == "9 coins"
    expect hint_at(tab, "Channel", mill_race) == "Shut Mill Race, and get 3 coins back."
    expect first_flights().all(place => has_steps(tab, place))
    expect not [18, 20].any(column => has_steps(tab, site(column, 13).waterline()))
  }
}

test "a tab saves whenever nothing is saved, and is told each time that it falls behind" {
  set_time_limit(12m)
  (tab, opened) = (open_paused(summer: after_evenings(1)), after_evenings(1).to_text())
  for (column, is_dismissed) in [(18, false), (20, true), (34, false)] {
    tab.store(:local, "summer", none)
    use_steps(tab, [site(column, 13)])
    expect tab.stored_keys(:local) == ["summer"]

    // What it opened is no longer its own, once it has saved something else.
    tab.store(:local, "summer", opened, is_heard: false)
    use_steps(tab, [site(column, 13)])
    expect saved_text(tab) == opened
    expect tab.is_visible(changed_elsewhere) and notices(tab) == 1
    if is_dismissed { tab.click("Dismiss") }
    wait(1s)
  }
}

// This tab has nothing of its own to lose, and there's no room to save anything.
test "starting over replaces another tab's saved summer, even when the storage is full" {
  set_time_limit(12m)
  tab = open_paused()
  tab.store(:local, "summer", after_evenings(1).to_text())
  tab.set_storage_full(true)
  tab.click("Start over")
  tab.click("Yes, start over")
  reload_and_pause(tab)
  expect standing(tab) == first_evening(12)
}

test "a tab that's behind stays so when it says no to starting over" {
  set_time_limit(12m)
  (first, second) = open_rival_tabs()
  saved = saved_text(first)
  second.click("Start over")
  second.click("No, keep playing")
  wait(1s)
  use_steps(second, [site(34, 13)])
  expect purse(second) == "7 coins" and notices(second) == 1 and saved_text(second) == saved

  reload_and_pause(second)
  expect purse(second) == "10 coins" and has_steps(second, site(20, 13).waterline())
}
