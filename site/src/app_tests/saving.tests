// What one tab saves and opens again, and starting over.
import test_tabs { css, wait }
import ../city/streets { corners }
import ../city/walking
import ../rules/helpers as rules_helpers { after_evenings, office_footpath, site }
import ../rules/progress { Progress }
import ../rules/river { Channel }
import ../rules/summer { Summer }
import ./helpers {
  before_days, clock, color_of, finish_evening, first_evening, first_flights, has_steps, hint_at,
  is_waiting, is_water, load_and_pause, mill_race, notices, open_page, open_paused, paint_slowly,
  pause, purse, reload_and_pause, saved_scores, saved_text, second_evening, standing, use_steps,
  use_tool, watch_fireworks, week,
}

with test_tabs

test "what's built outlasts a reload, even steps on a channel that's been shut" {
  set_time_limit(12m)
  tab = open_paused()
  (bank, towpath) = (site(20, 13).waterline(), site(22, Channel.mill_race.lane()).waterline())
  (from, to) = (corners[office_footpath().from].at, corners[office_footpath().to].at)
  use_tool(tab, "Steps", [bank])
  use_tool(tab, "Channel", [mill_race])
  use_tool(tab, "Steps", [towpath])
  use_tool(tab, "Channel", [mill_race])
  use_tool(tab, "Footpath", [from, to])
  expect purse(tab) == "6 coins"

  reload_and_pause(tab)
  expect standing(tab) == first_evening(6) and notices(tab) == 0
  expect (first_flights() + [bank, towpath]).all(place => has_steps(tab, place))
  expect hint_at(tab, "Footpath", from.mix(to, 0.5))
    == "Take this footpath away, and get 2 coins back."
  expect hint_at(tab, "Channel", mill_race) == "Open Mill Race for 3 coins."
  tab.click("Steps")
  paint_slowly(tab)
  expect not is_water(color_of(tab, mill_race))
  use_tool(tab, "Steps", [towpath])
  expect purse(tab) == "8 coins"
}

test "a city with no steps left still has none after a reload" {
  set_time_limit(12m)
  tab = open_paused()
  use_tool(tab, "Steps", first_flights())
  reload_and_pause(tab)
  expect purse(tab) == "22 coins"
  expect not first_flights().any(place => has_steps(tab, place))
}

test "a reload during the fireworks opens the next evening, with its score and coins once" {
  set_time_limit(12m)
  tab = open_paused()
  finish_evening(tab)
  for _ in 0..3 {
    reload_and_pause(tab)
    expect standing(tab) == second_evening
  }
}

test "finishing an evening saves that tab's summer, and the end of its fireworks doesn't" {
  set_time_limit(12m)
  tab = open_paused()
  finish_evening(tab)
  expect Progress.from_text(saved_text(tab) else "") == after_evenings(1)

  // With nothing saved, any save would show.
  tab.store(:local, "summer", none)
  tab.click("Pause")
  wait(14s)
  expect tab.texts(css(".score p, .purse")) == second_evening[1..]
  expect tab.stored_keys(:local) == []
}

test "finishing a go saves that tab's summer, even with the same score, and the buttons don't" {
  set_time_limit(12m)
  tab = open_paused(summer: after_evenings(1))

  // With nothing saved, any save would show.
  tab.store(:local, "summer", none)
  for button in ["Try Monday again", "Go on to Tuesday", "Try Monday again"] { tab.click(button) }
  wait(1s)
  expect tab.stored_keys(:local) == []

  finish_evening(tab)
  expect saved_text(tab) == after_evenings(1).to_text()

  // It's saved once, and not all through the fireworks.
  tab.store(:local, "summer", none)
  watch_fireworks(tab)
  expect tab.stored_keys(:local) == []
}

test "the fullest summer, of 64 footpaths and a thousand evenings, opens and has another go" {
  set_time_limit(12m)
  var summer = Summer.resume(after_evenings(1000))
  for work in copy summer.works.built { summer.toggle(work) }
  for corner in 0..67 {
    if corners[corner].column % 60 != 0 and summer.works.coins > 0 {
      summer.toggle(:footpath(walking.Footpath.between(corner, corner - 1)))
    }
  }

  expect summer.works.built.size == 64
  tab = open_paused(summer: summer.progress())
  expect standing(tab) == [
    "6:00 pm",
    "Monday · evening 1001",
    "best 99 min · next target 80 min",
    "0 of 15 stars",
    "0 coins",
  ]

  tab.click("Try Friday again")
  expect standing(tab)[1] == "Friday · evening 1000"
  finish_evening(tab)
  saved = saved_scores(tab)
  expect saved.size == 1000 and saved[..999].all(ticks => ticks == 5936) and saved[999] != 5936
}

test "a summer from before there were days opens on a Tuesday, and starting over clears its stars" {
  set_time_limit(12m)
  tab = open_page()
  load_and_pause(tab, before_days)
  expect standing(tab)
    == ["6:00 pm", "Tuesday · evening 3", "next target 70 min", "2 of 15 stars", "32 coins"]
  expect notices(tab) == 0 and is_waiting(tab) and week(tab) == [2, 0, 0, 0, 0]
  expect first_flights().filter(it => has_steps(tab, it)) == [site(24, 0).waterline()]

  finish_evening(tab)
  reload_and_pause(tab)
  expect standing(tab)
    == ["6:00 pm", "Wednesday · evening 4", "next target 85 min", "2 of 15 stars", "38 coins"]

  tab.click("Start over")
  tab.click("Yes, start over")
  expect standing(tab) == first_evening(12) and not is_waiting(tab)
  wait(2100ms)
  expect clock(tab) == "6:52 pm"
}

test "a saved summer that's damaged or impossible is reported, and a new one starts" {
  set_time_limit(12m)
  tab = open_paused()
  too_rich = after_evenings(1).to_text().replace(`"coins":18`, `"coins":19`)
  for text in [`{"oops`, too_rich] {
    load_and_pause(tab, text)
    expect tab.is_visible("The saved summer couldn't be read, so this is a new one.")
    expect standing(tab) == first_evening(12)
    expect saved_text(tab) == text
  }

  use_steps(tab, [site(20, 13)])
  reload_and_pause(tab)
  expect purse(tab) == "10 coins" and notices(tab) == 0
}

test "with the browser's storage full, the game goes on, and says once that it isn't saved" {
  set_time_limit(12m)
  tab = open_paused()
  tab.set_storage_full(true)
  use_steps(tab, [site(20, 13)])
  expect purse(tab) == "10 coins" and notices(tab) == 1
  expect tab.is_visible("This browser won't save, so your summer isn't being saved.")
  tab.click("Dismiss")
  wait(1s)
  use_steps(tab, [site(18, 13)])
  expect purse(tab) == "8 coins" and notices(tab) == 0

  // Once there's room, the next change saves it all.
  tab.set_storage_full(false)
  use_tool(tab, "Channel", [mill_race])
  reload_and_pause(tab)
  expect purse(tab) == "5 coins"
}

test "starting over asks first, and only a yes gives a new player's summer, which lasts" {
  set_time_limit(12m)
  tab = open_paused(summer: after_evenings(1))
  saved = saved_text(tab)
  tab.click("Start over")
  tab.click("No, keep playing")
  wait(1s)
  expect standing(tab) == second_evening and saved_text(tab) == saved

  use_steps(tab, [site(24, 0), site(20, 13)])
  tab.click("Start over")
  tab.click("Yes, start over")
  pause(tab)
  for _ in 0..2 {
    expect standing(tab) == first_evening(12) and notices(tab) == 0
    expect first_flights().all(place => has_steps(tab, place))
    reload_and_pause(tab)
  }
}
