// Another go at the last finished evening.
import test_tabs { css, wait }
import ../rules/helpers as rules_helpers {
  almost_won, site, three_more_flights, two_star_flights, with_scores,
}
import ./helpers {
  before_days, clock, expect_panels_fit, finish_evening, first_evening, first_flights, has_steps,
  load_and_pause, open_page, open_paused, plan_buttons, purse, reload_and_pause, saved_scores,
  saved_text, second_evening, standing, use_steps, use_tool, verdict, watch_fireworks, week,
}

with test_tabs

fn tuesday_with_two_stars(coins: Int) -> List<Text> {
  ["6:00 pm", "Tuesday · evening 2", "next target 70 min", "2 of 15 stars", "{coins} coins"]
}

test "Tuesday is brought back, and going on or reloading returns to Wednesday with what was built" {
  set_time_limit(12m)
  tab = open_paused(summer: with_scores([5936, 7056]))
  expect purse(tab) == "24 coins"
  tab.click("Try Tuesday again")
  expect standing(tab)[..3]
    == ["6:00 pm", "Tuesday · evening 2", "best 118 min · next target 70 min"]
  expect tab.texts(css(".plan small")) == ["Street party"]
  expect tab.texts(css(".targets li")) == ["70 min", "55 min", "45 min"]
  expect plan_buttons(tab) == ["Start the evening", "Go on to Wednesday"]

  flight = site(34, 13).waterline()
  use_tool(tab, "Steps", [flight])
  if each(true, false) {
    tab.click("Go on to Wednesday")
  } else {
    tab.click("Start the evening")
    tab.click("Hurry")
    wait(15100ms)
    expect clock(tab) == "7:00 pm" and plan_buttons(tab) == []
    reload_and_pause(tab)
  }

  expect standing(tab)
    == ["6:00 pm", "Wednesday · evening 3", "next target 85 min", "0 of 15 stars", "22 coins"]
  expect tab.texts(css(".plan small")) == ["Low water"] and saved_scores(tab) == [5936, 7056]
  expect plan_buttons(tab) == ["Start the evening", "Try Tuesday again"]
  expect (first_flights() + [flight]).all(place => has_steps(tab, place))
}

test "a new player tries Monday three times, for one score and one evening's coins" {
  set_time_limit(12m)
  tab = open_paused()
  finish_evening(tab)
  watch_fireworks(tab)
  expect standing(tab) == second_evening and saved_scores(tab) == [5936]
  tab.click("Try Monday again")
  wait(2s)
  expect standing(tab) == [
    "6:00 pm",
    "Monday · evening 1",
    "best 99 min · next target 80 min",
    "0 of 15 stars",
    "18 coins",
  ]

  use_steps(tab, two_star_flights())
  finish_evening(tab)
  expect verdict(tab) == [
    "The average trip took 62 min, 37 min less than Monday's earlier best.",
    "That earns 2 stars.",
    "Tomorrow is Tuesday.",
  ]

  if each(true, false) { watch_fireworks(tab) } else { reload_and_pause(tab) }
  expect standing(tab) == tuesday_with_two_stars(6) and saved_scores(tab) == [3725]

  tab.click("Try Monday again")
  use_steps(tab, three_more_flights())
  finish_evening(tab)
  expect verdict(tab)[0] == "The average trip took 59 min, 3 min less than Monday's earlier best."
  watch_fireworks(tab)
  expect standing(tab) == tuesday_with_two_stars(0) and saved_scores(tab) == [3564]
}

test "a worse go at a later Monday takes that evening's place, and is compared with the best" {
  set_time_limit(12m)
  tab = open_paused(summer: with_scores([3725, 5324, 7049, 5509, 7187, 5936]))
  tab.click("Try Monday again")
  use_tool(tab, "Steps", first_flights())
  finish_evening(tab)
  expect verdict(tab) == [
    "The average trip took 133 min, 71 min more than Monday's best.",
    "That earns 0 stars.",
    "Tomorrow is Tuesday.",
  ]
  expect saved_scores(tab) == [3725, 5324, 7049, 5509, 7187, 8004]
}

test "a go that would cost a star gives its own time and stars, and says that the earlier stands" {
  set_time_limit(12m)
  tab = open_paused(summer: with_scores([5936, 7056, 4000]))
  tab.click("Try Wednesday again")
  finish_evening(tab)
  expect tab.count(css(".verdict .earned")) == 0
  expect verdict(tab) == [
    "The average trip took 117 min, 50 min more than Wednesday's best.",
    "That earns 0 stars.",
    "Your earlier 67 min stands, so no star is lost.",
    "Tomorrow is Thursday.",
  ]
  expect standing(tab)[2..4] == ["best 67 min · next target 50 min", "2 of 15 stars"]
  expect_panels_fit(tab, 5)

  if each(true, false) { watch_fireworks(tab) } else { reload_and_pause(tab) }
  expect week(tab) == [0, 0, 2, 0, 0] and saved_scores(tab) == [5936, 7056, 4000]
}

test "another go can bring the fifteenth star, and a go after that doesn't win again" {
  set_time_limit(12m)
  var kept = almost_won()
  kept.add_evening(3330)
  tab = open_paused(summer: kept)
  tab.click("Try Friday again")
  expect standing(tab)[1..4]
    == ["Friday · evening 10", "best 56 min · next target 55 min", "14 of 15 stars"]
  finish_evening(tab)
  expect verdict(tab) == [
    "The average trip took 55 min, 1 min less than Friday's earlier best.",
    "That earns 3 stars.",
    "You have all 15 stars. The summer is won!",
    "Tomorrow is Monday.",
  ]

  watch_fireworks(tab)
  expect standing(tab)[1..4] == ["Monday · evening 11", "best 45 min", "15 of 15 stars"]
  tab.click("Try Friday again")
  finish_evening(tab)
  expect verdict(tab) == [
    "The average trip took 55 min, the same as Friday's best.",
    "That earns 3 stars.",
    "Tomorrow is Monday.",
  ]
}

test "an older summer's last Monday can be tried again, and starting over leaves that go behind" {
  set_time_limit(12m)
  tab = open_page()
  load_and_pause(tab, before_days)
  tab.click("Try Monday again")
  expect standing(tab) == [
    "6:00 pm",
    "Monday · evening 2",
    "best 57 min · next target 50 min",
    "2 of 15 stars",
    "32 coins",
  ]
  expect saved_text(tab) == before_days

  tab.click("Start over")
  tab.click("Yes, start over")
  expect standing(tab) == first_evening(12) and plan_buttons(tab) == []
  finish_evening(tab)
  expect verdict(tab).last() == "Tomorrow is Tuesday, and you'll have 6 more coins."
  reload_and_pause(tab)
  expect standing(tab) == second_evening
}
