// The days of the week, their targets and their stars.
import test_tabs { becomes_true, css, wait }
import ../rules/helpers as rules_helpers { almost_won, site, two_star_flights, with_scores }
import ../rules/progress { Progress }
import ./helpers {
  click_on, clock, expect_panels_fit, finish_evening, first_evening, hint, is_waiting,
  load_and_pause, open_paused, open_untouched, point_to, purse, reload_and_pause, standing,
  use_steps, verdict, watch_fireworks, week,
}

with test_tabs

test "each day's plan says what's different, gives its targets and every day's stars, and fits" {
  set_time_limit(12m)
  var kept = with_scores([3725, 7056, 2900, 3400, 3800])
  tab = open_paused()
  for (title, words, targets) in [
    ("Monday", "Nothing is different", [80, 65, 50]),
    ("Tuesday", "friends in Dyers' Quarter", [70, 55, 45]),
    ("Wednesday", "one climber a minute", [85, 70, 50]),
    ("Thursday", "one lane to a block", [65, 55, 45]),
    ("Friday", "offices empty three times as fast", [75, 65, 55]),
  ] {
    load_and_pause(tab, kept.to_text())
    expect tab.texts(css(".plan b")) == [title] and tab.has_text(css(".plan p"), words)
    expect tab.texts(css(".targets li")) == targets.map(minutes => "{minutes} min")
    expect week(tab) == [2, 0, 3, 1, 2]
    expect_panels_fit(tab, 5)
    kept.add_evening(9000)
  }
}

test "after a week of building nothing, evening 6 is a Monday with a best, a target and no stars" {
  set_time_limit(12m)
  tab = open_paused(summer: with_scores([5936, 7056, 7049, 5509, 7187]))
  expect standing(tab) == [
    "6:00 pm",
    "Monday · evening 6",
    "best 99 min · next target 80 min",
    "0 of 15 stars",
    "42 coins",
  ]
}

test "six more flights earn Monday two stars, and Tuesday then waits, even with Hurry on" {
  set_time_limit(12m)
  tab = open_paused()
  use_steps(tab, two_star_flights())
  reload_and_pause(tab)
  expect not is_waiting(tab)
  finish_evening(tab)
  expect verdict(tab)[..2] == ["The average trip took 62 min.", "That earns 2 stars."]

  reload_and_pause(tab)
  tuesday: List<Text> = [
    "6:00 pm",
    "Tuesday · evening 2",
    "next target 70 min",
    "2 of 15 stars",
    "6 coins",
  ]
  expect standing(tab) == tuesday and week(tab) == [2, 0, 0, 0, 0]
  tab.click("Hurry")
  wait(1m)
  expect standing(tab) == tuesday and is_waiting(tab)

  tab.click("Start the evening")
  wait(5100ms)
  expect clock(tab) == "6:05 pm" and not is_waiting(tab)
  reload_and_pause(tab)
  expect standing(tab) == tuesday and is_waiting(tab)
}

test "a worse Monday is compared with Monday's best, and takes no star away" {
  set_time_limit(12m)
  tab = open_paused(summer: with_scores([3725, 5324, 7049, 5509, 7187]))
  finish_evening(tab)
  expect verdict(tab)[..2]
    == ["The average trip took 99 min, 37 min more than Monday's best.", "That earns 0 stars."]
  expect standing(tab)[2..4] == ["best 62 min · next target 50 min", "2 of 15 stars"]
}

test "the evening that brings the fifteenth star wins the summer, and the next doesn't" {
  set_time_limit(12m)
  tab = open_paused(summer: almost_won())
  expect standing(tab)[1..4]
    == ["Friday · evening 10", "best 120 min · next target 75 min", "12 of 15 stars"]
  finish_evening(tab)
  expect standing(tab)[1..4] == ["Friday · evening 10", "best 55 min", "15 of 15 stars"]
  expect tab.count(css(".verdict .earned")) == 3
  expect verdict(tab) == [
    "The average trip took 55 min, 65 min less than Friday's earlier best.",
    "That earns 3 stars.",
    "You have all 15 stars. The summer is won!",
    "Tomorrow is Monday.",
  ]

  // This is the longest verdict.
  expect_panels_fit(tab, 5)

  watch_fireworks(tab)
  expect standing(tab)[1..4] == ["Monday · evening 11", "best 45 min", "15 of 15 stars"]
  finish_evening(tab)
  expect verdict(tab).size == 3 and not tab.is_visible(css(".won"))
}

// Each of these is in front of the middle of one color of roofs, or beside the steps that are
// there.
test "README.md's first evening goes as it says" {
  set_time_limit(12m)
  tab = open_untouched(Progress())
  tab.press("p")
  expect standing(tab) == first_evening(12)
  for steps in [site(38, 0), site(22, 0), site(52, 0), site(22, 13), site(38, 13), site(53, 13)] {
    point_to(tab, steps.waterline())
    expect hint(tab) == "Build steps here for 2 coins."
    click_on(tab, steps.waterline())
  }

  expect purse(tab) == "0 coins"
  tab.press("h")
  expect becomes_true(75s, () => tab.is_visible("Everyone's home"))
  expect verdict(tab)[..2] == ["The average trip took 66 min.", "That earns 1 star."]
  wait(13s)
  expect is_waiting(tab) and standing(tab)[1] == "Tuesday · evening 2" and purse(tab) == "6 coins"
}
