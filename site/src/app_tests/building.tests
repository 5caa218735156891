// Building and taking away with the pointer, and what the hint and the purse then say.
import shading { vec2 }
import test_tabs { css, wait }
import ../city/streets { corners }
import ../rules/helpers as rules_helpers { north_quay, site }
import ../rules/river { Channel }
import ./helpers {
  click_on, color_of, hint, is_like, is_water, mill_race, notices, open_painted, open_paused, paint,
  pixel_of, point_to, purse, use_steps, use_tool, water_at,
}

with test_tabs

test "a click builds steps with a green lamp, and another takes them away" {
  set_time_limit(12m)
  (tab, spare) = (open_painted(), site(18, 13))
  point_to(tab, spare.waterline())
  expect hint(tab) == "Build steps here for 2 coins."
  click_on(tab, spare.waterline())
  paint(tab)
  expect purse(tab) == "10 coins"
  expect is_like(color_of(tab, spare.lamp()), 0x3fe08a)
  expect color_of(tab, spare.waterline().mix(water_at(18, 13), 0.3)).r > 190

  // Full steps have a white cross on red.
  expect is_like(color_of(tab, site(24, 0).lamp() + vec2(8, 0)), 0xff3b30)
  expect is_like(color_of(tab, site(24, 0).lamp()), 0xffffff)

  point_to(tab, spare.waterline() + 2)
  expect hint(tab) == "Take these steps away, and get 2 coins back."
  click_on(tab, spare.waterline())
  paint(tab)
  expect purse(tab) == "12 coins"
  expect not is_like(color_of(tab, spare.lamp()), 0x3fe08a)
}

test "pointing at a bank dots the water from which steps there could be reached" {
  set_time_limit(12m)
  tab = open_painted()
  (in_time, too_late) = (water_at(53, 3), water_at(53, 4))
  expect is_water(color_of(tab, in_time))
  point_to(tab, site(56, 0).waterline())
  paint(tab)
  expect color_of(tab, in_time).r > 150 and is_water(color_of(tab, too_late))
}

test "with an empty purse, the page says why nothing was built" {
  set_time_limit(12m)
  tab = open_painted()
  for column in 42..=52 {
    if column != 48 and column != 50 { click_on(tab, site(column, 13).waterline()) }
  }

  expect purse(tab) == "0 coins"
  expect tab.is_visible("That takes 2 coins. Take something away to get its coins back.")
}

test "a channel is dry until it's opened, and then fills with water" {
  set_time_limit(12m)
  tab = open_painted()
  (race, leat) = (water_at(22, Channel.mill_race.lane()), water_at(22, Channel.dyers_leat.lane()))
  expect not is_water(color_of(tab, race))
  tab.click("Channel")
  point_to(tab, race)
  expect hint(tab) == "Open Mill Race for 3 coins."
  click_on(tab, race)
  wait(2s)
  paint(tab)
  expect is_water(color_of(tab, race)) and not is_water(color_of(tab, leat))
}

test "two clicks lay a footpath over the water, and one on its middle takes it away" {
  set_time_limit(12m)
  tab = open_painted()
  (beach, quay) = (corners[streets.beach_corner].at, corners[site(52, 0).corner].at)
  midway = beach.mix(quay, 0.5)
  tab.press("3")
  click_on(tab, beach)
  point_to(tab, corners[site(33, 0).corner].at)
  expect hint(tab) == "That's too far for one footpath."
  click_on(tab, quay)
  paint(tab)
  expect purse(tab) == "9 coins" and color_of(tab, midway).r > 150

  click_on(tab, midway)
  paint(tab)
  expect purse(tab) == "12 coins" and is_water(color_of(tab, midway))
}

test "a drag that ends on a bank builds nothing, and a click there does" {
  set_time_limit(12m)
  (tab, bank) = (open_paused(), site(20, 13).waterline())
  (x, y) = pixel_of(bank)
  tab.point_at(css("canvas"), x - 60.0, y)
  tab.pointer_down()
  point_to(tab, bank)
  tab.pointer_up()
  expect purse(tab) == "12 coins" and tab.stored_keys(:local) == []
  click_on(tab, bank)
  expect purse(tab) == "10 coins"
}

test "a footpath's first end is let go by a second click on it, or by Escape" {
  set_time_limit(12m)
  (tab, corner) = (open_paused(), corners[site(20, 13).corner].at)
  tab.click("Footpath")
  for is_by_escape in [false, true] {
    click_on(tab, corner)
    expect hint(tab) == "Now click its other end."
    if is_by_escape { tab.press("escape") } else { click_on(tab, corner) }
    expect hint(tab) == "Click both ends of a quick path back upstream. It can cross water."
  }

  expect tab.attribute("Footpath", "aria-pressed") == "true" and purse(tab) == "12 coins"
  expect notices(tab) == 0 and tab.stored_keys(:local) == []
}

test "the last coin can't open a channel, and does buy a short footpath" {
  set_time_limit(12m)
  tab = open_paused()
  use_tool(tab, "Channel", [mill_race])
  use_steps(tab, [site(18, 13), site(20, 13), site(34, 13), site(38, 13)])
  expect purse(tab) == "1 coin"
  use_tool(tab, "Channel", [water_at(22, Channel.dyers_leat.lane())])
  expect tab.is_visible("That takes 3 coins. Take something away to get its coins back.")

  (from, to) = (corners[north_quay(21)].at, corners[north_quay(19)].at)
  use_tool(tab, "Footpath", [from])
  point_to(tab, to)
  expect hint(tab) == "Build this footpath for 1 coin."
  click_on(tab, to)
  expect purse(tab) == "0 coins"
}
