// The Follow tool, and the card about the person who's being followed.
import test_tabs { BrowserTab, css, wait }
import ../city/districts
import ../rules/crowd
import ../rules/helpers as rules_helpers { after_evenings }
import ../world/world { World }
import ./helpers {
  brightness, clock, expect_panels_fit, finish_evening, height, is_like, open_painted, open_paused,
  paint, people_near, use_tool, watch_fireworks, width,
}

with test_tabs

fn is_alone(world: World, id: Size) -> Bool {
  world.place_of(id) is some(here) and people_near(world, here) == 1
}

// This follows someone from Ropewalk who's clear of the crowd, half an hour into a Tuesday.
fn follow_on_tuesday(is_guest: Bool) -> BrowserTab {
  tab = open_paused(summer: after_evenings(1))
  tab.click("Start the evening")
  tab.click("Hurry")
  wait(7500ms)
  tab.click("Pause")
  var same_world = World.resume(after_evenings(1))
  same_world.start_evening()
  same_world.advance(30.0)
  expect clock(tab) == "6:30 pm"

  id = List.filled_by(3000, k => k).first_where(k => {
    (k % 2 == 0) == is_guest
      and districts.addresses[crowd.habits_of(k).home].district == :ropewalk
      and is_alone(same_world, k)
  }) else panic("nobody is clear of the crowd")

  use_tool(tab, "Follow", [same_world.place_of(id) else panic("they're out of doors")])
  tab
}

test "following someone zooms in on them, and tells how they're getting on" {
  set_time_limit(12m)
  tab = open_painted()
  tab.click("Pause")
  same_world = World()
  people = same_world.summer.evening.people
  id = List.filled_by(people.size, k => k).first_where(k => {
    people[k].stage is :afloat(_) and people[k].times_sent_on() == 1 and is_alone(same_world, k)
  }) else panic("no latecomer is clear of the crowd")

  use_tool(tab, "Follow", [same_world.place_of(id) else panic("a swimmer is out of doors")])
  expect tab.has_text(css(".biography h2"), people[id].district().title)
  expect tab.has_text(css(".biography"), "and hoping to be home at ")
  expect tab.is_visible("Sent on from 1 flight of steps.")

  wait(3s)
  paint(tab)
  expect is_like(
    tab.color_at(css("canvas"), F64(width / 2 + 2), F64(height / 2)),
    people[id].district().color,
  )
  ring =
    List.filled_by(3, k => tab.color_at(css("canvas"), F64(width / 2), F64(height / 2 + 15 + k)))
  expect ring.any(color => brightness(color) > 700)
  tab.press("escape")
  expect not tab.is_visible(css(".biography"))
}

test "on Tuesday, a guest's card says that they're staying with friends in Dyers' Quarter" {
  set_time_limit(12m)
  is_guest = each(true, false)
  tab = follow_on_tuesday(is_guest)
  expect tab.has_text(css(".biography h2"), if is_guest { "Dyers' Quarter" } else { "Ropewalk" })
  expect tab.is_visible("Staying with friends tonight.") == is_guest
  expect_panels_fit(tab, 5)

  // The card stays up while the next evening waits.
  if is_guest {
    tab.resize(width, height)
    finish_evening(tab)
    watch_fireworks(tab)
    expect tab.has_text(css(".biography h2"), "Ropewalk")
      and not tab.is_visible("Staying with friends tonight.")
    expect_panels_fit(tab, 6)

    tab.click("Try Tuesday again")
    expect tab.is_visible("Staying with friends tonight.")
    expect_panels_fit(tab, 6)
  }
}
