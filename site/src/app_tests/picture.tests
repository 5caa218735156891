// What the GPU draws: the city, its people, the night and each day's look.
import shading { Vec2, vec2 }
import test_tabs { BrowserTab, TestColor, css, open_tab, wait }
import ../city/districts { District }
import ../city/streets { corners }
import ../city/terrain
import ../rules/commuter { Status, status_of }
import ../rules/helpers as rules_helpers { after_evenings, office_footpath, site, street_corner }
import ../rules/river { Channel, Lane }
import ../scene/light { Light }
import ../scene/party
import ../scene/props { Kind }
import ../scene/shapes
import ../scene/sights
import ../scene/townscape
import ../world/poses
import ../world/strokes
import ../world/world { World }
import ./helpers {
  brightness, click_on, color_of, is_like, is_water, load_and_pause, open_page, open_painted,
  open_paused, paint, paint_slowly, people_near, pixel_in, point_to, water_at,
}

with test_tabs

fn is_paving(color: TestColor) -> Bool { color.r > 215 and color.g > 200 and color.b > 170 }

fn hurry(tab: BrowserTab, time: Duration) {
  tab.set_frame_rate(4)
  tab.click("Hurry")
  wait(time)
  tab.click("Hurry")
  tab.set_frame_rate(60)
  wait(300ms)
}

fn bags_among(tab: BrowserTab, places: [Vec2]) -> Int {
  colors = [District.orchards.color, District.dyers_quarter.color, District.millside.color]
  places.map(at => color_of(tab, at)).count(seen => colors.any(color => is_like(seen, color)))
}

// The map as it is while the evening after this many waits.
fn show_evening(tab: BrowserTab, finished: Int) {
  load_and_pause(tab, after_evenings(finished).to_text())
  paint_slowly(tab)
}

// The average red and green along a lane, a little below the slipways.
fn lane_color(tab: BrowserTab, lane: Lane) -> (Int, Int) {
  colors = shapes.beads(water_at(10, lane), water_at(12, lane), 3).map(at => color_of(tab, at))
  (colors.sum(it => Int(it.r)) / colors.size, colors.sum(it => Int(it.g)) / colors.size)
}

test "without a GPU, the page says what it needs" {
  tab = open_tab("/")
  wait(50ms)
  expect tab.is_visible("This page needs a browser that has WebGPU.")
}

test "fast water is darker than slow water, and the river ends at a beach" {
  set_time_limit(12m)
  tab = open_painted()
  (slow, fast) = (color_of(tab, water_at(2, 0)), color_of(tab, water_at(2, 6)))
  expect is_water(slow) and is_water(fast) and fast.g + 25 < slow.g

  sand = color_of(tab, terrain.to_map(vec2(terrain.beach_along + 82, 0)))
  expect sand.r > 220 and sand.g > 200 and sand.b < 190
}

test "a bridge crosses the river, and is drawn again after the GPU is lost" {
  set_time_limit(12m)
  tab = open_painted()
  expect is_paving(color_of(tab, water_at(9, 6)))
  tab.lose_gpu(missing_for: 1s)
  wait(3s)
  paint(tab)
  expect is_paving(color_of(tab, water_at(9, 6))) and is_water(color_of(tab, water_at(2, 6)))
}

test "houses have their district's color, offices are gray and trees are green" {
  set_time_limit(12m)
  tab = open_painted()
  town = townscape.all()
  millside = terrain.to_map(vec2(700, -300))
  nearest = [Kind.house, Kind.office, Kind.tree].filter_map(kind => {
    town
      .filter(prop => prop.kind == kind)
      .min_by(prop => (prop.outline.center - millside).length().to_int_clamped())
  })

  [house, office, tree] =
    nearest.map(prop => color_of(tab, prop.outline.center)) else panic("three")
  expect house.r > house.g + 50
  expect office.b > office.r
  expect tree.g > tree.r + 20 and tree.r < 135
}

// In a crowd, some are hidden by others or by a bridge.
test "swimmers and walkers show where they are, with bags of their district's color" {
  set_time_limit(12m)
  (tab, same_world) = (open_painted(), World())
  for status in [Status.swimming, Status.walking] {
    var sightings = List<Bool>()
    for id, person in same_world.summer.evening.people {
      if id % 4 != 0 or status_of(person.stage) != status { continue }
      pose = poses.pose_of(person, id, same_world.now()) else continue
      bag = pose.at + pose.heading * (if status == :swimming { 1.5 } else { -1.5 })
      sightings.push(is_like(color_of(tab, bag), person.district().color))
    }

    expect sightings.size > 50 and 2 * sightings.count(is_seen => is_seen) > sightings.size
  }
}

test "latecomers trail ribbons all the way from the steps that they missed" {
  set_time_limit(12m)
  (tab, same_world) = (open_painted(), World())
  var far_behind = List<Vec2>()
  for id, person in same_world.summer.evening.people {
    if person.stage is not :afloat(_) { continue }
    missed = person.sent_on_at.first() else continue
    for stroke in missed..person.trail.size - 5 {
      far_behind.push(strokes.bend_of(person, id, stroke).at(0.5))
    }
  }

  // Bare water has hardly any red in it. A ribbon may straddle two rows of pixels.
  clear_of_bags = far_behind.filter(place => people_near(same_world, place) == 0)
  expect clear_of_bags.size > 10
  for place in clear_of_bags {
    expect max(color_of(tab, place - vec2(0, 1)).r, color_of(tab, place + vec2(0, 1)).r) > 90
  }
}

test "people are seen to swim down an opened channel, and to walk along a new footpath" {
  set_time_limit(12m)
  tab = open_painted()
  leat = Channel.dyers_leat.lane()
  (from, to) = (corners[site(30, 13).corner].at, corners[street_corner(:south, 2, 21)].at)
  tab.press("2")
  click_on(tab, water_at(28, leat))
  tab.press("1")
  click_on(tab, site(28, leat).waterline())
  tab.press("3")
  click_on(tab, from)
  click_on(tab, to)
  hurry(tab, 6s)
  paint(tab)

  // Both lead to the Dyers' Quarter, whose bags are violet.
  for (start, end) in [(from, to), (water_at(22, leat), water_at(26, leat))] {
    expect shapes.beads(start, end, 2)
      .any(at => is_like(color_of(tab, at), District.dyers_quarter.color))
  }
}

// The footpath's planks are brown, and its arrows are white.
test "people are seen to walk down to the river along a footpath" {
  set_time_limit(12m)
  tab = open_page()
  wait(40ms)
  for key in ["p", "3"] { tab.press(key) }
  (from, to) = (corners[office_footpath().from].at, corners[office_footpath().to].at)
  click_on(tab, from)
  click_on(tab, to)
  paint(tab)
  planks = shapes.beads(from.mix(to, 0.1), from.mix(to, 0.9), 2)
  expect bags_among(tab, planks) == 0

  tab.press("p")
  hurry(tab, 3s)
  paint(tab)
  expect bags_among(tab, planks) > 3
}

test "there are sails on the sea and parasols on the sand" {
  set_time_limit(12m)
  (tab, same_world) = (open_painted(), World())
  solid = sights.all(Light(same_world.now(), same_world.dusk, 2, 1))
    .filter(shape => shape.color.a == 1 and 1750 < shape.outline.center.x < 2020)
    .map(shape => shape.outline)
  sails = solid.filter(it => it.rounding == 1.7).map(it => color_of(tab, it.center))
  expect sails.size > 0 and sails.all(color => color.r > 150)

  parasols = solid.filter(it => it.rounding == 7).map(it => color_of(tab, it.center + 3))
  expect parasols.size == 13 and parasols.count(color => color.g < 205) >= 4
}

test "at night the fields are dark, and the lamps, bonfires and houses are lit" {
  set_time_limit(12m)
  tab = open_painted()
  field = terrain.to_map(vec2(1400, -610))
  expect brightness(color_of(tab, field)) > 300
  hurry(tab, 32s)
  paint(tab)
  expect brightness(color_of(tab, field)) < 200
  expect color_of(tab, corners[street_corner(:north, 2, 12)].at).r > 150
  expect sights.bonfires.all(at => color_of(tab, at + 8).r > 200)

  houses = townscape.all().filter(prop => prop.kind == :house)[..100].map(it => it.outline.center)
  expect houses.count(at => color_of(tab, at).r > 150) > 60
}

test "before the evening starts, low water shows its bed, and high water is dark and dotted" {
  set_time_limit(12m)
  tab = open_paused()
  show_evening(tab, 5)
  (shore, midstream) = (lane_color(tab, 13), lane_color(tab, 6))
  show_evening(tab, 2)
  expect lane_color(tab, 13).0 > shore.0 + 50 and lane_color(tab, 6).1 > midstream.1 + 10

  show_evening(tab, 3)
  expect lane_color(tab, 13).1 < shore.1 - 30 and lane_color(tab, 6).1 < midstream.1 - 10

  // Steps on the south bank can be reached from its own slipway, and not from the north bank's.
  point_to(tab, site(34, 13).waterline())
  paint(tab)
  expect color_of(tab, water_at(8, 12)).r > 180 and color_of(tab, water_at(8, 1)).r < 150
}

test "Dyers' Quarter has its blue tents up on Tuesday, and not on Wednesday" {
  set_time_limit(12m)
  (tab, venues) = (open_paused(), party.venues())
  expect venues.size > 5
  for (finished, tents) in [(1, venues.size), (2, 0)] {
    show_evening(tab, finished)
    expect venues.count(at => is_like(color_of(tab, at), 0x3949ab)) == tents
  }
}

test "on a phone the river runs down the screen" {
  set_time_limit(12m)
  tab = open_painted()
  tab.resize(390, 800)
  paint(tab)
  [source, beach] = [water_at(2, 6), terrain.to_map(vec2(terrain.beach_along + 82, 0))].map(
    place => {
      (x, y) = pixel_in((390, 800), place)
      tab.color_at(css("canvas"), x, y)
    }
  ) else panic("there are two places")

  expect is_water(source) and beach.r > 220 and beach.g > 200
}
