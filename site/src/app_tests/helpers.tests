// What the page's tests share. A helper that only one subject needs is at the top of that file.
import shading { Vec2, vec2 }
import test_tabs { BoundingBox, BrowserTab, TestColor, becomes_true, css, open_blank_tab, wait }
import ../city/streets { Site }
import ../city/terrain
import ../rules/progress { Progress }
import ../rules/river { Channel, Column, Lane, Spot }
import ../rules/summer { Summer }
import ../world/camera { Camera }
import ../world/world { World }

// ---- Opening the page

pub const width = 1020
pub const height = 640

pub type Input = mouse | touch

// No time has passed yet, and nothing is drawn until `paint`. Without a `summer`, the page opens
// whatever the test's other tabs have saved, or else a new player's.
pub fn open_page(
  summer: Progress? = none,
  input: Input = :mouse,
  size: (Int, Int) = (width, height),
) -> BrowserTab {
  tab = open_blank_tab()
  tab.add_gpu()
  if input == :touch { tab.add_touch_screen() }
  tab.resize(size.0, size.1)
  tab.set_gpu_drawing(false)
  if summer is some(saved) { tab.store(:local, "summer", saved.to_text()) }
  tab.visit("/")
  tab
}

// A new player's first picture, at 6:50 pm.
pub fn open_painted() -> BrowserTab {
  tab = open_page()
  paint(tab)
  tab
}

pub fn open_paused(summer: Progress? = none) -> BrowserTab {
  tab = open_page(summer: summer)
  pause(tab)
  tab
}

// The panels are up, and nothing has been pressed, not even Pause.
pub fn open_untouched(
  summer: Progress,
  input: Input = :mouse,
  size: (Int, Int) = (width, height),
) -> BrowserTab {
  tab = open_page(summer: summer, input: input, size: size)
  tab.set_frame_rate(4)
  wait(600ms)
  tab
}

// The clock is stopped, and slow frames make the waits cheap.
pub fn pause(tab: BrowserTab) {
  tab.set_frame_rate(4)
  wait(300ms)
  tab.click("Pause")
}

pub fn reload_and_pause(tab: BrowserTab) {
  tab.reload()
  pause(tab)
}

// The page finds this text saved, which needn't be a summer.
pub fn load_and_pause(tab: BrowserTab, saved: Str) {
  tab.store(:local, "summer", saved)
  reload_and_pause(tab)
}

// A summer as it was saved before there were days.
pub const before_days = `{"works":{"built":[{"steps":{"spot":{"column":24,"lane":0},"corner":24}}],`
  + `"coins":32,"granted":34},"scores":[5936,3400]}`

// ---- Places on the map

pub fn water_at(column: Column, lane: Lane) -> Vec2 { terrain.place_of(Spot { column, lane }) }

pub const mill_race = water_at(22, Channel.mill_race.lane())

pub fn first_flights() -> List<Vec2> { Summer().works.steps().map(it => it.waterline()) }

// Where a place is in a window of this size, with the whole city showing.
pub fn pixel_in(size: (Int, Int), place: Vec2) -> (F64, F64) {
  var whole_city = Camera()
  whole_city.resize(vec2(F32(size.0), F32(size.1)))
  pixel = whole_city.to_window(place).to_f64()
  (pixel.x, pixel.y)
}

pub fn pixel_of(place: Vec2) -> (F64, F64) { pixel_in((width, height), place) }

// ---- Playing

pub fn point_to(tab: BrowserTab, place: Vec2) {
  (x, y) = pixel_of(place)
  tab.point_at(css("canvas"), x, y)
}

pub fn click_on(tab: BrowserTab, place: Vec2) {
  point_to(tab, place)
  tab.pointer_down()
  tab.pointer_up()
}

pub fn use_tool(tab: BrowserTab, tool: Str, places: [Vec2]) {
  tab.click(tool)
  for place in places { click_on(tab, place) }
}

pub fn use_steps(tab: BrowserTab, flights: [Site]) {
  use_tool(tab, "Steps", flights.map(steps => steps.waterline()))
}

// This hurries a paused or waiting evening, and stops the clock again as the fireworks start.
pub fn finish_evening(tab: BrowserTab) {
  if is_waiting(tab) { tab.click("Start the evening") }
  tab.click("Hurry")
  expect becomes_true(90s, () => tab.is_visible("Everyone's home"))
  tab.click("Pause")
}

// This lets go of the Pause that `finish_evening` left on, and waits until the next evening is up.
pub fn watch_fireworks(tab: BrowserTab) {
  tab.click("Pause")
  wait(13s)
}

// ---- Reading the panels

pub fn clock(tab: BrowserTab) -> Text { tab.texts(css("time")).join("") }

pub fn purse(tab: BrowserTab) -> Text { tab.texts(css(".purse")).join("") }

pub fn hint(tab: BrowserTab) -> Text { tab.texts(css(".hint")).join("") }

// The clock, the score's three lines and the purse.
pub fn standing(tab: BrowserTab) -> List<Text> { tab.texts(css("time, .score p, .purse")) }

pub fn first_evening(coins: Int) -> List<Text> {
  ["6:50 pm", "Monday · evening 1", "next target 80 min", "0 of 15 stars", "{coins} coins"]
}

pub const second_evening: List<Text> = [
  "6:00 pm",
  "Tuesday · evening 2",
  "next target 70 min",
  "0 of 15 stars",
  "18 coins",
]

pub fn is_waiting(tab: BrowserTab) -> Bool { tab.is_visible("Start the evening") }

pub fn plan_buttons(tab: BrowserTab) -> List<Text> { tab.texts(css(".plan button")) }

// How many stars the plan shows for each day.
pub fn week(tab: BrowserTab) -> List<Int> {
  List.filled_by(5, k => tab.count(css(".week li:nth-child({k + 1}) .earned")))
}

pub fn verdict(tab: BrowserTab) -> List<Text> { tab.texts(css(".verdict p")) }

pub fn notices(tab: BrowserTab) -> Int { tab.count(css(".toast")) }

pub fn buttons_on(tab: BrowserTab) -> List<Text> {
  speeds: List<Text> = ["Pause", "Hurry"]
  speeds.filter(button => tab.attribute(button, "aria-pressed") == "true")
}

// All that the panels' buttons can change.
pub fn settings(tab: BrowserTab) -> List<Text> {
  tab.texts(css("time, .plan summary, .plan button, .targets, [aria-pressed=true], dialog"))
}

pub fn hint_at(tab: BrowserTab, tool: Str, place: Vec2) -> Text {
  tab.click(tool)
  point_to(tab, place)
  hint(tab)
}

pub fn has_steps(tab: BrowserTab, place: Vec2) -> Bool {
  hint_at(tab, "Steps", place) == "Take these steps away, and get 2 coins back."
}

pub fn saved_text(tab: BrowserTab) -> Text? { tab.stored(:local, "summer") }

pub fn saved_scores(tab: BrowserTab) -> List<Int> {
  kept = Progress.from_text(saved_text(tab) else "") else panic("it was refused")
  kept.scores.map(score => score.ticks)
}

// ---- Looking at the picture

// The tests' GPU is slow, so it draws only when there's something to look at.
pub fn paint(tab: BrowserTab) {
  tab.set_gpu_drawing(true)
  wait(40ms)
  tab.set_gpu_drawing(false)
}

// This is for a tab whose frames have been slowed, which has to speed them up first.
pub fn paint_slowly(tab: BrowserTab) {
  tab.set_frame_rate(60)
  wait(300ms)
  paint(tab)
}

pub fn color_of(tab: BrowserTab, place: Vec2) -> TestColor {
  (x, y) = pixel_of(place)
  tab.color_at(css("canvas"), x, y)
}

pub fn is_water(color: TestColor) -> Bool { color.b > color.r + 50 and color.g > color.r + 40 }

pub fn is_like(seen: TestColor, hex: u32) -> Bool {
  (r, g, b) = (Int(hex >> 16), Int((hex >> 8) & 255), Int(hex & 255))
  (Int(seen.r) - r).abs() + (Int(seen.g) - g).abs() + (Int(seen.b) - b).abs() < 120
}

pub fn brightness(color: TestColor) -> Int { Int(color.r) + Int(color.g) + Int(color.b) }

pub fn people_near(world: World, place: Vec2) -> Int {
  List
    .filled_by(3000, id => world.place_of(id))
    .count(it => it is some(at) and (at - place).length() < 12)
}

// ---- Checking the fit

// These are the smallest windows, and those on either side of each change of layout.
pub const windows = [
  (320, 568), (390, 800), (420, 568), (421, 568), (567, 568), (568, 320), (568, 480), (568, 481),
  (640, 320), (640, 481), (641, 320), (641, 481), (650, 500), (641, 639), (641, 640), (768, 481),
  (769, 320), (769, 481), (844, 390), (899, 481), (900, 320), (900, 481), (900, 600), (1920, 1080),
]

pub fn expect_panels_fit(tab: BrowserTab, count: Int) {
  expect tab.count(css(".panel")) == count
  expect misfits(tab, windows) == []
}

// What doesn't fit, in each of these windows.
pub fn misfits(tab: BrowserTab, sizes: [(Int, Int)]) -> List<Text> {
  var faults = List<Text>()
  for size in sizes {
    tab.resize(size.0, size.1)
    panels = tab.bounding_boxes(css(".panel, .zoom button"))
    buttons = tab.bounding_boxes(css(".panel button"))
    words = tab.bounding_boxes(css(".purse, .panel :is(h1, h2, time, p, li, dt, dd, summary)"))
    for (is_right, fault) in [
      (panels.all(it => is_inside(it, window_of(size))), "a panel is cut off"),
      (are_all_apart(panels), "panels overlap"),
      ((buttons + words).all(it => panels.any(panel => is_inside(it, panel))), "a panel spills"),
      (not tab.overflows_horizontally(css(".panel, .panel button")), "words spill"),
      (are_all_apart(buttons), "buttons overlap"),
      (not words.any(it => buttons.any(button => button.overlaps(it))), "a button covers words"),
    ] {
      if not is_right { faults.push("{size.0} by {size.1}: {fault}") }
    }
  }

  faults
}

pub fn is_inside(inner: BoundingBox, outer: BoundingBox) -> Bool {
  outer.x <= inner.x
    and inner.x + inner.width <= outer.x + outer.width
    and outer.y <= inner.y
    and inner.y + inner.height <= outer.y + outer.height
}

pub fn window_of(size: (Int, Int)) -> BoundingBox {
  BoundingBox { x: 0.0, y: 0.0, width: F64(size.0), height: F64(size.1) }
}

fn are_all_apart(boxes: [BoundingBox]) -> Bool {
  boxes.all(box => boxes.count(other => other.overlaps(box)) == 1)
}
