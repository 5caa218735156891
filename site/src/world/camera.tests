test "zooming keeps the place under the pointer where it is" {
  var camera = Camera()
  camera.resize(each(vec2(1200, 700), vec2(400, 800)))
  (pointer, place) = (vec2(250, 300), camera.to_map(vec2(250, 300)))
  camera.move(Vec2.zero(), pointer, 3)
  expect camera.zoom == 3 and (camera.to_window(place) - pointer).length() < 0.01

  camera.move(vec2(30, -20), pointer, 1)
  expect (camera.to_window(place) - vec2(280, 280)).length() < 0.01
}

test "the city can't be dragged or zoomed out of sight" {
  var camera = Camera()
  camera.move(vec2(5000, 5000), vec2(0, 0), 0.01)
  expect camera.zoom == 1
  expect (camera.in_sight().top_left - (city_center - city_size / 2)).length() < 0.01
}

test "in a tall window the river runs down the screen" {
  var camera = Camera()
  camera.resize(vec2(510, 900))
  expect (camera.to_window(city_center + vec2(500, 0)) - vec2(255, 650)).length() < 0.01
}
