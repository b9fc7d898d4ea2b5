test "zooming keeps what's under the pointer there" {
  var camera = Camera()
  pointer = vec2(500, 300)
  held = camera.to_island(pointer)
  camera.carry(pointer, pointer, 3)
  expect camera.scale() > 2 and (camera.to_window(held) - pointer).length() < 0.01
}

test "the island can't be lost" (moves: [(i16, i16, u8)]) {
  var camera = Camera()
  for (x, y, growth) in moves {
    camera.carry(vec2(600, 400), vec2(F32(x), F32(y)), F32(growth) / 100)
    middle = camera.to_island(camera.window / 2)
    expect middle.x.abs() < 900 and middle.y.abs() < 575 and 0.69 < camera.scale() <= 4
  }
}

test "looking toward a place on the island brings it into the window, at any zoom" (
  x: i8,
  y: i8,
  growth: u8,
) {
  var camera = Camera()
  camera.window = vec2(390, 800)
  camera.carry(vec2(0, 0), vec2(0, 0), F32(growth) / 32)
  (place, scale) = (vec2(F32(x) * 6, F32(y) * 3), camera.scale())
  camera.look_toward(place)
  pixel = camera.to_window(place)
  expect 0 < pixel.x < 390 and 0 < pixel.y < 800 and camera.scale() == scale
}

test "a label anywhere on the island can be shown whole, in any window and at the same zoom" (
  window: (u8, u8),
  growth: u8,
  labels: [(i8, i8)],
) {
  var camera = Camera()
  camera.window = vec2(320 + F32(window.0) * 6, 360 + F32(window.1) * 3)
  camera.carry(vec2(0, 0), vec2(0, 0), F32(growth) / 32)
  (size, scale) = (vec2(170, 36), camera.scale())
  for (x, y) in labels {
    place = vec2(F32(x) * 6, F32(y) * 4)
    camera.show_label(camera.to_window(place) - size / 2, size)
    top_left = camera.to_window(place) - size / 2
    expect 0 <= top_left.x <= camera.window.x - size.x
    expect 0 <= top_left.y <= camera.window.y - size.y
    expect camera.scale() == scale
  }
}
