// The title and the controls.
import test_tabs { css, wait }
import ../helpers { open_island, open_paused_island, open_window }

with test_tabs

test "the page shows the time, the cones, and each park's line and rule" {
  set_time_limit(5m)
  tab = open_island()
  expect tab.texts(css(".clock")) == ["Day 2, 3:15 pm"]
  expect tab.texts(css(".cones")) == ["5,673 cones loaded = 4,964 sold + 709 aboard"]
  expect tab.texts(css(".label")) == [
    "The Lido 65 until empty",
    "Bandstand 56 until empty",
    "Duck Pond 39 until empty",
    "Kite Hill 45 20 at a time",
    "Rose Walk 21 those present",
    "Paddling Pool 30 those present",
    "Old Fort 23 those present",
    "Bowling Green 16 those present",
  ]
}

test "the town can be paused and hurried" {
  set_time_limit(5m)
  tab = open_paused_island()
  wait(3s)
  expect tab.texts(css(".clock")) == ["Day 2, 3:15 pm"]

  tab.click("Hurry")
  wait(3s)
  expect tab.texts(css(".clock")) == ["Day 2, 3:35 pm"]
}

test "a tooltip doesn't keep the mouse from the next button" {
  set_time_limit(5m)
  tab = open_window(390, 844, has_touch: false)
  tab.hover("Play")
  wait(1s)
  expect tab.texts(css(".floating-panel")) == ["Play"]

  next = tab.bounding_box("Hurry")
  tab.point_at(css("main"), next.x + next.width / 2.0, next.y + next.height / 2.0)
  tab.pointer_down()
  tab.pointer_up()
  expect tab.attribute("Hurry", "aria-pressed") == "true"
}
