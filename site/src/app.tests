import shading { vec2 }
import test_tabs { BrowserTab, css, open_tab, role, wait }
import ./helpers {
  color_at, is_near, lido, look, open_island, open_paused_island, remove_stop, resize, strawberry,
}

with test_tabs

test "a browser with no GPU is told so" {
  tab = open_tab("/")
  wait(1s)
  expect tab.texts(role(:alert)) == ["This page needs a browser with WebGPU."]
}

test "the wheel zooms, a drag pans, and the labels keep up" {
  set_time_limit(5m)
  tab = open_island()
  label = css(".label", showing: "Rose Walk")
  start = tab.bounding_box(label)
  tab.scroll_by(css("canvas"), 0.0, -100.0)
  zoomed = tab.bounding_box(label)
  expect zoomed.x > start.x and zoomed.y < start.y

  tab.point_at(css("canvas"), 600.0, 600.0)
  tab.pointer_down()
  tab.point_at(css("canvas"), 570.0, 620.0)
  tab.pointer_up()
  moved = tab.bounding_box(label)
  expect (moved.x - zoomed.x + 30.0).abs() < 2.0 and (moved.y - zoomed.y - 20.0).abs() < 2.0
}

test "the ledger ranks the parks by their waits, and can give them all one rule" {
  set_time_limit(5m)
  tab = open_island()
  tab.click("Compare parks")
  rows = tab.texts(css("tbody tr"))
  expect rows.size == 8 and rows[0] == "Duck Pond 183 64 until empty 39 133"
  expect rows[7] == "Rose Walk 10 0 those present 21 663"

  for rule in ["until empty", "those present"] {
    tab.click(role(:button, rule))
    expect tab.count(css("tbody tr"), showing: rule) == 8
  }

  tab.click(role(:button, "15 at a time"))
  tab.click("Done")
  expect tab.count(css(".label"), showing: "15 at a time") == 8
}

// What's in one of the ledger's columns, from the top down.
fn column_of(tab: BrowserTab, heading: Str) -> List<Text> {
  place = tab.texts(css("thead th")).find(heading) else panic("there's no such column")
  tab.texts(css("tbody tr > :nth-child({place + 1})"))
}

test "the ledger counts those who found each lawn full, as its card does, and can sort by that" {
  set_time_limit(5m)
  tab = open_paused_island()
  tab.click("Bandstand")
  expect tab.texts(css(".facts dd")).last() == "118"

  tab.click("Compare parks")
  expect column_of(tab, "Park")[0] == "Duck Pond"
  for _ in 0..2 { tab.click(role(:button, "Found it full")) }
  expect column_of(tab, "Park")[..4] == ["Bandstand", "Duck Pond", "Kite Hill", "The Lido"]
  expect column_of(tab, "Found it full") == ["118", "64", "37", "26", "0", "0", "0", "0"]
}

test "a click or a tap on a label that's half off the screen opens its card, and moves nothing" {
  set_time_limit(5m)
  tab = open_paused_island()
  resize(tab, 390, 844)
  tab.point_at(css("canvas"), 200.0, 400.0)
  tab.pointer_down()
  tab.point_at(css("canvas"), 100.0, 400.0)
  tab.pointer_up()
  label = css(".label", showing: "The Lido")
  start = tab.bounding_box(label)
  expect start.x < -20.0

  tab.point_at(label, start.width - 20.0, 15.0)
  tab.pointer_down()
  tab.pointer_up()
  expect tab.texts(css("h2")) == ["The Lido"] and tab.bounding_box(label) == start

  tab.press_in("Close", "enter")
  tab.finger_down(label, start.width - 20.0, 15.0)
  tab.finger_up()
  expect tab.texts(css("h2")) == ["The Lido"] and tab.bounding_box(label) == start
}

test "the town is still there after the GPU is lost and found" {
  set_time_limit(5m)
  tab = open_island()
  remove_stop(tab, "Duck Pond")
  tab.lose_gpu()
  wait(8s)
  look(tab)
  expect tab.count(css(".label")) == 7
  expect is_near(color_at(tab, lido + vec2(0, -1)), strawberry)
}

test "clicking and typing at random breaks nothing" {
  set_time_limit(10m)
  open_island().run_random_steps(40)
}
