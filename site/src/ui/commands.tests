// The keyboard.
import shading { vec2 }
import test_tabs { BrowserTab, css, role, wait }
import ../helpers {
  is_in_window, label_of, open_island, open_paused_island, place_stop_at, remove_stop, resize,
  tab_to,
}

with test_tabs

// ## Shortcuts, and doing without a pointer

test "the keys pick up a tool, put it down and pause" {
  set_time_limit(5m)
  tab = open_island()
  tab.press("s")
  expect tab.texts(css(".hint"))
    == ["Choose a spot on the dotted grass. Or use the arrows and Enter."]
  tab.press("escape")
  expect tab.count(css(".hint")) == 0
  tab.press("p")
  expect tab.attribute("Pause", "aria-pressed") == "true"
}

test "the keys hurry, zoom, pan, and open “Compare parks”, “Plans” and Help" {
  set_time_limit(5m)
  tab = open_island()
  for speed in ["Hurry", "Play"] {
    tab.press("h")
    expect tab.attribute(speed, "aria-pressed") == "true"
  }

  // The whole island fits this window, so there's nowhere to pan until it has zoomed in.
  label = css(".label", showing: "Rose Walk")
  start = tab.bounding_box(label)
  tab.press_in(css("canvas"), "+")
  zoomed = tab.bounding_box(label)
  tab.press_in(css("canvas"), "right")
  expect start.x < zoomed.x and tab.bounding_box(label).x < zoomed.x

  for (key, title) in [
    ("c", "Who waits longest"),
    ("t", "Plans"),
    ("?", "When should a van drive on?"),
  ] {
    tab.press(key)
    expect tab.texts(css("h2")) == [title]
    tab.click("Done")
  }
}

test "a stop can be placed with the keys" {
  set_time_limit(5m)
  tab = open_island()
  for key in ["s", "down", "enter"] { tab.press(key) }
  expect tab.texts(css("h2")) == ["The Maze"] and tab.count(css(".label")) == 9
}

test "each change that a pointer can make to the town can be made with the keys alone" {
  set_time_limit(10m)
  tab = open_island()
  for key in ["p", "?"] { tab.press(key) }
  tab_to(tab, "Clear the island", ["enter", "tab", "enter"])
  for way in ["left", "right"] { tab_to(tab, "Place a stop", ["enter", way, way, "enter"]) }

  expect tab.texts(css(".label b")) == ["The Lido", "Bandstand"]

  tab_to(tab, "only those present on arrival", ["down"])
  tab_to(tab, "Cones at each visit", ["right"])
  tab_to(tab, "Popularity", ["home"])
  expect tab.is_visible("0 people an hour, at the peak")

  tab_to(tab, role(:checkbox, "Strawberry"), ["space"])
  tab_to(tab, "Send 30 more", ["enter", "p"])
  wait(1s)
  expect label_of(tab, "Bandstand") == "Bandstand 30 16 at a time"

  tab_to(tab, "Strawberry van", ["enter"])
  tab_to(tab, "Automatic driver", ["space"])
  expect tab.is_checked("Automatic driver")
  [first, second] = tab.texts(css(".call b")) else panic("both stops are on its round")
  tab_to(tab, "Move {first}", ["space", "down", "space"])
  wait(500ms)
  expect tab.texts(css(".call b")) == [second, first]

  tab_to(tab, "The Lido", ["enter"])
  tab_to(tab, "Remove stop", ["enter", "tab", "enter"])
  expect tab.texts(css(".label b")) == ["Bandstand"]
}

// ## The label that the keys reach

// How far the Old Fort's label is to the right of the Lido's, which only the zoom changes.
fn span_of_labels(tab: BrowserTab) -> F64 {
  tab.bounding_box("Old Fort").x - tab.bounding_box("The Lido").x
}

test "Tab pans to a label that's off the screen, at the same zoom" {
  set_time_limit(5m)
  tab = open_paused_island()
  resize(tab, 390, 844)
  span = span_of_labels(tab)
  tab_to(tab, "Old Fort", [])
  expect is_in_window(tab.bounding_box("Old Fort"), 390, 844)
  expect (span_of_labels(tab) - span).abs() <= 1.0
}

test "with the whole island in view, tabbing through the labels moves nothing" {
  set_time_limit(5m)
  tab = open_paused_island()
  resize(tab, 1400, 900)
  start = tab.bounding_boxes(css(".label"))
  for park in tab.texts(css(".label b")) {
    tab_to(tab, park, [])
    expect tab.bounding_boxes(css(".label")) == start
  }
}

// Presses a key that gives this label the focus. The island may pan only if it has to.
fn check_move_to(tab: BrowserTab, key: Str, park: Str, width: Int, height: Int) {
  (before, span) = (tab.bounding_box(park), span_of_labels(tab))
  tab.press(key)
  after = tab.bounding_box(park)
  expect tab.is_focused(park) and is_in_window(after, width, height)
  expect (span_of_labels(tab) - span).abs() <= 1.0
  if is_in_window(before, width, height) { expect after == before }
}

test "in any window and at any zoom, the label that the keys reach is wholly in the window" {
  set_time_limit(10m)
  tab = open_paused_island()

  // This leaves a long name as near to the island's edge as a park can be.
  for park in ["Paddling Pool", "Old Fort"] { remove_stop(tab, park) }
  for place in [vec2(700, 0), vec2(-24, 322)] { place_stop_at(tab, place) }

  tab.press("escape")
  parks = tab.texts(css(".label b"))
  for (width, height) in [(320, 568), (844, 390), (1280, 720)] {
    resize(tab, width, height)

    // These go as far out as it can, part of the way in, and then all the way.
    for (key, presses) in [("-", 16), ("+", 4), ("+", 12)] {
      for _ in 0..presses { tab.press_in(css("canvas"), key) }
      for park in parks { check_move_to(tab, "tab", park, width, height) }
      for park in reverse parks[..parks.size - 1] {
        check_move_to(tab, "shift+tab", park, width, height)
      }
    }
  }
}
