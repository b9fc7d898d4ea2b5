import shading { vec2 }
import test_tabs { BrowserTab, css, open_tab, role, wait }
import ./helpers {
  color_at, is_in_window, is_near, lido, look, open_island, open_paused_island, remove_stop, resize,
  strawberry,
}

with test_tabs

test "a browser with no GPU is told so" {
  tab = open_tab("/")
  wait(1s)
  expect tab.texts(role(:alert)) == ["This page needs a browser with WebGPU."]
}

test "the page shows the time, the cones, and each park's line and rule" {
  set_time_limit(5m)
  tab = open_island()
  expect tab.texts(css(".clock")) == ["Day 2, 3:15 pm"]
  expect tab.texts(css(".cones")) == ["5,673 cones loaded = 4,964 sold + 709 aboard"]
  expect tab.texts(css(".label")) == [
    "The Lido 65 until empty",
    "Bandstand 56 until empty",
    "Duck Pond 39 until empty",
    "Kite Hill 45 20 at a time",
    "Rose Walk 21 those present",
    "Paddling Pool 30 those present",
    "Old Fort 23 those present",
    "Bowling Green 16 those present",
  ]
}

test "the town can be paused and hurried" {
  set_time_limit(5m)
  tab = open_paused_island()
  wait(3s)
  expect tab.texts(css(".clock")) == ["Day 2, 3:15 pm"]

  tab.click("Hurry")
  wait(3s)
  expect tab.texts(css(".clock")) == ["Day 2, 3:35 pm"]
}

test "the wheel zooms, a drag pans, and the labels keep up" {
  set_time_limit(5m)
  tab = open_island()
  label = css(".label", showing: "Rose Walk")
  start = tab.bounding_box(label)
  tab.scroll_by(css("canvas"), 0.0, -100.0)
  zoomed = tab.bounding_box(label)
  expect zoomed.x > start.x and zoomed.y < start.y

  tab.point_at(css("canvas"), 600.0, 600.0)
  tab.pointer_down()
  tab.point_at(css("canvas"), 570.0, 620.0)
  tab.pointer_up()
  moved = tab.bounding_box(label)
  expect (moved.x - zoomed.x + 30.0).abs() < 2.0 and (moved.y - zoomed.y - 20.0).abs() < 2.0
}

test "the ledger ranks the parks by their waits, and can give them all one rule" {
  set_time_limit(5m)
  tab = open_island()
  tab.click("Compare parks")
  rows = tab.texts(css("tbody tr"))
  expect rows.size == 8 and rows[0] == "Duck Pond 183 64 until empty 39 133"
  expect rows[7] == "Rose Walk 10 0 those present 21 663"

  for rule in ["until empty", "those present"] {
    tab.click(role(:button, rule))
    expect tab.count(css("tbody tr"), showing: rule) == 8
  }

  tab.click(role(:button, "15 at a time"))
  tab.click("Done")
  expect tab.count(css(".label"), showing: "15 at a time") == 8
}

// What's in one of the ledger's columns, from the top down.
fn column_of(tab: BrowserTab, heading: Str) -> List<Text> {
  place = tab.texts(css("thead th")).find(heading) else panic("there's no such column")
  tab.texts(css("tbody tr > :nth-child({place + 1})"))
}

test "the ledger counts those who found each lawn full, as its card does, and can sort by that" {
  set_time_limit(5m)
  tab = open_paused_island()
  tab.click("Bandstand")
  expect tab.texts(css(".facts dd")).last() == "118"

  tab.click("Compare parks")
  expect column_of(tab, "Park")[0] == "Duck Pond"
  for _ in 0..2 { tab.click(role(:button, "Found it full")) }
  expect column_of(tab, "Park")[..4] == ["Bandstand", "Duck Pond", "Kite Hill", "The Lido"]
  expect column_of(tab, "Found it full") == ["118", "64", "37", "26", "0", "0", "0", "0"]
}

const table_frame = css(":has(> table)")

// Whether all of a column, with its heading, is across the part of the table that shows.
fn is_column_in_view(tab: BrowserTab, heading: Str) -> Bool {
  place = tab.texts(css("thead th")).find(heading) else panic("there's no such column")
  (frame, dialog) = (tab.bounding_box(table_frame), tab.bounding_box(css("dialog")))
  (left, right) = (max(frame.x, dialog.x), min(frame.x + frame.width, dialog.x + dialog.width))
  tab.bounding_boxes(css("tr > :nth-child({place + 1})"))
    .all(cell => cell.width > 0.0 and left - 1.0 <= cell.x <= right + 1.0 - cell.width)
}

const main_columns: [Str; _] = ["Park", "Recent wait, min", "Found it full"]

test "on a phone, the ledger shows the waits that it's ranked by" {
  set_time_limit(5m)
  tab = open_paused_island()
  tab.click("Compare parks")
  for (width, height) in [(1400, 900), (390, 844), (320, 568)] {
    resize(tab, width, height)
    for heading in main_columns { expect is_column_in_view(tab, heading) }
  }
}

test "a click or a tap on a label that's half off the screen opens its card, and moves nothing" {
  set_time_limit(5m)
  tab = open_paused_island()
  resize(tab, 390, 844)
  tab.point_at(css("canvas"), 200.0, 400.0)
  tab.pointer_down()
  tab.point_at(css("canvas"), 100.0, 400.0)
  tab.pointer_up()
  label = css(".label", showing: "The Lido")
  start = tab.bounding_box(label)
  expect start.x < -20.0

  tab.point_at(label, start.width - 20.0, 15.0)
  tab.pointer_down()
  tab.pointer_up()
  expect tab.texts(css("h2")) == ["The Lido"] and tab.bounding_box(label) == start

  tab.press_in("Close", "enter")
  tab.finger_down(label, start.width - 20.0, 15.0)
  tab.finger_up()
  expect tab.texts(css("h2")) == ["The Lido"] and tab.bounding_box(label) == start
}

test "each question fits a small phone, either way up" {
  set_time_limit(5m)
  tab = open_paused_island()
  for controls in [
    ["Paddling Pool", "Remove stop"],
    [
      "Plans",
      "Try this plan",
      "Done",
      "The Lido",
      "a fixed number",
      "Plans",
      "Use this plan, Plan 1",
    ],
    ["Help", "Start over"],
    ["Help", "Clear the island"],
  ] {
    resize(tab, 1200, 800)
    for control in controls { tab.click(control) }
    for (width, height) in [(320, 568), (640, 360)] {
      resize(tab, width, height)
      boxes = tab.bounding_boxes(css(".question, .question :is(h2, p, button)"))
      expect boxes.size == 5 and boxes.all(box => is_in_window(box, width, height))
      expect not tab.overflows_horizontally(css(".question"))
    }

    for _ in 0..2 { tab.press("escape") }
  }
}

test "in a small window, Help opens at its top, with its buttons showing" {
  set_time_limit(5m)
  tab = open_paused_island()
  for (width, height) in [(320, 568), (640, 360), (1280, 720)] {
    resize(tab, width, height)
    tab.press("?")
    expect tab.bounding_boxes(css("dialog :is(h2, button)"))
      .all(box => is_in_window(box, width, height))
    expect tab.is_focused("Done")
    tab.press("escape")
  }
}

test "on a phone, the panels fit the window and keep clear of each other" {
  set_time_limit(5m)
  tab = open_island()
  resize(tab, 390, 800)
  tab.click("Sort it out")
  expect tab.bounding_boxes(css(".panel")).size == 5 and do_panels_fit(tab, 390, 800)
}

test "on a tablet, a stop's card leaves the controls showing" {
  set_time_limit(5m)
  tab = open_island()
  resize(tab, 768, 1024)
  tab.click("Sort it out")
  expect not tab.bounding_box(css(".details")).overlaps(tab.bounding_box(css(".controls")))
}

// Common phones and tablets, both ways up, and each side of each width where the layout changes.
const windows: [(Int, Int); _] = [
  (320, 568), (360, 640), (381, 664), (390, 664), (390, 720), (412, 915), (584, 800), (585, 800),
  (600, 800), (601, 800), (640, 360), (768, 1024), (800, 600), (801, 600), (844, 390), (860, 600),
  (861, 600), (932, 430), (1000, 700), (1001, 700), (1100, 700), (1101, 700), (1280, 720),
]

fn do_panels_fit(tab: BrowserTab, width: Int, height: Int) -> Bool {
  panels = tab.bounding_boxes(css(".panel"))
  for k, panel in panels {
    if not is_in_window(panel, width, height) { return false }
    if panels[..k].any(other => other.overlaps(panel)) { return false }
  }

  true
}

test "in a window of any size, whatever is open, the panels fit and keep clear of each other" {
  set_time_limit(10m)
  tab = open_paused_island()
  var misfits = List<Text>()

  // The first two open cards on opposite sides, and the last leaves the news showing.
  for control in ["The Lido", "Mango van", "Draw a round", "Place a stop", "Place a stop"] {
    resize(tab, 1200, 800)
    tab.click(control)
    for (width, height) in windows {
      resize(tab, width, height)
      if not do_panels_fit(tab, width, height) { misfits.push("{control} in {width}x{height}") }
    }
  }

  expect misfits.join(", ") == ""
}

test "in a window of any size, the ledger's main columns show, and the rest can be reached" {
  set_time_limit(10m)
  tab = open_paused_island()
  tab.click("Compare parks")
  var misfits = List<Text>()
  for (width, height) in windows {
    resize(tab, width, height)
    dialog = tab.bounding_box(css("dialog"))
    expect 0.0 <= dialog.x <= F64(width) - dialog.width

    tab.scroll_by(table_frame, -1000.0, 0.0)
    for heading in main_columns {
      if not is_column_in_view(tab, heading) { misfits.push("{heading} in {width}x{height}") }
    }

    for heading in ["Rule", "Waiting", "Served"] {
      for _ in 0..10 {
        if is_column_in_view(tab, heading) { break }
        expect tab.is_visible("Scroll sideways for more columns.")
        tab.scroll_by(table_frame, 50.0, 0.0)
      }

      expect is_column_in_view(tab, heading)
    }
  }

  expect misfits.join(", ") == ""
}

test "the town is still there after the GPU is lost and found" {
  set_time_limit(5m)
  tab = open_island()
  remove_stop(tab, "Duck Pond")
  tab.lose_gpu()
  wait(8s)
  look(tab)
  expect tab.count(css(".label")) == 7
  expect is_near(color_at(tab, lido + vec2(0, -1)), strawberry)
}

test "clicking and typing at random breaks nothing" {
  set_time_limit(10m)
  open_island().run_random_steps(40)
}
