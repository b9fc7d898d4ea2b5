// The page fits each window that README.md says it does.
import shading { vec2 }
import test_tabs { BoundingBox, BrowserTab, css, wait }
import ../helpers {
  click_at, is_in_window, open_island, open_paused_island, open_window, remove_stop, resize,
}
import ./plans_sheet { free_the_lido_and_compare }

with test_tabs

// ## The windows

type WindowSize = (Int, Int)

// The two least that fit, and some others that are short.
const short_windows: List<WindowSize> = [
  (320, 360), (568, 320), (360, 360), (412, 400), (640, 360), (800, 320),
]

// The widths where the main screen's layout changes, and some in between.
const layout_edges: List<WindowSize> = [
  (320, 568), (381, 664), (470, 800), (567, 800), (568, 800), (600, 800), (601, 800), (720, 800),
  (860, 600), (861, 600), (1000, 700), (1001, 700), (1101, 700), (1161, 700), (1201, 800),
]

// Each side of each height where the layout changes, and some in between.
const heights: [Int; _] = [320, 360, 400, 449, 450, 500, 560, 561, 900]

// Resizing is slow, so the longest tests take just one part of this.
const windows: List<WindowSize> = short_windows + layout_edges + [
  // Each side of the widths where a sheet or the size of the tools changes.
  (584, 800), (585, 800), (740, 568), (741, 568), (800, 600), (801, 600), (1100, 700),

  // Common phones, tablets and desktops.
  (360, 640), (390, 664), (390, 720), (390, 844), (412, 915), (768, 1024), (844, 390), (932, 430),
  (1200, 800), (1280, 720), (1400, 900),
]

// ## Every button can be pressed

const vans: [Str; _] = ["Strawberry", "Blueberry", "Mango", "Mint"]

fn is_within(inner: BoundingBox, outer: BoundingBox) -> Bool {
  outer.x <= inner.x <= outer.x + outer.width - inner.width
    and outer.y <= inner.y <= outer.y + outer.height - inner.height
}

// Whether each button is wholly in the window and on its own panel, and nothing else touches it.
fn are_buttons_clear(tab: BrowserTab, width: Int, height: Int) -> Bool {
  panels = tab.bounding_boxes(css(".panel, .toast"))
  tab.bounding_boxes(css(".panel button")).all(button => {
    touching = panels.filter(panel => panel.overlaps(button))
    is_in_window(button, width, height) and touching.size == 1 and is_within(button, touching[0])
  })
}

fn press(tab: BrowserTab, has_touch: Bool, button: Str) {
  if has_touch { tab.tap(button) } else { tab.click(button) }
}

fn press_each_button(has_touch: Bool) {
  tab = open_window(320, 360, has_touch: has_touch)
  for (width, height) in short_windows {
    tab.resize(width, height)
    expect are_buttons_clear(tab, width, height)
    for speed in ["Hurry", "Play", "Pause"] {
      press(tab, has_touch, speed)
      expect tab.attribute(speed, "aria-pressed") == "true"
    }

    for van in vans {
      press(tab, has_touch, "{van} van")
      expect tab.texts(css("h2")) == ["{van} van"]
    }

    for (button, title) in [
      ("Sort it out", "The Lido"),
      ("Compare parks", "Who waits longest"),
      ("Plans", "Plans"),
    ] {
      tab.press("escape")
      press(tab, has_touch, button)
      expect tab.texts(css("h2")) == [title]
    }

    tab.press("escape")
    for tool in ["Place a stop", "Draw a round"] {
      press(tab, has_touch, tool)
      expect tab.attribute(tool, "aria-pressed") == "true" and are_buttons_clear(tab, width, height)
    }

    for van in vans {
      press(tab, has_touch, "Draw for {van}")
      expect tab.texts(css(".hint p")) == ["Drag through the parks that {van} should visit."]
    }

    // A press in the same place at once would be taken for half of a double one.
    for button in ["Help", "Start over", "Yes, start over"] {
      press(tab, has_touch, button)
      wait(600ms)
    }

    expect tab.count(css("dialog, .hint")) == 0
  }
}

test "in a short window, a finger can press each button" {
  set_time_limit(40m)
  press_each_button(true)
}

test "in a short window, a mouse can press each button" {
  set_time_limit(40m)
  press_each_button(false)
}

fn button_sizes(tab: BrowserTab) -> List<(F64, F64)> {
  tab.bounding_boxes(css(".panel button")).map(box => (box.width, box.height))
}

// The windows in which a button isn't clear, or is smaller than in a tall one.
fn misfits_of(tab: BrowserTab) -> List<Text> {
  var misfits = List<Text>()
  for (width, _) in layout_edges {
    tab.resize(width, 900)
    full_sizes = button_sizes(tab)
    for height in heights.filter(height => height >= 360 or width >= 568) {
      tab.resize(width, height)
      if not are_buttons_clear(tab, width, height) or button_sizes(tab) != full_sizes {
        misfits.push("{width}x{height}")
      }
    }
  }

  misfits
}

fn check_each_window(has_touch: Bool) {
  tab = open_window(1200, 800, has_touch: has_touch)
  tab.click("Pause")

  // These put up three notices, ending with the longest, and no time passes to take them down.
  for control in ["Plans", "Try this plan", "Done", "Draw a round"] { tab.click(control) }
  for _ in 0..2 { click_at(tab, vec2(0, 150)) }
  tab.press("escape")
  remove_stop(tab, "Old Fort")
  tab.press("s")
  click_at(tab, vec2(650, 130))
  for control in ["Close", "Plans", "Use this plan, Plan 1", "Yes, use it"] { tab.click(control) }
  for key in ["escape", "d", "s"] {
    tab.press(key)
    expect misfits_of(tab).join(", ") == ""
    expect tab.has_text(css(".toast:first-child"), "Placed since")
  }
}

test "with a touch screen, no window that fits hides a button or shrinks it, whatever the tool" {
  set_time_limit(40m)
  check_each_window(true)
}

test "with a mouse, no window that fits hides a button or shrinks it, whatever the tool" {
  set_time_limit(40m)
  check_each_window(false)
}

// ## The panels keep clear of each other

fn do_panels_fit(tab: BrowserTab, width: Int, height: Int) -> Bool {
  panels = tab.bounding_boxes(css(".panel"))
  for k, panel in panels {
    if not is_in_window(panel, width, height) { return false }
    if panels[..k].any(other => other.overlaps(panel)) { return false }
  }

  true
}

test "in a window of any size, whatever is open, the panels fit and keep clear of each other" {
  set_time_limit(20m)
  tab = open_paused_island()
  var misfits = List<Text>()

  // The first two open cards on opposite sides, and the last leaves the news showing.
  for control in ["The Lido", "Mango van", "Draw a round", "Place a stop", "Place a stop"] {
    resize(tab, 1200, 800)
    tab.click(control)
    for (width, height) in windows {
      // In the very smallest, a card has to cover another panel.
      if width < 568 and height <= 360 { continue }
      resize(tab, width, height)
      if not do_panels_fit(tab, width, height) { misfits.push("{control} in {width}x{height}") }
    }
  }

  expect misfits.join(", ") == ""
}

test "on a phone, the panels fit the window and keep clear of each other" {
  set_time_limit(5m)
  tab = open_island()
  resize(tab, 390, 800)
  tab.click("Sort it out")
  expect tab.bounding_boxes(css(".panel")).size == 5 and do_panels_fit(tab, 390, 800)
}

test "on a tablet, a stop's card leaves the controls showing" {
  set_time_limit(5m)
  tab = open_island()
  resize(tab, 768, 1024)
  tab.click("Sort it out")
  expect not tab.bounding_box(css(".details")).overlaps(tab.bounding_box(css(".controls")))
}

// ## The sheets and the questions

const table_frame = css(":has(> table)")

// Whether all of a column, with its heading, is across the part of the table that shows.
fn is_column_in_view(tab: BrowserTab, heading: Str) -> Bool {
  place = tab.texts(css("thead th")).find(heading) else panic("there's no such column")
  (frame, dialog) = (tab.bounding_box(table_frame), tab.bounding_box(css("dialog")))
  (left, right) = (max(frame.x, dialog.x), min(frame.x + frame.width, dialog.x + dialog.width))
  tab.bounding_boxes(css("tr > :nth-child({place + 1})"))
    .all(cell => cell.width > 0.0 and left - 1.0 <= cell.x <= right + 1.0 - cell.width)
}

const main_columns: [Str; _] = ["Park", "Recent wait, min", "Found it full"]

test "in any window, “Compare parks” shows the waits that it's ranked by" {
  set_time_limit(5m)
  tab = open_paused_island()
  tab.click("Compare parks")
  for (width, height) in windows {
    resize(tab, width, height)
    for heading in main_columns { expect is_column_in_view(tab, heading) }
  }
}

test "in any window, “Compare parks” shows its main columns, and the rest can be reached" {
  set_time_limit(20m)
  tab = open_paused_island()
  tab.click("Compare parks")
  var misfits = List<Text>()
  for (width, height) in windows {
    resize(tab, width, height)
    dialog = tab.bounding_box(css("dialog"))
    expect 0.0 <= dialog.x <= F64(width) - dialog.width

    tab.scroll_by(table_frame, -1000.0, 0.0)
    for heading in main_columns {
      if not is_column_in_view(tab, heading) { misfits.push("{heading} in {width}x{height}") }
    }

    for heading in ["Rule", "Waiting", "Served"] {
      for _ in 0..10 {
        if is_column_in_view(tab, heading) { break }
        expect tab.is_visible("Scroll sideways for more columns.")
        tab.scroll_by(table_frame, 50.0, 0.0)
      }

      expect is_column_in_view(tab, heading)
    }
  }

  expect misfits.join(", ") == ""
}

test "each question fits a short or a narrow window" {
  set_time_limit(10m)
  tab = open_paused_island()
  for controls in [
    ["Paddling Pool", "Remove stop"],
    [
      "Plans",
      "Try this plan",
      "Done",
      "The Lido",
      "a fixed number",
      "Plans",
      "Use this plan, Plan 1",
    ],
    ["Help", "Start over"],
    ["Help", "Clear the island"],
  ] {
    resize(tab, 1200, 800)
    for control in controls { tab.click(control) }
    for (width, height) in windows.filter(window => window.0 == 320 or window.1 <= 360) {
      resize(tab, width, height)
      boxes = tab.bounding_boxes(css(".question, .question :is(h2, p, button)"))
      expect boxes.size == 5 and boxes.all(box => is_in_window(box, width, height))
      expect not tab.overflows_horizontally(css(".question"))
    }

    for _ in 0..2 { tab.press("escape") }
  }
}

test "in any window, Help opens at its top, with its buttons showing" {
  set_time_limit(5m)
  tab = open_paused_island()
  for (width, height) in windows {
    resize(tab, width, height)
    tab.press("?")
    expect tab.bounding_boxes(css("dialog :is(h2, button)"))
      .all(box => is_in_window(box, width, height))
    expect tab.is_focused("Done")
    tab.press("escape")
  }
}

test "at any width, the kept plans and their bars need no scrolling sideways" {
  set_time_limit(5m)
  tab = open_paused_island()
  free_the_lido_and_compare(tab)
  for width in Set.of(windows.map(window => window.0)) {
    resize(tab, width, 568)
    sheet = tab.bounding_box(css("dialog"))
    expect 0.0 <= sheet.x <= F64(width) - sheet.width and 0.0 <= sheet.y <= 568.0 - sheet.height
    expect not tab.overflows_horizontally(css("dialog")) and tab.count(css(".bar")) == 16
    for box in tab.bounding_boxes(css(".kept :is(h3, dd, button), .comparison *:not(option)")) {
      expect sheet.x + 16.0 <= box.x <= sheet.x + sheet.width - 16.0 - box.width
    }

    if tab.overflows_horizontally(css("[aria-label=\"Plan 1's day\"] :has(> table)")) {
      expect tab.count(css(".scroll-hint"), showing: "Scroll sideways") == 2
    }
  }
}
