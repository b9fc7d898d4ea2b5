// The main screen's buttons can all be reached, in each window that README.md says fits.
import shading { vec2 }
import test_tabs { BoundingBox, BrowserTab, css, wait }
import ../helpers { click_at, is_in_window, open_window, remove_stop }

with test_tabs

const vans: [Str; _] = ["Strawberry", "Blueberry", "Mango", "Mint"]

fn is_within(inner: BoundingBox, outer: BoundingBox) -> Bool {
  outer.x <= inner.x <= outer.x + outer.width - inner.width
    and outer.y <= inner.y <= outer.y + outer.height - inner.height
}

// Whether each button is wholly in the window and on its own panel, and nothing else touches it.
fn are_buttons_clear(tab: BrowserTab, width: Int, height: Int) -> Bool {
  panels = tab.bounding_boxes(css(".panel, .toast"))
  tab.bounding_boxes(css(".panel button")).all(button => {
    touching = panels.filter(panel => panel.overlaps(button))
    is_in_window(button, width, height) and touching.size == 1 and is_within(button, touching[0])
  })
}

fn press(tab: BrowserTab, has_touch: Bool, button: Str) {
  if has_touch { tab.tap(button) } else { tab.click(button) }
}

fn press_each_button(has_touch: Bool) {
  tab = open_window(320, 360, has_touch: has_touch)
  for (width, height) in [(320, 360), (360, 360), (412, 400), (640, 360), (568, 320), (800, 320)] {
    tab.resize(width, height)
    expect are_buttons_clear(tab, width, height)
    for speed in ["Hurry", "Play", "Pause"] {
      press(tab, has_touch, speed)
      expect tab.attribute(speed, "aria-pressed") == "true"
    }

    for van in vans {
      press(tab, has_touch, "{van} van")
      expect tab.texts(css("h2")) == ["{van} van"]
    }

    for (button, title) in [
      ("Sort it out", "The Lido"),
      ("Compare parks", "Who waits longest"),
      ("Plans", "Plans"),
    ] {
      tab.press("escape")
      press(tab, has_touch, button)
      expect tab.texts(css("h2")) == [title]
    }

    tab.press("escape")
    for tool in ["Place a stop", "Draw a round"] {
      press(tab, has_touch, tool)
      expect tab.attribute(tool, "aria-pressed") == "true" and are_buttons_clear(tab, width, height)
    }

    for van in vans {
      press(tab, has_touch, "Draw for {van}")
      expect tab.texts(css(".hint p")) == ["Drag through the parks that {van} should visit."]
    }

    // A press in the same place at once would be taken for half of a double one.
    for button in ["Help", "Start over", "Yes, start over"] {
      press(tab, has_touch, button)
      wait(600ms)
    }

    expect tab.count(css("dialog, .hint")) == 0
  }
}

test "in a short window, a finger can press each button" {
  set_time_limit(40m)
  press_each_button(true)
}

test "in a short window, a mouse can press each button" {
  set_time_limit(40m)
  press_each_button(false)
}

// The least that fits, each side of each size where the layout changes, and some in between.
const widths: [Int; _] = [
  320, 381, 470, 567, 568, 600, 601, 720, 860, 861, 1000, 1001, 1101, 1161, 1201,
]

const heights: [Int; _] = [320, 360, 400, 449, 450, 500, 560, 561]

fn button_sizes(tab: BrowserTab) -> List<(F64, F64)> {
  tab.bounding_boxes(css(".panel button")).map(box => (box.width, box.height))
}

// The windows in which a button isn't clear, or is smaller than in a tall one.
fn misfits_of(tab: BrowserTab) -> List<Text> {
  var misfits = List<Text>()
  for width in widths {
    tab.resize(width, 900)
    full_sizes = button_sizes(tab)
    for height in heights.filter(height => height >= 360 or width >= 568) + [900] {
      tab.resize(width, height)
      if not are_buttons_clear(tab, width, height) or button_sizes(tab) != full_sizes {
        misfits.push("{width}x{height}")
      }
    }
  }

  misfits
}

fn check_each_window(has_touch: Bool) {
  tab = open_window(1200, 800, has_touch: has_touch)
  tab.click("Pause")

  // These put up three notices, ending with the longest, and no time passes to take them down.
  for control in ["Plans", "Try this plan", "Done", "Draw a round"] { tab.click(control) }
  for _ in 0..2 { click_at(tab, vec2(0, 150)) }
  tab.press("escape")
  remove_stop(tab, "Old Fort")
  tab.press("s")
  click_at(tab, vec2(650, 130))
  for control in ["Close", "Plans", "Use this plan, Plan 1", "Yes, use it"] { tab.click(control) }
  for key in ["escape", "d", "s"] {
    tab.press(key)
    expect misfits_of(tab).join(", ") == ""
    expect tab.has_text(css(".toast:first-child"), "Placed since")
  }
}

test "with a touch screen, no window that fits hides a button or shrinks it, whatever the tool" {
  set_time_limit(40m)
  check_each_window(true)
}

test "with a mouse, no window that fits hides a button or shrinks it, whatever the tool" {
  set_time_limit(40m)
  check_each_window(false)
}

test "a tooltip doesn't keep the mouse from the next button" {
  set_time_limit(5m)
  tab = open_window(390, 844, has_touch: false)
  tab.hover("Play")
  wait(1s)
  expect tab.texts(css(".floating-panel")) == ["Play"]

  next = tab.bounding_box("Hurry")
  tab.point_at(css("main"), next.x + next.width / 2.0, next.y + next.height / 2.0)
  tab.pointer_down()
  tab.pointer_up()
  expect tab.attribute("Hurry", "aria-pressed") == "true"
}
