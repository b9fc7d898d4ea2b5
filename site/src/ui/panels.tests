// The main screen's buttons can all be reached, in each window that README.md says fits.
import test_tabs { BoundingBox, BrowserTab, css, wait }
import ../helpers { is_in_window, open_window }

with test_tabs

const vans: [Str; _] = ["Strawberry", "Blueberry", "Mango", "Mint"]

fn is_within(inner: BoundingBox, outer: BoundingBox) -> Bool {
  outer.x <= inner.x <= outer.x + outer.width - inner.width
    and outer.y <= inner.y <= outer.y + outer.height - inner.height
}

// Whether each button is wholly in the window and on its own panel, and nothing else touches it.
fn are_buttons_clear(tab: BrowserTab, width: Int, height: Int) -> Bool {
  panels = tab.bounding_boxes(css(".panel, .toast"))
  tab.bounding_boxes(css(".panel button")).all(button => {
    touching = panels.filter(panel => panel.overlaps(button))
    is_in_window(button, width, height) and touching.size == 1 and is_within(button, touching[0])
  })
}

fn press(tab: BrowserTab, has_touch: Bool, button: Str) {
  if has_touch { tab.tap(button) } else { tab.click(button) }
}

fn press_each_button(has_touch: Bool) {
  tab = open_window(320, 360, has_touch: has_touch)
  for (width, height) in [(320, 360), (360, 360), (412, 400), (640, 360), (568, 320), (800, 320)] {
    tab.resize(width, height)
    expect are_buttons_clear(tab, width, height)
    for speed in ["Hurry", "Play", "Pause"] {
      press(tab, has_touch, speed)
      expect tab.attribute(speed, "aria-pressed") == "true"
    }

    for van in vans {
      press(tab, has_touch, "{van} van")
      expect tab.texts(css("h2")) == ["{van} van"]
    }

    for (button, title) in [
      ("Sort it out", "The Lido"),
      ("Compare parks", "Who waits longest"),
      ("Plans", "Plans"),
    ] {
      tab.press("escape")
      press(tab, has_touch, button)
      expect tab.texts(css("h2")) == [title]
    }

    tab.press("escape")
    for tool in ["Place a stop", "Draw a round"] {
      press(tab, has_touch, tool)
      expect tab.attribute(tool, "aria-pressed") == "true" and are_buttons_clear(tab, width, height)
    }

    for van in vans {
      press(tab, has_touch, "Draw for {van}")
      expect tab.texts(css(".hint p")) == ["Drag through the parks that {van} should visit."]
    }

    // A press in the same place at once would be taken for half of a double one.
    for button in ["Help", "Start over", "Yes, start over"] {
      press(tab, has_touch, button)
      wait(600ms)
    }

    expect tab.count(css("dialog, .hint")) == 0
  }
}

test "in a short window, a finger can press each button" {
  set_time_limit(10m)
  press_each_button(true)
}

test "in a short window, a mouse can press each button" {
  set_time_limit(10m)
  press_each_button(false)
}
