// Fingers and the mouse on the island. Places are in pixels from the window's top left corner.
import test_tabs { BoundingBox, BrowserTab, css, wait }
import ../helpers { open_island, open_paused_island, open_window, remove_stop, resize, round_of }

with test_tabs

type Pixel = (Int, Int)

// Where these are when a phone opens the page.
const bandstand: Pixel = (250, 581)
const lido: Pixel = (107, 466)
const duck_pond: Pixel = (206, 295)
const grass: Pixel = (30, 300)

fn open_phone() -> BrowserTab {
  tab = open_window(390, 844, has_touch: true)
  tab.tap("Pause")
  tab
}

fn put_down(tab: BrowserTab, at: Pixel, finger: Int = 1) {
  tab.finger_down(css("main"), F64(at.0), F64(at.1), finger: finger)
}

fn touch(tab: BrowserTab, at: Pixel) {
  put_down(tab, at)
  tab.finger_up()
}

fn slide_to(tab: BrowserTab, to: Pixel, finger: Int = 1) {
  tab.finger_move(css("main"), F64(to.0), F64(to.1), finger: finger)
}

fn slide(tab: BrowserTab, from: Pixel, to: Pixel) {
  put_down(tab, from)
  slide_to(tab, to)
  tab.finger_up()
}

fn point(tab: BrowserTab, at: Pixel) { tab.point_at(css("main"), F64(at.0), F64(at.1)) }

fn click(tab: BrowserTab, at: Pixel) {
  point(tab, at)
  tab.pointer_down()
  tab.pointer_up()
}

fn card_title(tab: BrowserTab) -> Text { tab.texts(css(".details h2")).join("") }

fn shows_stop(tab: BrowserTab, rule: Str, popularity: Int) -> Bool {
  tab.is_checked(rule) and tab.value("Popularity") == "{popularity}"
}

// ## A tap presses nothing that appears under it

test "a tap on a park opens its card as it was, and the next tap works at once" {
  set_time_limit(5m)
  tab = open_phone()
  for at in [bandstand, (250, 600), (250, 650)] {
    tab.press("escape")
    touch(tab, at)
    expect card_title(tab) == "Bandstand" and shows_stop(tab, "until it's empty", 40)
  }

  tab.tap("only those present on arrival")
  expect shows_stop(tab, "only those present on arrival", 40)
}

test "a stop that's placed by a tap has the usual rule and popularity" {
  set_time_limit(5m)
  tab = open_phone()
  for at in [(250, 610), (250, 655)] {
    remove_stop(tab, "Bandstand")
    tab.tap("Place a stop")
    touch(tab, at)
    expect card_title(tab) == "Bandstand" and shows_stop(tab, "only those present on arrival", 50)
    tab.tap("Close")
  }
}

fn middle_of(box: BoundingBox) -> Pixel {
  (x, y) = (box.x + box.width / 2.0, box.y + box.height / 2.0)
  (x.to_int() else panic("it's a number"), y.to_int() else panic("it's a number"))
}

// From close up, the island can be dragged far enough to put anything under any part of a card.
fn zoom_in_on(tab: BrowserTab, at: Pixel) {
  for (finger, side) in [(1, -1), (2, 1)] {
    put_down(tab, (at.0 + side * 15, at.1), finger: finger)
  }

  for (finger, side) in [(1, -1), (2, 1)] {
    slide_to(tab, (at.0 + side * 90, at.1), finger: finger)
  }

  for finger in [1, 2] { tab.finger_up(finger: finger) }
}

// Drags something under each control that its card will have, and taps it there. Each time, the
// page has to end up just as it does after a click with the mouse.
fn check_taps_on(tab: BrowserTab, start: Pixel, title: Str, get_ready: fn()) {
  zoom_in_on(tab, start)
  get_ready()
  click(tab, start)
  expect card_title(tab) == title
  clicked = tab.screen()

  // Any lower, and the news or a hint is in the way.
  controls = tab.bounding_boxes(css(".details :is(button, input)"))
    .map(box => middle_of(box))
    .filter(at => at.1 < 690)
  expect controls.size >= 2

  var at = start
  for control in controls {
    get_ready()
    for next in [grass, control] {
      slide(tab, at, next)
      at = next
    }

    touch(tab, at)
    expect tab.screen() == clicked
  }
}

test "whichever control appears under a tap on a park, it isn't pressed" {
  set_time_limit(5m)
  tab = open_phone()
  check_taps_on(tab, bandstand, "Bandstand", () => tab.press("escape"))
}

test "whichever control appears under a tap on a van, it isn't pressed" {
  set_time_limit(5m)
  tab = open_phone()
  slide(tab, (330, 450), (30, 450))
  check_taps_on(tab, (189, 447), "Mint van", () => tab.press("escape"))
}

test "whichever control appears under a tap on a free spot, it isn't pressed" {
  set_time_limit(5m)
  tab = open_phone()
  check_taps_on(tab, bandstand, "Bandstand", () => {
    tab.press_in("Bandstand", "enter")
    for control in ["Remove stop", "Yes, remove it", "Place a stop"] { tab.click(control) }
  })
}

test "nor does a tap that closes a card or ends a round press the news that comes back" {
  set_time_limit(5m)
  tab = open_window(1200, 800, has_touch: true)
  tab.tap("Pause")
  button = middle_of(tab.bounding_box("Sort it out"))
  tab.tap("Mint van")
  touch(tab, button)
  expect card_title(tab) == ""

  zoom_in_on(tab, (160, 453))
  slide(tab, (160, 453), button)
  tab.tap("Draw a round")
  touch(tab, button)
  expect card_title(tab) == "" and round_of(tab, "Mint") == ["The Lido"]
}

test "a tap gives the island the focus, so that the keys can pan it" {
  set_time_limit(5m)
  tab = open_phone()
  touch(tab, grass)
  expect tab.is_focused(css("canvas"))
}

// ## Gestures that come to nothing

test "a second finger rubs out a round that's being drawn, and zooms with the pen still in hand" {
  set_time_limit(5m)
  tab = open_phone()
  tab.tap("Draw a round")
  put_down(tab, lido)
  slide_to(tab, duck_pond)
  put_down(tab, (206, 395), finger: 2)
  slide_to(tab, (206, 445), finger: 2)
  for finger in [2, 1] { tab.finger_up(finger: finger) }

  // The fingers went from 100 pixels apart to 150, and these parks were 143 pixels apart.
  [left, right, ..] = view_of(tab).map(box => middle_of(box)) else panic("there are eight")
  expect (right.0 - left.0 - 214).abs() <= 1 and tab.count(css(".toast")) == 0
  expect tab.attribute("Draw a round", "aria-pressed") == "true" and round_of(tab, "Mint") == []
}

test "Escape rubs out a round that's being drawn, and letting go then does nothing" {
  set_time_limit(5m)
  tab = open_paused_island()
  tab.click("Draw a round")
  point(tab, (160, 453))
  tab.pointer_down()
  point(tab, (280, 247))
  tab.press("escape")
  tab.pointer_up()
  expect tab.attribute("Draw a round", "aria-pressed") == "false"
  expect tab.count(css(".details, .toast")) == 0 and round_of(tab, "Mint") == []
}

test "a right click on the island leaves a card open, where a left one closes it" {
  set_time_limit(5m)
  tab = open_paused_island()
  tab.click("Duck Pond")
  tab.right_click(css("canvas"))
  expect card_title(tab) == "Duck Pond"

  click(tab, (600, 400))
  expect card_title(tab) == ""
}

// ## A touch that's under way when the island goes

// The labels move with the island.
fn view_of(tab: BrowserTab) -> List<BoundingBox> { tab.bounding_boxes(css(".label")) }

fn lift_while_island_is_away(tab: BrowserTab) {
  tab.lose_gpu()
  wait(3s)
  expect tab.is_visible("This page needs a browser with WebGPU.")
  tab.finger_up()
  wait(5s)
}

test "taps and the pen work after the GPU was lost with a finger on the island" {
  set_time_limit(5m)
  tab = open_phone()
  start = view_of(tab)
  put_down(tab, grass)
  lift_while_island_is_away(tab)
  touch(tab, duck_pond)
  expect card_title(tab) == "Duck Pond"

  for control in ["Close", "Draw a round"] { tab.tap(control) }
  slide(tab, lido, duck_pond)
  expect round_of(tab, "Mint") == ["The Lido", "Duck Pond"] and view_of(tab) == start
}

test "a round that was half drawn when the GPU was lost is forgotten" {
  set_time_limit(5m)
  tab = open_phone()
  tab.tap("Draw a round")
  put_down(tab, lido)
  lift_while_island_is_away(tab)

  // The pen would have been put down if it had given Mint a round.
  expect tab.texts(css(".hint p")) == ["Drag through the parks that Mint should visit."]

  slide(tab, duck_pond, lido)
  expect round_of(tab, "Mint") == ["Duck Pond", "The Lido"]
}

// The page finds out that there's no GPU two seconds after losing it, and looks again every two.
type Happening = finger_down | finger_up | long_loss | brief_loss | seconds(Int)

const losses: List<List<Happening>> = [
  [:finger_down, :long_loss, :seconds(1), :finger_up, :seconds(7)],
  [:finger_down, :long_loss, :seconds(3), :finger_up, :seconds(5)],
  [:finger_down, :long_loss, :seconds(8), :finger_up],
  [:long_loss, :seconds(1), :finger_down, :seconds(2), :finger_up, :seconds(5)],
  [:finger_down, :brief_loss, :seconds(3), :finger_up],
]

fn play_out(tab: BrowserTab, loss: [Happening], at: Pixel) {
  for happening in loss {
    match happening {
      :finger_down => put_down(tab, at)
      :finger_up => tab.finger_up()
      :long_loss => tab.lose_gpu()
      :brief_loss => tab.lose_gpu(missing_for: 1s)
      :seconds(count) => wait(1s * count)
    }
  }
}

test "whenever the GPU goes and the finger lifts, that touch does nothing, and the next works" {
  set_time_limit(10m)
  tab = open_phone()
  start = view_of(tab)
  for loss in losses {
    play_out(tab, loss, lido)
    expect card_title(tab) == ""
    touch(tab, duck_pond)
    expect card_title(tab) == "Duck Pond"

    tab.press("d")
    play_out(tab, loss, lido)
    expect round_of(tab, "Mint") == [] and view_of(tab) == start
    tab.press("escape")
  }
}

test "a finger that has stayed down since the GPU was lost has no part in the next round" {
  set_time_limit(5m)
  tab = open_phone()
  tab.tap("Draw a round")
  play_out(tab, [:finger_down, :brief_loss, :seconds(3)], grass)
  put_down(tab, duck_pond, finger: 2)
  slide_to(tab, bandstand)
  tab.finger_up()
  slide_to(tab, lido, finger: 2)
  tab.finger_up(finger: 2)
  expect round_of(tab, "Mint") == ["Duck Pond", "The Lido"]
}

// ## Gestures that start on a label

const lido_label: Pixel = (107, 553)

fn drag_mouse(tab: BrowserTab, from: Pixel, to: Pixel) {
  point(tab, from)
  tab.pointer_down()
  point(tab, to)
  tab.pointer_up()
}

// The first finger stays still.
fn pinch(tab: BrowserTab, first: Pixel, second: Pixel, to: Pixel) {
  put_down(tab, first)
  put_down(tab, second, finger: 2)
  slide_to(tab, to, finger: 2)
  for finger in [2, 1] { tab.finger_up(finger: finger) }
}

test "a drag from a label moves the island and opens no card, but a tap on it does" {
  set_time_limit(5m)
  tab = open_phone()
  start = view_of(tab)
  moved = start.map(box => BoundingBox { ..box, x: box.x - 100.0 })
  for from in [lido, lido_label] {
    slide(tab, from, (7, from.1))
    expect view_of(tab) == moved and card_title(tab) == ""
    slide(tab, grass, (grass.0 + 100, grass.1))
    expect view_of(tab) == start
  }

  touch(tab, lido_label)
  expect card_title(tab) == "The Lido"
}

test "a pinch with one finger on a label zooms, and opens no card" {
  set_time_limit(5m)
  tab = open_phone()
  pinch(tab, lido_label, (207, 400), (280, 300))

  // The fingers went from 182.8 pixels apart to 306.5, and these parks were 143 pixels apart.
  [left, right, ..] = view_of(tab).map(box => middle_of(box)) else panic("there are eight")
  expect (right.0 - left.0 - 240).abs() <= 1 and card_title(tab) == ""
}

type Gesture = finger_drag | mouse_drag | pinch_from | pinch_with | pinch_between

fn perform(tab: BrowserTab, gesture: Gesture, label: Pixel, other_label: Pixel, shift: Pixel) {
  to = (label.0 + shift.0, label.1 + shift.1)
  match gesture {
    :finger_drag => slide(tab, label, to)
    :mouse_drag => drag_mouse(tab, label, to)
    :pinch_from => pinch(tab, label, (200, 420), (200 + shift.0, 420 + shift.1))
    :pinch_with => pinch(tab, (200, 420), label, to)
    :pinch_between => pinch(tab, other_label, label, to)
  }
}

test "each gesture does the same from a label as from the ground under it, and opens no card" {
  set_time_limit(10m)
  (tab, bare) = (open_phone(), open_phone())

  // With a tool in hand, a pointer goes straight through the labels.
  bare.tap("Place a stop")
  for gesture in Gesture.all {
    // The short one ends on the label where it began.
    for shift in [(-40, 30), (14, 0), (26, -30)] {
      before = view_of(tab)
      for each_tab in [tab, bare] {
        perform(each_tab, gesture, middle_of(before[0]), middle_of(before[2]), shift)
      }

      after = view_of(tab)
      expect after == view_of(bare) and after != before and card_title(tab) == ""
    }
  }
}

test "after a drag from a label, Enter, a click and a tap on it still open its card" {
  set_time_limit(5m)
  tab = open_phone()
  for way in ["enter", "click", "tap"] {
    from = middle_of(tab.bounding_box("The Lido"))
    to = (from.0 - 14, from.1)
    if way == "tap" { slide(tab, from, to) } else { drag_mouse(tab, from, to) }
    expect card_title(tab) == ""
    match way {
      "enter" => tab.press_in("The Lido", "enter")
      "click" => tab.click("The Lido")
      else => tab.tap("The Lido")
    }

    expect card_title(tab) == "The Lido"
    tab.press("escape")
  }
}

test "a tap on a label or at its edge leaves the page as Enter on it does" {
  set_time_limit(5m)
  tab = open_phone()
  tab.press_in("Bandstand", "enter")
  entered = tab.screen()
  for y in [646, 649, 652, 668, 683] {
    tab.press("escape")
    touch(tab, (250, y))
    expect tab.screen() == entered
  }
}

test "a finger on a label is let go of even if its stop is removed, or a sheet opens over it" {
  set_time_limit(5m)
  tab = open_phone()
  put_down(tab, lido_label)
  for control in ["The Lido", "Remove stop", "Yes, remove it", "Help"] {
    tab.press_in(control, "enter")
  }

  tab.finger_up()
  tab.press("escape")
  touch(tab, duck_pond)
  expect card_title(tab) == "Duck Pond"
}

// ## Labels as the island moves

test "the wheel zooms, a drag pans, and the labels keep up" {
  set_time_limit(5m)
  tab = open_island()
  label = css(".label", showing: "Rose Walk")
  start = tab.bounding_box(label)
  tab.scroll_by(css("canvas"), 0.0, -100.0)
  zoomed = tab.bounding_box(label)
  expect zoomed.x > start.x and zoomed.y < start.y

  tab.point_at(css("canvas"), 600.0, 600.0)
  tab.pointer_down()
  tab.point_at(css("canvas"), 570.0, 620.0)
  tab.pointer_up()
  moved = tab.bounding_box(label)
  expect (moved.x - zoomed.x + 30.0).abs() < 2.0 and (moved.y - zoomed.y - 20.0).abs() < 2.0
}

test "a click or a tap on a label that's half off the screen opens its card, and moves nothing" {
  set_time_limit(5m)
  tab = open_paused_island()
  resize(tab, 390, 844)
  tab.point_at(css("canvas"), 200.0, 400.0)
  tab.pointer_down()
  tab.point_at(css("canvas"), 100.0, 400.0)
  tab.pointer_up()
  label = css(".label", showing: "The Lido")
  start = tab.bounding_box(label)
  expect start.x < -20.0

  tab.point_at(label, start.width - 20.0, 15.0)
  tab.pointer_down()
  tab.pointer_up()
  expect tab.texts(css("h2")) == ["The Lido"] and tab.bounding_box(label) == start

  tab.press_in("Close", "enter")
  tab.finger_down(label, start.width - 20.0, 15.0)
  tab.finger_up()
  expect tab.texts(css("h2")) == ["The Lido"] and tab.bounding_box(label) == start
}
