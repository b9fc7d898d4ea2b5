// What the page's tests share. Each test of the page is beside the part that it tries.
import shading { Vec2, vec2 }
import test_tabs { BoundingBox, BrowserTab, TestColor, css, open_blank_tab, wait }

// In a window of this size, a meter is two thirds of a pixel.
const window = vec2(1200, 800)

// Where these parks are on the opening island, in meters from the dairy.
pub const lido = vec2(-660, 80)
pub const duck_pond = vec2(-480, -230)
pub const bandstand = vec2(-400, 290)
pub const old_fort = vec2(650, 130)

// There's room for one more park here, which is at 584, 615 in the window.
pub const room_for_a_park = vec2(-24, 322.5)

// The vans' colors.
pub const strawberry = 0xff8fab
pub const blueberry = 0x8fa2f5
pub const mango = 0xffb552
pub const mint = 0x45cdb4

// ## Opening the page

pub fn open_island() -> BrowserTab { open_window(1200, 800, has_touch: false) }

// Drawing is slow without a real GPU, so it's off except in `look`.
pub fn open_window(width: Int, height: Int, has_touch: Bool) -> BrowserTab {
  tab = open_blank_tab()
  tab.add_gpu()
  if has_touch { tab.add_touch_screen() }
  tab.resize(width, height)
  tab.set_frame_rate(10)
  tab.set_gpu_drawing(false)
  tab.visit("/")
  wait(200ms)
  tab
}

// The town is as a visitor finds it, and held still.
pub fn open_paused_island() -> BrowserTab {
  tab = open_island()
  tab.click("Pause")
  tab
}

// The labels move on the next frame, so this waits for one.
pub fn resize(tab: BrowserTab, width: Int, height: Int) {
  tab.resize(width, height)
  wait(100ms)
}

// ## Reading the picture

// Draws a frame for `color_at` to read.
pub fn look(tab: BrowserTab) {
  tab.set_frame_rate(10)
  tab.set_gpu_drawing(true)
  wait(100ms)
}

pub fn pixel_of(place: Vec2) -> Vec2 { place / 1.5 + window / 2 }

// The color at a place on the island, in meters from the dairy.
pub fn color_at(tab: BrowserTab, place: Vec2) -> TestColor {
  tab.color_at(css("canvas"), F64(pixel_of(place).x), F64(pixel_of(place).y))
}

// Whether a color is within 14 of this one in each channel.
pub fn is_near(color: TestColor, hex: Int) -> Bool {
  differences = [color.r - hex / 0x10000, color.g - hex / 0x100 % 0x100, color.b - hex % 0x100]
  differences.all(difference => difference.abs() <= 14)
}

// A stripe may be passing over the place itself, so this looks a little to either side too.
pub fn is_road(tab: BrowserTab, color: Int, at: Vec2) -> Bool {
  for aside in [vec2(0, 0), vec2(7, 7), vec2(7, -7), vec2(0, 10), vec2(10, 0)] {
    if is_near(color_at(tab, at + aside), color) { return true }
  }

  false
}

// ## Using the page

pub fn point_at(tab: BrowserTab, place: Vec2) {
  tab.point_at(css("canvas"), F64(pixel_of(place).x), F64(pixel_of(place).y))
}

// This is the mouse. In these tests, a tap or a touch is always a finger's.
pub fn click_at(tab: BrowserTab, place: Vec2) {
  point_at(tab, place)
  tab.pointer_down()
  tab.pointer_up()
}

pub fn label_of(tab: BrowserTab, park: Str) -> Text {
  tab.texts(css(".label", showing: park)).join("|")
}

pub fn draw_through(tab: BrowserTab, places: [Vec2]) {
  point_at(tab, places[0])
  tab.pointer_down()
  for place in places[1..] { point_at(tab, place) }
  tab.pointer_up()
}

// Opens a van's card, and reads the names of its stops.
pub fn round_of(tab: BrowserTab, van: Str) -> List<Text> {
  tab.click("{van} van")
  tab.texts(css(".call b"))
}

// Opens a van's card, and reads each of its stops with what's said beside it.
pub fn calls_of(tab: BrowserTab, van: Str) -> List<Text> {
  tab.click("{van} van")
  tab.texts(css(".call"))
}

// What the list says that a van is doing, without how long it has been at a stop.
pub fn errand(tab: BrowserTab, van: Str) -> Text {
  status = tab.texts(css(".van.flavor-{van.lower_ascii()} span")).join("")
  if status.cut_text(" at ").1 is some(park) { "at {park}" } else { status }
}

// Opens a park's card, clicks these controls on it, and closes it.
pub fn use_card(tab: BrowserTab, park: Str, controls: [Str]) {
  tab.click(park)
  for control in controls { tab.click(control) }
  tab.click("Close")
}

pub fn place_stop_at(tab: BrowserTab, place: Vec2) {
  tab.click("Place a stop")
  click_at(tab, place)
}

pub fn remove_stop(tab: BrowserTab, park: Str) {
  tab.click(park)
  tab.click("Remove stop")
  tab.click("Yes, remove it")
}

pub fn clear_island(tab: BrowserTab) {
  for control in ["Help", "Clear the island", "Yes, clear it"] { tab.click(control) }
}

// Presses Tab until a control has the focus, and then presses these keys.
pub fn tab_to(tab: BrowserTab, control: Str, keys: [Str]) {
  for _ in 0..40 {
    if not tab.is_focused(control) { tab.press("tab") }
  }

  expect tab.is_focused(control)
  for key in keys { tab.press(key) }
}

pub fn is_in_window(box: BoundingBox, width: Int, height: Int) -> Bool {
  0.0 <= box.x <= F64(width) - box.width and 0.0 <= box.y <= F64(height) - box.height
}
