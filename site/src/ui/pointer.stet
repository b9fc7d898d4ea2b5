// Follows the mouse and the fingers on the island. It pans and zooms by itself, and says when a
// gesture has ended in something for the tool to act on.
import browser
import shading { Vec2, vec2 }
import extra/gestures { Pointers }
import ../sketch { Sketch }
import ./session

// A round that's being drawn, and the one pointer that's drawing it.
pub data Drawing { pointer: Int, sketch: Sketch }

// All that's known of the gesture that's under way.
pub data Gesture {
  pointers: Pointers = Pointers(),
  began_on_label: Bool = false,
  drawing: Drawing? = none,
}

pub type Ending = tap(Vec2) | tap_on_label(Vec2) | sketch(Sketch)

pub var gesture = Gesture {}

// A browser clicks a label after the pointer has lifted, and may do so at the end of a short drag
// too. So this is no part of the gesture, which is over by then.
var lifted_without_tap = false

pub fn place_under(event: PointerEvent) -> Vec2 {
  session.camera.to_island(vec2(F32(event.x), F32(event.y)))
}

// A second finger means a pinch, which rubs out what the first has drawn.
pub fn press(event: PointerEvent, has_pen: Bool) {
  if event.button != 0 { return }
  @gesture.pointers.press(event)
  @gesture.began_on_label = is_on_label(event)
  @gesture.drawing = if has_pen and @gesture.pointers.count() == 1 {
    Drawing { pointer: event.id, sketch: Sketch() }
  } else {
    none
  }

  extend_sketch(event)
}

pub fn move(event: PointerEvent) {
  extend_sketch(event)
  if @gesture.pointers.move(event) is some(motion) and @gesture.drawing is none {
    session.move_camera(motion)
  }
}

fn extend_sketch(event: PointerEvent) {
  if edit @gesture.drawing is some(drawing) and drawing.pointer == event.id {
    drawing.sketch.extend(session.world.town, place_under(event))
  }
}

pub fn lift(event: PointerEvent) -> Ending? {
  is_tap = @gesture.pointers.lift(event)
  @lifted_without_tap = not is_tap
  if @gesture.drawing?.pointer == event.id { return :sketch(try @gesture.drawing.take()?.sketch) }
  if not is_tap { return none }
  if @gesture.began_on_label { :tap_on_label(place_under(event)) } else { :tap(place_under(event)) }
}

pub fn cancel(event: PointerEvent) {
  @gesture.pointers.cancel(event)
  rub_out_sketch()
}

pub fn rub_out_sketch() { @gesture.drawing = none }

pub fn forget_gesture() { @gesture = Gesture {} }

// ## Labels

// The island has only its canvas and the labels.
fn is_on_label(event: PointerEvent) -> Bool {
  browser.event_of(event.handle)?.target?.as<HTMLCanvasElement>() is none
}

// Whether a label's click was meant as one. A click from the keys has no count.
pub fn is_meant(click: PointerEvent) -> Bool { click.click_count == 0 or not @lifted_without_tap }
