// The canvas, and a label under each park.
import browser
import icons { Icon }
import shading { vec2 }
import extra/gestures
import ../draw/paint { place_of }
import ../rules/island
import ../rules/stop { Stop }
import ./session
import ./words

pub var screen: HTMLCanvasElement? = none
var pointers = gestures.Pointers()

pub view IslandMap() {
  <div
    class="map"
    on.wheel.prevent={session.move_camera(gestures.wheel(event, always_zooms: true))}
  >
    <canvas
      role="img"
      aria-label="An island of parks, where ice cream vans drive between spiral queues."
      on.mount={@screen = element}
      on.pointerdown={@pointers.press(event)}
      on.pointermove={if @pointers.move(event) is some(motion) { session.move_camera(motion) }}
      on.pointerup={@pointers.lift(event)}
      on.pointercancel={@pointers.cancel(event)}
    ></canvas>
    for id, stop in session.world.town.stops key id { <Label stop={stop}/> }
  </div>
}

// A label is on the side of its park that faces away from the dairy, where there are fewer roads.
view Label(stop: Stop) {
  live side: F32 = if stop.at.y < 0 { -1 } else { 1 }
  live at = session.camera.to_window(place_of(stop.at) + vec2(0, @side * (island.park_radius - 6)))

  <div
    class="label"
    class.above={@side < 0}
    style.left="{@at.x.round()}px"
    style.top="{@at.y.round()}px"
  >
    <b>{stop.name}</b>
    <span class="count"><Icon name={icons.users}/>"{stop.line.waiting.size}"</span>
    <small>{words.rule_in_brief(stop.rule)}</small>
  </div>
}
