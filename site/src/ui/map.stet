// The canvas, and a label under each park.
import browser
import icons { Icon }
import shading { Vec2, vec2 }
import extra/gestures
import ../draw/marks
import ../draw/paint { cocoa, place_of, point_of }
import ../draw/strokes { Stroke }
import ../rules/island
import ../rules/stop { Stop, StopId }
import ./session
import ./words

pub var screen: HTMLCanvasElement? = none
var pointers = gestures.Pointers()

fn place_under(event: PointerEvent) -> Vec2 {
  session.camera.to_island(vec2(F32(event.x), F32(event.y)))
}

fn tap(place: Vec2) {
  session.select(
    if session.world.town.stop_at(point_of(place)) is some(id) { :stop(id) } else { :nothing }
  )
}

pub fn marks_on_ground() -> List<Stroke> {
  :stop(id) = session.selection else return []
  stop = session.world.town.stops.get(id) else return []
  marks.halo(place_of(stop.at), cocoa, F32(session.world.time))
}

pub view IslandMap() {
  <div
    class="map"
    on.wheel.prevent={session.move_camera(gestures.wheel(event, always_zooms: true))}
  >
    <canvas
      role="img"
      aria-label="An island of parks, where ice cream vans drive between spiral queues."
      on.mount={@screen = element}
      on.pointerdown={@pointers.press(event)}
      on.pointermove={if @pointers.move(event) is some(motion) { session.move_camera(motion) }}
      on.pointerup={if @pointers.lift(event) { tap(place_under(event)) }}
      on.pointercancel={@pointers.cancel(event)}
    ></canvas>
    for id, stop in session.world.town.stops key id { <Label id={id} stop={stop}/> }
  </div>
}

// A label is on the side of its park that faces away from the dairy, where there are fewer roads.
view Label(id: StopId, stop: Stop) {
  live side: F32 = if stop.at.y < 0 { -1 } else { 1 }
  live at = session.camera.to_window(place_of(stop.at) + vec2(0, @side * (island.park_radius - 6)))

  <button
    class="plain label"
    aria-label={stop.name}
    on.click={session.select(:stop(id))}
    class.above={@side < 0}
    style.left="{@at.x.round()}px"
    style.top="{@at.y.round()}px"
  >
    <b>{stop.name}</b>
    <span class="count"><Icon name={icons.users}/>"{stop.line.waiting.size}"</span>
    <small>{words.rule_in_brief(stop.rule)}</small>
  </button>
}
