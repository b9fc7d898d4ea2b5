// The canvas, and a label for each park.
import browser
import icons { Icon }
import page
import shading { vec2 }
import extra/gestures
import ../draw/paint { place_of }
import ../rules/island
import ../rules/stop { Stop, StopId }
import ./aim
import ./commands
import ./pointer
import ./session
import ./tools
import ./words

pub var screen: HTMLCanvasElement? = none

pub view IslandMap() {
  <div
    class="map"
    class.is-far={session.camera.scale() < 0.45}
    class.has-tool={tools.tool != :look}
    on.wheel.prevent={session.move_camera(gestures.wheel(event, always_zooms: true))}
    on.pointerdown={pointer.press(event, has_pen: tools.tool is :draw(_))}
    on.pointermove={
      aim.move_to(pointer.place_under(event))
      pointer.move(event)
    }
    on.pointerup={if pointer.lift(event) is some(ending) { tools.act_on(ending) }}
    on.pointercancel={pointer.cancel(event)}
    on.pointerleave={aim.clear()}
  >
    <canvas
      role="img"
      aria-label="An island of parks, where ice cream vans drive between spiral queues."
      tabindex="0"
      autofocus={tools.tool == :place}
      on.keydown={commands.steer(event)}
      on.mount={@screen = element}
      on.touchend={end_touch(event)}
    ></canvas>
    for id, stop in session.world.town.stops key id { <Label id={id} stop={stop}/> }
  </div>
}

// A browser follows a tap with a click, on whatever is under the finger by then. The island has
// already acted on the tap, so it wants nothing from that click but the focus.
fn end_touch(event: BasicEvent) {
  event.prevent_default()
  if @screen is some(canvas) { canvas.focus(focus_visible: false) }
}

// A tap gives a label the focus too, but only the keys make that visible.
fn follow_keys() {
  box = page.rect(".label:focus-visible") else return
  session.show_label(vec2(F32(box.x), F32(box.y)), vec2(F32(box.width), F32(box.height)))
}

// A label is on the side of its park that faces away from the dairy, where there are fewer roads.
view Label(id: StopId, stop: Stop) {
  live side: F32 = if stop.at.y < 0 { -1 } else { 1 }
  live at = session.camera.to_window(place_of(stop.at) + vec2(0, @side * (island.park_radius - 6)))

  <button
    class="plain label"
    aria-label={stop.name}
    disabled={tools.tool != :look}
    on.click={if pointer.is_meant(event) { session.select(:stop(id)) }}
    on.focus={follow_keys()}
    class.above={@side < 0}
    style.left="{@at.x.round()}px"
    style.top="{@at.y.round()}px"
  >
    <b>{stop.name}</b>
    <span class="count"><Icon name={icons.users}/>"{stop.line.waiting.size}"</span>
    <small>{words.rule_in_brief(stop.rule)}</small>
  </button>
}
