// What the pointer does on the island: look around, place a stop, or draw a round. The keys can
// place a stop too.
import shading { Rgb, Vec2, vec2 }
import extra/gestures
import widgets/toasts
import ../draw/marks
import ../draw/paint { cocoa, color_of, cream, place_of, point_of }
import ../draw/strokes { Stroke }
import ../plots { Way }
import ../rules/point { Point }
import ../rules/stop { StopId }
import ../rules/town { Flavor }
import ../sketch { Sketch }
import ./session

pub type Tool = look | place | draw(Flavor)

pub var tool = Tool.look
pub var free_plots: List<Point> = []
var pointers = gestures.Pointers()
var hovered: Vec2? = none
var sketch: Sketch? = none

// The pointer that was pressed last, which is the only one that can be drawing or tapping.
var latest_pointer: Int? = none

// A tap on a label is left to the label's click, which comes after the pointer has lifted.
var began_on_label = false
var was_tap = true

pub fn pick_up(chosen: Tool) {
  @tool = chosen
  @sketch = none
  @free_plots = if chosen == :place { plots.free_plots(session.world.town) } else { [] }
  if chosen != :look { session.select(:nothing) }
}

// The pen starts with the van that has the least to do.
pub fn pick_up_pen() {
  pick_up(:draw(Flavor.all.min_by(flavor => session.world.town.van(flavor).round.size) else :mint))
}

// ## The pointer

fn place_under(event: PointerEvent) -> Vec2 {
  session.camera.to_island(vec2(F32(event.x), F32(event.y)))
}

// A second finger means a pinch, which rubs out what the first has drawn.
pub fn press(event: PointerEvent, is_on_label: Bool) {
  if event.button != 0 { return }
  @pointers.press(event)
  @latest_pointer = event.id
  @began_on_label = is_on_label
  @sketch = if @tool is :draw(_) and @pointers.count() == 1 { Sketch() } else { none }
  extend_sketch(event)
}

pub fn move(event: PointerEvent) {
  @hovered = place_under(event)
  extend_sketch(event)
  if @pointers.move(event) is some(motion) and @sketch is none { session.move_camera(motion) }
}

pub fn lift(event: PointerEvent) {
  @was_tap = @pointers.lift(event)
  match @tool {
    :look => if @was_tap and not @began_on_label { session.select_at(place_under(event)) }
    :place => if @was_tap { place_stop(place_under(event)) }
    :draw(flavor) => if event.id == @latest_pointer { finish_sketch(flavor) }
  }
}

// A browser may click a label at the end of a short drag too. A click from the keys has no count.
pub fn click_label(event: PointerEvent, id: StopId) {
  if @was_tap or event.click_count == 0 { session.select(:stop(id)) }
}

pub fn cancel(event: PointerEvent) {
  @pointers.cancel(event)
  @sketch = none
}

pub fn leave() { @hovered = none }

pub fn forget_pointers() {
  @pointers = gestures.Pointers()
  @hovered = none
  @sketch = none
}

fn place_stop(near: Vec2) {
  plot = plots.nearest(@free_plots, point_of(near))
    else return toasts.show("There's no room for a park there.")
  session.place_stop(plot)
  pick_up(:look)
}

fn extend_sketch(event: PointerEvent) {
  if event.id != @latest_pointer { return }
  if edit @sketch is some(drawn) { drawn.extend(session.world.town, place_under(event)) }
}

fn finish_sketch(flavor: Flavor) {
  drawn = @sketch.take() else return
  if drawn.stops.is_empty() {
    return toasts.show("A round has to cross at least one park.")
  }

  session.draw_round(flavor, drawn.stops)
  pick_up(:look)
}

// ## The keys

// The plot that the pointer is near, or that the arrows have led to.
fn marked_plot() -> Point? { plots.nearest(@free_plots, point_of(try @hovered)) }

pub fn mark_next_plot(way: Way) {
  from = marked_plot() else session.middle_of_window()
  plot = plots.next(@free_plots, from, way) else return
  @hovered = place_of(plot)
  session.look_toward(plot)
}

pub fn place_on_marked_plot() {
  if marked_plot() is some(plot) { place_stop(place_of(plot)) }
}

// ## What the tool shows

pub fn marks_to_show() -> List<Stroke> {
  match @tool {
    :look => selection_marks()
    :place => plot_marks()
    :draw(flavor) => if @sketch is some(drawn) { sketch_marks(drawn, flavor) } else { [] }
  }
}

fn halo(place: Vec2, color: Rgb) -> List<Stroke> {
  marks.halo(place, color, F32(session.world.time))
}

fn halos(ids: [StopId], color: Rgb) -> List<Stroke> {
  session.world.town.places_on(ids).flat_map(at => halo(place_of(at), color))
}

fn selection_marks() -> List<Stroke> {
  match session.selection {
    :nothing => []
    :stop(id) => halos([id], cocoa)
    :van(flavor) => halos(session.world.town.van(flavor).round, color_of(flavor))
  }
}

fn plot_marks() -> List<Stroke> {
  dots = @free_plots.map(plot => strokes.dot(place_of(plot), 4.5, cream))
  plot = marked_plot() else return dots
  dots + halo(place_of(plot), cocoa)
}

fn sketch_marks(drawn: Sketch, flavor: Flavor) -> List<Stroke> {
  halos(drawn.stops, color_of(flavor))
    + strokes.along(drawn.trail, 12, cream)
    + strokes.along(drawn.trail, 8, color_of(flavor), is_striped: true)
}
