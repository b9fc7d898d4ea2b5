// The tool in hand, and what it does: look around, place a stop, or draw a round.
import widgets/toasts
import ../draw/paint { point_of }
import ../spots
import ../rules/point { Point }
import ../rules/town { Flavor }
import ../sketch { Sketch }
import ./pointer { Ending }
import ./session

pub type Tool = look | place | draw(Flavor)

pub var tool = Tool.look
pub var free_spots: List<Point> = []

pub fn pick_up(chosen: Tool) {
  @tool = chosen
  pointer.rub_out_sketch()
  @free_spots = if chosen == :place { spots.free_spots(session.world.town) } else { [] }
  if chosen != :look { session.select(:nothing) }
}

// The pen starts with the van that has the least to do.
pub fn pick_up_pen() {
  pick_up(:draw(Flavor.all.min_by(flavor => session.world.town.van(flavor).round.size) else :mint))
}

// Looking does nothing with a tap on a label, since the label's own click opens its card.
pub fn act_on(ending: Ending) {
  match @tool {
    :look => if ending is :tap(place) { session.select_at(place) }
    :place => if ending is :tap(place) | :tap_on_label(place) { place_stop(point_of(place)) }
    :draw(flavor) => if ending is :sketch(drawn) { draw_round(flavor, drawn) }
  }
}

pub fn place_stop(near: Point) {
  spot =
    spots.nearest(@free_spots, near) else return toasts.show("There's no room for a park there.")
  session.place_stop(spot)
  pick_up(:look)
}

fn draw_round(flavor: Flavor, drawn: Sketch) {
  if drawn.stops.is_empty() {
    return toasts.show("A round has to cross at least one park.")
  }

  session.draw_round(flavor, drawn.stops)
  pick_up(:look)
}
