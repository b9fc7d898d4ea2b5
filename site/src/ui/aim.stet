// Where a new stop would go. The pointer and the arrows move the same aim, so that either can take
// over from the other.
import shading { Vec2 }
import ../draw/paint { place_of, point_of }
import ../plots { Way }
import ../rules/point { Point }
import ./session

// It's none once the pointer has left the island, until it's back or an arrow is pressed.
var aim: Vec2? = none

pub fn move_to(place: Vec2) { @aim = place }

pub fn clear() { @aim = none }

// Goes to the next of these plots, and brings it into view.
pub fn step(free: [Point], way: Way) {
  from = plot_among(free) else session.middle_of_window()
  plot = plots.next(free, from, way) else return
  @aim = place_of(plot)
  session.look_toward(plot)
}

// The one that's aimed at, if any is near enough.
pub fn plot_among(free: [Point]) -> Point? { plots.nearest(free, point_of(try @aim)) }
