// Where a new stop would go. The pointer and the arrows move the same aim, so that either can take
// over from the other.
import shading { Vec2 }
import ../draw/paint { place_of, point_of }
import ../spots { Way }
import ../rules/point { Point }
import ./session

// It's none once the pointer has left the island, until it's back or an arrow is pressed.
var aim: Vec2? = none

pub fn move_to(place: Vec2) { @aim = place }

pub fn clear() { @aim = none }

// Goes to the next of these spots, and brings it into view.
pub fn step(free: [Point], way: Way) {
  from = spot_among(free) else session.middle_of_window()
  spot = spots.next(free, from, way) else return
  @aim = place_of(spot)
  session.look_toward(spot)
}

// The one that's aimed at, if any is near enough.
pub fn spot_among(free: [Point]) -> Point? { spots.nearest(free, point_of(try @aim)) }
