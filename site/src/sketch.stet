// A round that's being drawn by hand. It calls at each park whose lawn the line crosses.
import shading { Vec2 }
import ./draw/paint { line, place_of }
import ./draw/rings { lawn_radius }
import ./rules/stop { StopId }
import ./rules/town { Town }

pub type Sketch { pub readonly trail: List<Vec2> = [], pub readonly stops: List<StopId> = [] }

pub fn Sketch.new() -> Sketch { Sketch {} }

// A quick hand can cross several lawns between two of the pointer's events.
pub fn Sketch.extend(edit self, town: Town, to: Vec2) {
  from = @trail.last() else to
  var crossed = List<(StopId, F32)>()
  for id, stop in town.stops {
    center = place_of(stop.at)
    if line(center, from, to) < lawn_radius and not @stops.has(id) {
      crossed.push((id, (center - from).dot(to - from)))
    }
  }

  for (id, _) in crossed.sorted_by(((_, along)) => along) { @stops.push(id) }

  @trail.push(to)
}
