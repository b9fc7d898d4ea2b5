// What the tool in hand draws over the island.
import shading { Rgb, Vec2 }
import ../draw/marks
import ../draw/paint { cocoa, color_of, cream, place_of }
import ../draw/strokes { Stroke }
import ../rules/stop { StopId }
import ../rules/town { Flavor }
import ../sketch { Sketch }
import ./aim
import ./pointer
import ./session
import ./tools

pub fn to_show() -> List<Stroke> {
  match tools.tool {
    :look => selection_marks()
    :place => spot_marks()
    :draw(flavor) => if pointer.gesture.drawing is some(drawing) {
      sketch_marks(drawing.sketch, flavor)
    } else {
      []
    }
  }
}

fn halo(place: Vec2, color: Rgb) -> List<Stroke> {
  marks.halo(place, color, F32(session.world.time))
}

fn halos(ids: [StopId], color: Rgb) -> List<Stroke> {
  session.world.town.places_on(ids).flat_map(at => halo(place_of(at), color))
}

fn selection_marks() -> List<Stroke> {
  match session.selection {
    :nothing => []
    :stop(id) => halos([id], cocoa)
    :van(flavor) => halos(session.world.town.van(flavor).round, color_of(flavor))
  }
}

fn spot_marks() -> List<Stroke> {
  dots = tools.free_spots.map(spot => strokes.dot(place_of(spot), 4.5, cream))
  spot = aim.spot_among(tools.free_spots) else return dots
  dots + halo(place_of(spot), cocoa)
}

fn sketch_marks(drawn: Sketch, flavor: Flavor) -> List<Stroke> {
  halos(drawn.stops, color_of(flavor))
    + strokes.along(drawn.trail, 12, cream)
    + strokes.along(drawn.trail, 8, color_of(flavor), is_striped: true)
}
