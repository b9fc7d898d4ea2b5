// Each round is a candy-striped road in its van's color. The automatic driver has a dotted track
// for every drive that it could make, and paves those that it has chosen on this lap.
import ../layout { Leg }
import ../road { Road }
import ../rules/point
import ../rules/town { Flavor }
import ../world { World }
import ./paint { color_of, cream }
import ./strokes { Stroke }

const half_width: F32 = 6.5

pub fn strokes_of(world: World) -> List<Stroke> {
  var tracks = List<Stroke>(), curbs = List<Stroke>(), paving = List<Stroke>()
  for leg in world.layout.legs {
    if world.town.van(leg.flavor).is_automatic { tracks.append(dots_along(leg)) }
  }

  for flavor in Flavor.all {
    for road in paved_roads(world, flavor) {
      curbs.append(strokes.along(road.points(), half_width + 3, cream))
      paving.append(strokes.along(road.points(), half_width, color_of(flavor), is_striped: true))
    }
  }

  tracks + curbs + paving
}

fn paved_roads(world: World, flavor: Flavor) -> List<Road> {
  (town, van) = (world.town, world.town.van(flavor))
  if not van.is_automatic {
    return world.layout.legs.filter(leg => leg.flavor == flavor).map(leg => leg.road)
  }

  var places = [point.dairy] + town.places_on(van.visited)
  if places.last() != van.at { places.push(van.at) }
  if van.activity is :driving(trip) { places.push(trip.to) }
  List.filled_by(places.size - 1, k => world.layout.road(town, flavor, places[k], places[k + 1]))
}

// The two directions share a road, so only one of them is dotted.
fn dots_along(leg: Leg) -> List<Stroke> {
  var dots = List<Stroke>()
  if (leg.from.x, leg.from.y) > (leg.to.x, leg.to.y) { return dots }
  count = leg.from.distance_to(leg.to) / 17
  for k in 0..count {
    at = leg.road.at(F32(k) / F32(count))
    dots.push(strokes.dot(at, 5, cream))
    dots.push(strokes.dot(at, 3.2, color_of(leg.flavor)))
  }

  dots
}
