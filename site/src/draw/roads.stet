// Each round is a candy-striped road in its van's color. The automatic driver paves its road as
// it goes, and has a dotted track to each place that it could choose next.
import ../road { Road }
import ../rules/point { Point }
import ../rules/town { Flavor }
import ../world { World }
import ./paint { color_of, cream }
import ./strokes { Stroke }

const half_width: F32 = 6.5

pub fn strokes_of(world: World) -> List<Stroke> {
  var tracks = List<Stroke>(), curbs = List<Stroke>(), paving = List<Stroke>()
  for flavor in Flavor.all {
    for road in open_choices(world, flavor) { tracks.append(dots_along(road, flavor)) }
    for road in paved_roads(world, flavor) {
      curbs.append(strokes.along(road.points(), half_width + 3, cream))
      paving.append(strokes.along(road.points(), half_width, color_of(flavor), is_striped: true))
    }
  }

  tracks + curbs + paving
}

fn paved_roads(world: World, flavor: Flavor) -> List<Road> {
  (town, van) = (world.town, world.town.van(flavor))
  if not van.is_automatic {
    return world.layout.legs.filter(leg => leg.flavor == flavor).map(leg => leg.road)
  }

  var places = [point.dairy] + town.places_on(van.trail) + [van.at]
  if van.activity is :driving(trip) { places.push(trip.to) }

  // Redrawing can send a van along the same leg any number of times on one lap.
  var legs = List<(Point, Point)>()
  for k in 1..places.size {
    leg = (places[k - 1], places[k])
    if leg.0 != leg.1 and not legs.has(leg) { legs.push(leg) }
  }

  legs.map(((from, to)) => world.layout.road(town, flavor, from, to))
}

fn open_choices(world: World, flavor: Flavor) -> List<Road> {
  (town, van) = (world.town, world.town.van(flavor))
  if not van.is_automatic { return [] }

  // A van that's going home makes its next choice on a new lap.
  from = van.next_start()
  to_do = van.round.filter(id => van.is_going_home() or not van.done.has(id))
  places = town.places_on(to_do).filter(to => to != from)
  if places.is_empty() and from != point.dairy {
    return [world.layout.road(town, flavor, from, point.dairy)]
  }

  places.map(to => world.layout.road(town, flavor, from, to))
}

fn dots_along(road: Road, flavor: Flavor) -> List<Stroke> {
  var dots = List<Stroke>()
  count = ((road.to - road.from).length() / 17).to_int_clamped(1, 200)
  for k in 0..count {
    at = road.at(F32(k) / F32(count))
    dots.push(strokes.dot(at, 6, cream))
    dots.push(strokes.dot(at, 4.2, color_of(flavor)))
  }

  dots
}
