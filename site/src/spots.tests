import math { tau }
import shading { direction }
import ./crowds { Crowds }
import ./draw/ground
import ./draw/paint { place_of }
import ./opening

test "the opening town has room for a few more parks, and a near miss finds it" {
  var crowds = Crowds(1), town = opening.town(edit crowds)
  expect nearest(free_spots(town), Point { x: -700, y: 80 }) is none

  for wish in [Point { x: 0, y: 420 }, Point { x: -200, y: 0 }, Point { x: 400, y: 30 }] {
    _ = town.place_stop(nearest(free_spots(town), wish) else panic("there's no room near {wish.x}"))
  }

  expect town.stops.size == 11
}

test "a step goes to the nearest spot that lies that way, and nowhere if there's none" {
  (near, far, aside) = (Point { x: 90, y: -80 }, Point { x: 300, y: 0 }, Point { x: 10, y: 20 })
  expect Way.all.map(way => next([far, aside, near], point.dairy, way)) == [none, near, none, aside]
}

test "however the parks stand, steps can reach every free spot" (wishes: [(i8, i8); 3]) {
  var crowds = Crowds(1), town = opening.town(edit crowds)
  for (x, y) in wishes {
    _ = town.place_stop(Point { x: Int(x) * 6, y: Int(y) * 3 }) catch _ { continue }
  }

  spots = free_spots(town)
  var reached = Set<Point>(), to_leave: List<Point> = [point.dairy]
  while to_leave.pop() is some(from) {
    for spot in Way.all.filter_map(way => next(spots, from, way)) {
      if not reached.has(spot) { to_leave.push(spot) }
      reached.add(spot)
    }
  }

  expect reached.size == spots.size
}

test "no spot's park reaches the beach that's drawn" {
  for spot in free_spots(Town()) {
    for k in 0..64 {
      edge = place_of(spot) + direction(F32(k) * tau / 64) * island.park_radius
      expect ground.beyond_grass(edge) < 0
    }
  }
}
