import math { tau }
import shading { direction }
import ./crowds { Crowds }
import ./draw/ground
import ./draw/paint { place_of }
import ./opening

test "the opening town has room for a few more parks, and a near miss finds it" {
  var crowds = Crowds(1), town = opening.town(edit crowds)
  expect nearest(free_plots(town), Point { x: -700, y: 80 }) is none

  for wish in [Point { x: 0, y: 420 }, Point { x: -200, y: 0 }, Point { x: 400, y: 30 }] {
    _ = town.place_stop(nearest(free_plots(town), wish) else panic("there's no room near {wish.x}"))
  }

  expect town.stops.size == 11
}

test "a step goes to the nearest plot that lies that way, and nowhere if there's none" {
  (near, far, aside) = (Point { x: 90, y: -80 }, Point { x: 300, y: 0 }, Point { x: 10, y: 20 })
  expect Way.all.map(way => next([far, aside, near], point.dairy, way)) == [none, near, none, aside]
}

test "however the parks stand, steps can reach every free plot" (wishes: [(i8, i8); 3]) {
  var crowds = Crowds(1), town = opening.town(edit crowds)
  for (x, y) in wishes {
    _ = town.place_stop(Point { x: Int(x) * 6, y: Int(y) * 3 }) catch _ { continue }
  }

  plots = free_plots(town)
  var reached = Set<Point>(), to_leave: List<Point> = [point.dairy]
  while to_leave.pop() is some(from) {
    for plot in Way.all.filter_map(way => next(plots, from, way)) {
      if not reached.has(plot) { to_leave.push(plot) }
      reached.add(plot)
    }
  }

  expect reached.size == plots.size
}

test "no plot's park reaches the beach that's drawn" {
  for plot in free_plots(Town()) {
    for k in 0..64 {
      edge = place_of(plot) + direction(F32(k) * tau / 64) * island.park_radius
      expect ground.beyond_grass(edge) < 0
    }
  }
}
