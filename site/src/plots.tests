import ./crowds { Crowds }
import ./opening

test "the opening town has room for a few more parks, and a near miss finds it" {
  var crowds = Crowds(1), town = opening.town(edit crowds)
  expect nearest(free_plots(town), Point { x: -700, y: 80 }) is none

  for wish in [Point { x: 0, y: 420 }, Point { x: -200, y: 0 }, Point { x: 400, y: 30 }] {
    _ = town.place_stop(nearest(free_plots(town), wish) else panic("there's no room near {wish.x}"))
  }

  expect town.stops.size == 11
}
