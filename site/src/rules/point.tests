import ./island { half_height, half_width }

fn is_rounded_down_distance(meters: Int, from: Point, to: Point) -> Bool {
  squared = (to.x - from.x).pow(2) + (to.y - from.y).pow(2)
  meters >= 0 and meters.pow(2) <= squared < (meters + 1).pow(2)
}

// The proofs about drives and the automatic driver take distances on trust, so this leaves out
// none.
test "the distance from each corner to every place on the island is exact, rounded down" {
  set_time_limit(2m)
  for (east, south) in [(1, 1), (1, -1), (-1, 1), (-1, -1)] {
    from = Point { x: east * half_width, y: south * half_height }
    for x in -half_width..=half_width {
      for y in -half_height..=half_height {
        to = Point { x, y }
        expect is_rounded_down_distance(from.distance_to(to), from, to)
      }
    }
  }
}

test "a drive takes a second for each two meters, and one more" {
  expect Point { x: 100, y: -100 }.seconds_to(Point { x: -200, y: 300 }) == 251
  expect dairy.seconds_to(dairy) == 1
}
