// A stop this far east of the dairy, where people came at these times.
fn stop_at(x: Int, arrivals: [Int]) -> Stop {
  var stop = Stop { name: "Park", at: Point { x, y: 0 } }
  for now in arrivals { stop.admit(now) }
  stop
}

fn numbered(list: [Stop]) -> Map<StopId, Stop> {
  var stops = Map<StopId, Stop>()
  for id, stop in list { stops[id] = stop }
  stops
}

test "a round is followed as it was drawn, through empty stops and past removed ones" {
  stops = numbered([stop_at(100, []), stop_at(200, [0]), stop_at(300, [])])
  expect next_as_drawn([2, 7, 0, 1], [], stops) == 2
  expect next_as_drawn([2, 7, 0, 1], [2], stops) == 0
  expect next_as_drawn([2, 7, 0, 1], [2, 0, 1], stops) is none
}

test "the automatic driver takes neither the nearest, the longest queue nor the most waiting" {
  nearest = stop_at(200, [900])
  longest = stop_at(400, [990, 990, 990, 990])
  most_waiting = stop_at(1200, [0, 0])
  best = stop_at(400, [0])
  stops = numbered([nearest, longest, most_waiting, best])
  expect next_by_waiting([0, 1, 2, 3], [], stops, point.dairy, 1000) == 3
  expect next_by_waiting([0, 1, 2, 3], [3], stops, point.dairy, 1000) == 2
  expect next_by_waiting([0, 1, 2, 3], [3], stops, Point { x: 210, y: 0 }, 1000) == 0
}

test "the automatic driver passes over an empty stop, but not one where someone has just come" {
  stops = numbered([stop_at(100, []), stop_at(5000, [1000])])
  expect next_by_waiting([0, 1], [], stops, point.dairy, 1000) == 1
  expect next_by_waiting([0, 1], [1], stops, point.dairy, 1000) is none
}

test "the automatic driver looks beyond a stop that was removed" {
  expect next_by_waiting([7, 0], [], numbered([stop_at(100, [0])]), point.dairy, 60) == 0
}

test "a tie goes to the stop that was drawn first" {
  stops = numbered([stop_at(300, [0]), stop_at(-300, [0])])
  expect next_by_waiting([1, 0], [], stops, point.dairy, 60) == 1
}

test "the automatic driver passes over a taken stop, and a tie goes to the first of the rest" {
  stops =
    numbered([stop_at(100, [0, 0]), stop_at(300, [0]), stop_at(-300, [0]), stop_at(900, [60])])
  for (taken, chosen) in [([7], 0), ([0], 2), ([0, 2], 1), ([2, 1, 0], 3)] {
    expect next_around_others([3, 2, 1, 0], [], taken, stops, point.dairy, 60) == chosen
  }
}

test "when people wait only at stops that are taken, the automatic driver goes to the best one" {
  stops = numbered([stop_at(100, []), stop_at(100, [0]), stop_at(300, [0]), stop_at(200, [0])])
  expect next_around_others([0, 1, 2, 3], [1], [2, 3], stops, point.dairy, 60) == 3
  expect next_around_others([0, 1, 2, 3], [1, 2, 3], [0, 2], stops, point.dairy, 60) is none
}
