import ./rules/point { Point }

fn people_at(town: Town, id: StopId) -> Int {
  park = town.stops.get(id) else panic("no such stop")
  park.line.waiting.size + park.walked_on
}

fn run(edit crowds: Crowds, edit town: Town, seconds: Int) {
  for _ in 0..seconds {
    crowds.arrive(edit town)
    _ = town.tick()
  }
}

test "at the height of the afternoon, each park gets about its popularity in an hour" {
  var town = Town(), crowds = Crowds(1)
  run(edit crowds, edit town, 2 * day.hour)
  (quiet, busy) =
    (town.place_stop(Point { x: 400, y: 0 }), town.place_stop(Point { x: -400, y: 0 }))
  town.set_popularity(busy, 300)
  run(edit crowds, edit town, 2 * day.hour)
  expect 80 < people_at(town, quiet) < 120 and 550 < people_at(town, busy) < 650
}

test "a party is thirty people" {
  var town = Town(), crowds = Crowds(1)
  id = town.place_stop(Point { x: 400, y: 0 })
  town.set_popularity(id, 0)
  crowds.send_party(id)
  run(edit crowds, edit town, 600)
  expect people_at(town, id) == 30
}

test "a park gets its people even when the others draw more than one a second" {
  var town = Town(), crowds = Crowds(1)
  run(edit crowds, edit town, 2 * day.hour)
  for x in [-600, -300] {
    town.set_popularity(town.place_stop(Point { x, y: 0 }), 1900)
  }

  last = town.place_stop(Point { x: 400, y: 0 })
  run(edit crowds, edit town, 2 * day.hour)
  expect 80 < people_at(town, last) < 120
}
