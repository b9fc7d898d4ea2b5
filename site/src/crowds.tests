import ./rules/point { Point }

fn people_at(town: Town, id: StopId) -> Int {
  park = town.stops.get(id) else panic("no such stop")
  park.line.waiting.size + park.found_full
}

fn run(edit crowds: Crowds, edit town: Town, seconds: Int) {
  for _ in 0..seconds {
    crowds.arrive(edit town)
    _ = town.tick()
  }
}

test "at the height of the afternoon, each park gets about its popularity in an hour" {
  var town = Town(), crowds = Crowds(1)
  run(edit crowds, edit town, 2 * day.hour)
  (quiet, busy) =
    (town.place_stop(Point { x: 400, y: 0 }), town.place_stop(Point { x: -400, y: 0 }))
  town.set_popularity(busy, 300)
  run(edit crowds, edit town, 2 * day.hour)
  expect 80 < people_at(town, quiet) < 120 and 550 < people_at(town, busy) < 650
}

test "a party is thirty people" {
  var town = Town(), crowds = Crowds(1)
  id = town.place_stop(Point { x: 400, y: 0 })
  town.set_popularity(id, 0)
  crowds.send_party(id)
  run(edit crowds, edit town, 600)
  expect people_at(town, id) == 30
}

test "a park gets its people even when the others draw more than one a second" {
  var town = Town(), crowds = Crowds(1)
  run(edit crowds, edit town, 2 * day.hour)
  for x in [-600, -300] {
    town.set_popularity(town.place_stop(Point { x, y: 0 }), 1900)
  }

  last = town.place_stop(Point { x: 400, y: 0 })
  run(edit crowds, edit town, 2 * day.hour)
  expect 80 < people_at(town, last) < 120
}

test "parties that are sent together each come in full, and only to their own park" {
  var town = Town(), crowds = Crowds(1)
  var ids = List<StopId>()
  for x in [-600, -300, 300, 600] { ids.push(town.place_stop(Point { x, y: 0 })) }
  for id in ids { town.set_popularity(id, 0) }
  for id in [ids[0], ids[1], ids[3]] { crowds.send_party(id) }
  run(edit crowds, edit town, 20)
  crowds.send_party(ids[1])

  // The rest of this party goes home, and not to the stop that takes its place.
  town.remove_stop(ids[3])
  ids[3] = town.place_stop(Point { x: 600, y: 0 })
  town.set_popularity(ids[3], 0)
  run(edit crowds, edit town, 600)
  expect ids.map(id => people_at(town, id)) == [30, 60, 0, 0]
}

test "late in the evening, a park gets three tenths of its popularity" {
  var town = Town(), crowds = Crowds(1)
  run(edit crowds, edit town, 7 * day.hour)
  id = town.place_stop(Point { x: 400, y: 0 })
  town.set_popularity(id, 300)
  run(edit crowds, edit town, 2 * day.hour)
  expect 150 < people_at(town, id) < 210
}
