import shading { vec2 }

test "the automatic driver has paved its way so far, and has a track to each stop that's left" {
  world = World()
  bowling_green = vec2(350, 300)
  expect paved_roads(world, :mango).map(road => road.to) == [bowling_green]
  expect open_choices(world, :mango).map(road => (road.from, road.to))
    == [(bowling_green, vec2(560, -210)), (bowling_green, vec2(650, 130))]
}

test "drawing a round again leaves the paved way as it was, and dots a track to each stop" {
  var world = World()
  world.town.set_automatic(:strawberry, true)
  world.town.draw_round(:strawberry, copy world.town.van(:strawberry).round)
  (duck_pond, lido, bandstand) = (vec2(-480, -230), vec2(-660, 80), vec2(-400, 290))
  expect paved_roads(world, :strawberry).map(road => road.to) == [duck_pond, lido]
  expect open_choices(world, :strawberry).map(road => road.to) == [duck_pond, bandstand]
}

test "a van that's kept out by redrawing paves each leg once" {
  var world = World()
  round = copy world.town.van(:mango).round
  while world.town.van(:mango).trail.size < 100 {
    world.town.draw_round(:mango, round)
    world.advance(1.0, 1)
  }

  // There's the leg from the dairy, and one each way between each two of its three stops.
  ends = paved_roads(world, :mango).map(road => (road.from, road.to))
  expect 3 <= ends.size <= 7
  for k, (from, to) in ends { expect from != to and not ends[..k].has((from, to)) }
}

test "any other driver has its whole round paved, and no tracks" {
  world = World()
  expect paved_roads(world, :blueberry).map(road => road.to)
    == [vec2(-150, -320), vec2(200, -320), vec2(0, 0)]
  expect open_choices(world, :blueberry).is_empty() and paved_roads(world, :mint).is_empty()
}

test "an automatic driver who's heading home has a track from the dairy to each of its stops" {
  var world = World()
  while not world.town.van(:mango).is_going_home() { world.advance(0.1, 1) }
  expect open_choices(world, :mango).map(road => (road.from, road.to))
    == [vec2(560, -210), vec2(650, 130), vec2(350, 300)].map(to => (vec2(0, 0), to))
}

// How popular each of Mango's three parks is. A quiet one is often passed over.
test "the stop that an automatic driver chooses has had a track ever since its last choice" (
  popularities: [u8; 3],
) {
  var world = World()
  for k, id in copy world.town.van(:mango).round {
    world.town.set_popularity(id, Int(popularities[k]) / 4)
  }

  // These are the places that have had a track all along.
  var dotted = open_choices(world, :mango).map(road => road.to)
  for _ in 0..400 {
    before = copy world.town.van(:mango).activity
    world.advance(0.125, 1)
    (activity, tracks) =
      (world.town.van(:mango).activity, open_choices(world, :mango).map(road => road.to))
    if activity != before and activity is :driving(trip) {
      expect trip.stop is none or dotted.has(paint.place_of(trip.to))
      dotted = tracks
    } else {
      dotted.retain(place => tracks.has(place))
    }
  }
}
