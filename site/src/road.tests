test "a road goes around a park that's in its way, and is the same in both directions" {
  var town = Town()
  (west, east) = (Point { x: -500, y: 250 }, Point { x: 500, y: 250 })
  ends = [town.place_stop(west), town.place_stop(east)]
  town.set_round(:strawberry, ends)
  _ = town.place_stop(Point { x: 0, y: 330 })

  road = Road(town, :strawberry, west, east)
  expect road.at(0) == place_of(west) and road.at(1) == place_of(east)
  expect road.points().all(place => (place - shading.vec2(0, 330)).length() > 140)
  expect Road(town, :strawberry, east, west).handle == road.handle
}
