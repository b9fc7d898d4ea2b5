test "a stop is added between the two that it's nearest, and can be dropped again" {
  var town = Town()
  north = town.place_stop(Point { x: 300, y: -300 })
  south = town.place_stop(Point { x: 300, y: 300 })
  east = town.place_stop(Point { x: 600, y: 0 })
  town.set_round(:mint, [north, south])
  add_call(edit town, :mint, east)
  expect town.van(:mint).round == [north, east, south]

  drop_call(edit town, :mint, north)
  expect town.van(:mint).round == [east, south]
}

test "a new stop joins the round that passes nearest, unless a van has nothing to do" {
  var town = Town()
  west = town.place_stop(Point { x: -600, y: 0 })
  for flavor in Flavor.all { town.set_round(flavor, [west]) }
  town.set_round(:mango, [town.place_stop(Point { x: 600, y: 0 })])
  id = town.place_stop(Point { x: 300, y: 100 })
  find_van_for(edit town, id)
  expect Flavor.all.filter(flavor => town.van(flavor).round.has(id)) == [Flavor.mango]

  town.set_round(:blueberry, [])
  other = town.place_stop(Point { x: -300, y: 0 })
  find_van_for(edit town, other)
  expect town.van(:blueberry).round == [other]
}
