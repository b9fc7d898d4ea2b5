test "a stop is added between the two that it's nearest, and can be dropped again" {
  var town = Town()
  north = town.place_stop(Point { x: 300, y: -300 })
  south = town.place_stop(Point { x: 300, y: 300 })
  east = town.place_stop(Point { x: 600, y: 0 })
  town.set_round(:mint, [north, south])
  add_call(edit town, :mint, east)
  expect town.van(:mint).round == [north, east, south]

  drop_call(edit town, :mint, north)
  expect town.van(:mint).round == [east, south]
}
