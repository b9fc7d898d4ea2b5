test "everyone who's waiting is drawn, along with those who have just been served" {
  var world = World()
  world.advance(2.0, 1)
  drawn = figures_of(world)
  waiting = world.town.stops.values().sum(park => park.line.waiting.size)
  expect drawn.count(figure => figure.kind == :customer) == waiting
  expect drawn.count(figure => figure.kind == :stroller) >= 160 / 15
}
