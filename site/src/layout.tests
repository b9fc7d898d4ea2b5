import ./world { World }

test "no van's road hides another's between the same two places" {
  var town = World().town
  maze = town.place_stop(Point { x: -24, y: 322 })
  town.set_round(:mint, [maze, 1, 0, 2])
  legs = Layout(town).legs
  for leg in legs {
    twins = legs.filter(
      other => other.flavor != leg.flavor and other.from == leg.to and other.to == leg.from
    )
    expect twins.all(twin => (twin.road.at(0.5) - leg.road.at(0.5)).length() > 13)
  }
}
