import ../opening { Park }

test "a flag stands behind the last person that the rule allows" {
  var world = World()
  lido = Int(Park.lido)
  :serving(call) = world.town.van(:strawberry).activity else panic("it's stuck at the Lido")
  park = world.town.stops.get(lido) else panic("the Lido is open")
  everyone = flag_of(world, :strawberry) else panic("there's no flag")
  expect call.stop == lido and (everyone.at - paint.place_of(park.at)).length() > 60

  // Everyone who was there when the van came has long since been served.
  world.town.set_rule(lido, :those_present)
  expect flag_of(world, :strawberry) is none and flag_of(world, :mint) is none
}

test "under a fixed number, the flag is that many places back" {
  var world = World()
  kite_hill = Int(Park.kite_hill)
  :serving(call) = world.town.van(:blueberry).activity else panic("it's at Kite Hill")
  world.town.set_rule(kite_hill, :fixed(call.visit.sold + 5))
  park = world.town.stops.get(kite_hill) else panic("Kite Hill is open")
  flag = flag_of(world, :blueberry) else panic("there's no flag")
  expect (flag.at - vec2(0, 8) - Spiral(world, kite_hill, park).at(4.5)).length() < 3
}
