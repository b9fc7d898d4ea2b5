test "the strawberry van is stuck at the Lido, and the rest of its round waits" {
  var crowds = Crowds(1)
  found = town(edit crowds)
  expect found.van(:strawberry).stop() == Int(Park.lido)
  expect found.stops.all((_, park) => park.rings.size >= 4)

  bandstand = found.stops.get(Int(Park.bandstand)) else panic("no bandstand")
  expect bandstand.line.longest_wait(found.now) > day.hour
}
