import ./routing
import ./rules/stop { Ring }

test "the strawberry van is stuck at the Lido, and the rest of its round waits" {
  var crowds = Crowds(1)
  found = town(edit crowds)
  expect found.van(:strawberry).stop() == Int(Park.lido)
  expect found.stops.all((_, park) => park.rings.size >= 4)

  bandstand = found.stops.get(Int(Park.bandstand)) else panic("no bandstand")
  expect bandstand.line.longest_wait(found.now) > day.hour
}

// Runs the town until Mint has come to the Lido and gone, and returns the Lido's rings.
fn rings_after_mint(edit found: Town, edit crowds: Crowds) -> List<Ring> {
  lido = Int(Park.lido)
  loop {
    was_there = found.van(:mint).stop() == lido
    crowds.arrive(edit found)
    _ = found.tick()
    if was_there and found.van(:mint).stop() is none { break }
  }

  found.stops.get(lido)?.rings else panic("the Lido is there")
}

test "when Mint helps at the Lido, each van's ring has the people that it served" {
  var crowds = Crowds(1)
  var found = town(edit crowds)
  routing.add_call(edit found, :mint, Int(Park.lido))
  [.., strawberry, mint] = rings_after_mint(edit found, edit crowds) else panic("too few rings")
  expect day.clock_text(found.now) == "Day 2, 3:38 pm"
  expect strawberry.served == 515 and (strawberry.mean_wait() - 12 * 60).abs() < 30
  expect (mint.served, mint.mean_wait()) == (73, 447)

  var newest = mint
  while day.hour_at(found.now) < 17.0 {
    newest = rings_after_mint(edit found, edit crowds).last() else panic("there's no ring")
  }

  expect day.clock_text(found.now) == "Day 2, 5:07 pm"
  expect (newest.served, newest.mean_wait() / 60) == (306, 11)
}
