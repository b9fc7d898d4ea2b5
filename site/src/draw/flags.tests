import ../opening { Park }
import ../rules/helpers {
  Event, apply, bring, busy_town, one_stop_town, only_stop, run_until, send, stop_of,
}
import ../rules/town { Town }
import ../rules/visit { Rule }

test "a flag stands behind the last person that the rule allows" {
  var world = World()
  lido = Int(Park.lido)
  :serving(visit) = world.town.van(:strawberry).activity else panic("it's stuck at the Lido")
  park = world.town.stops.get(lido) else panic("the Lido is there")
  everyone = flag_of(world, :strawberry) else panic("there's no flag")
  expect visit.stop == lido and (everyone.at - paint.place_of(park.at)).length() > 60

  // Everyone who was there when the van came has long since been served.
  world.town.set_rule(lido, :those_present)
  expect flag_of(world, :strawberry) is none and flag_of(world, :mint) is none
}

test "under a fixed number, the flag is that many places back" {
  var world = World()
  kite_hill = Int(Park.kite_hill)
  :serving(visit) = world.town.van(:blueberry).activity else panic("it's at Kite Hill")
  world.town.set_rule(kite_hill, :fixed(visit.sold + 5))
  park = world.town.stops.get(kite_hill) else panic("Kite Hill is there")
  flag = flag_of(world, :blueberry) else panic("there's no flag")
  expect (flag.at - vec2(0, 8) - Spiral(world, kite_hill, park).at(4.5)).length() < 3
}

// ## The flags at a stop that vans share

// For each flag that's drawn, how many people are before it. They must all have reached their
// places.
fn marked(town: Town) -> List<Int> {
  var world = World.empty()
  world.town = town
  coil = Spiral(world, only_stop, stop_of(town))
  behind =
    List.filled_by(stop_of(town).line.waiting.size, ahead => coil.at(F32(ahead) + 0.6) + vec2(0, 8))
  figures_of(world).map(flag => {
    1
      + (behind.find_where(place => (place - flag.at).length() < 0.1)
        else panic("it's behind nobody"))
  })
}

test "two vans with a fixed number flag the last person whom they'll serve between them" {
  for (people, last) in [(60, 30), (20, 20)] {
    var town = one_stop_town(:fixed(15), people)
    for flavor in [Flavor.strawberry, Flavor.mint] { send(edit town, flavor, 0) }
    run_until(edit town, 202)
    expect marked(town) == [last, last]
  }
}

test "a van moves the flags only once it has arrived, and has none after its last cone" {
  var town = one_stop_town(:fixed(15), 60)
  send(edit town, :strawberry, 0)
  send(edit town, :mint, 100)
  run_until(edit town, 301)
  expect marked(town) == [8]

  run_until(edit town, 302)
  expect marked(town) == [23, 23]

  // Strawberry is handing over its fifteenth cone, and Mint has sold eight.
  run_until(edit town, 413)
  expect marked(town) == [7]
}

test "a van that's past a lowered number takes nothing from another's share" {
  var town = one_stop_town(:fixed(15), 60)
  send(edit town, :strawberry, 0)
  send(edit town, :mint, 100)
  run_until(edit town, 303)
  town.set_rule(only_stop, :fixed(4))
  expect marked(town) == [3]
}

test "under the other rules, each van flags the last person whom its own rule allows" {
  var town = one_stop_town(:those_present, 40)
  send(edit town, :strawberry, 0)
  send(edit town, :mint, 100)
  run_until(edit town, 210)
  bring(edit town, 6)
  run_until(edit town, 302)
  expect marked(town) == [33, 39]

  town.set_rule(only_stop, :until_empty)
  expect marked(town) == [39, 39]
}

// How many people the vans that are at the stop will serve before they've all left, if no other
// person or van comes.
fn still_to_be_served(town: Town) -> Int {
  var stops = copy town.stops, vans = town.vans.filter(van => van.stop() == only_stop)
  var now = town.now, served = 0
  while not vans.is_empty() {
    now += 1
    for edit van in vans {
      if van.step(edit stops, [], now) is not none { served += 1 }
    }

    vans.retain(van => van.stop() == only_stop)
  }

  served
}

test "everyone before the farthest flag will be served, and nobody behind it" (
  rule: Rule,
  people: u8,
  gaps: [u8; 4],
  events: [(Event, u8)],
) {
  var town = busy_town(rule, people, gaps)
  for (event, seconds) in events {
    apply(edit town, event)

    // Newcomers take 90 seconds to reach their places.
    run_until(edit town, town.now + Int(seconds) + (if event is :crowd(_) { 90 } else { 0 }))
    expect (marked(town).max() else 0) == still_to_be_served(town)
  }
}

test "a flag that has its person to itself stands upright, among the people" {
  var world = World()
  world.advance(1.0, 1)
  expect not figures_of(world).is_empty()
  expect figures_of(world).all(flag => flag.tilt == 0 and flag.facing == 1 and not flag.is_in_front)
}
