import ./helpers {
  Event, apply, bring, busy_town, one_stop_town, only_stop, run_until, send, stop_of,
}
import ./stop { Ring }

const east = Point { x: 400, y: 0 }
const west = Point { x: -400, y: 0 }

test "a stop needs room on the grass" {
  var town = Town()
  _ = town.place_stop(east)
  expect town.place_stop(Point { x: 400, y: 279 }) fails Refusal.too_close
  expect town.place_stop(Point { x: 800, y: 0 }) fails Refusal.off_the_grass
  expect town.place_stop(Point { x: 0, y: 150 }) fails Refusal.off_the_grass
  expect town.place_stop(Point { x: 400, y: 280 }) == 1
}

test "a park keeps clear of the dairy and of the beach on every side" {
  town = Town()
  for way in [1, -1] {
    for (x, y) in [(220, 0), (0, 220), (710, 0), (0, 350), (560, 275)] {
      expect town.refusal_at(Point { x: way * x, y: way * y }) is none
    }

    for (x, y) in [(219, 0), (0, 219), (711, 0), (0, 351), (570, 280), (570, -280)] {
      expect town.refusal_at(Point { x: way * x, y: way * y }) == :off_the_grass
    }
  }
}

test "a place belongs to a stop only if it's inside that park" {
  var town = Town()
  (first, second) = (town.place_stop(east), town.place_stop(Point { x: 400, y: 280 }))
  expect [139, 140, 141].map(y => town.stop_at(Point { x: 400, y })) == [first, none, second]
}

test "an island that's packed with parks has a name for each" {
  var town = Town()
  for y in -400..400 by 4 {
    for x in -800..800 by 4 {
      _ = town.place_stop(Point { x, y }) catch _ { continue }
    }
  }

  expect town.stops.size > 8
  expect Set.of(town.stops.values().map(park => park.name)).size == town.stops.size
}

test "a round has each existing stop once, and loses one that's removed" {
  var town = Town()
  (first, second) = (town.place_stop(east), town.place_stop(west))
  town.set_round(:mint, [second, 99, first, second])
  expect town.van(:mint).round == [second, first]

  town.remove_stop(second)
  expect town.van(:mint).round == [first]
}

// Mint has served the east stop, and is on its way to the west one.
fn halfway_town() -> Town {
  var town = Town()
  town.draw_round(:mint, [east, west].map(at => town.place_stop(at) catch _ { panic("it's free") }))
  run_until(edit town, 300)
  expect town.van(:mint).done == [0] and town.van(:mint).next_start() == west
  town
}

test "the visit that ends a van's drive counts for a round that's drawn meanwhile" {
  var town = halfway_town()
  town.draw_round(:mint, [0, 1])
  while not town.van(:mint).is_going_home() { _ = town.tick() }
  expect town.van(:mint).trail == [0, 1, 0]
}

test "a van that's heading home gets there before it starts on a round that's drawn meanwhile" {
  var town = halfway_town()
  while not town.van(:mint).is_going_home() { _ = town.tick() }
  town.draw_round(:mint, [1, 0])
  while town.van(:mint).is_going_home() { _ = town.tick() }
  expect town.van(:mint).activity is :loading and town.van(:mint).at == point.dairy
}

test "a van whose automatic driver is turned off goes back to the order that was drawn" {
  var town = Town()
  (empty, busy) = (town.place_stop(east), town.place_stop(west))
  town.admit(busy)
  for flavor in [Flavor.mango, Flavor.mint] {
    town.set_round(flavor, [empty, busy])
    town.set_automatic(flavor, true)
  }

  town.set_automatic(:mint, false)
  _ = town.tick()
  expect (town.van(:mango).next_start(), town.van(:mint).next_start()) == (west, east)
}

test "the town's cones are those of all four vans" {
  var town = one_stop_town(:until_empty, 0)
  for flavor in Flavor.all {
    bring(edit town, 1 << Int(flavor))
    send(edit town, flavor, town.now)
    run_until(edit town, town.now + 330)
    town.set_round(flavor, [])
  }

  // The first three have been home since, and loaded what they had sold.
  expect town.vans.map(van => van.cones.sold) == [1, 2, 4, 8]
  expect town.cones() == Cones { loaded: 967, sold: 15, aboard: 952 }
}

test "several vans at one stop share its line, in order" {
  var town = Town(), tickets = List<Int>()
  id = town.place_stop(east)
  for flavor in Flavor.all { town.set_round(flavor, [id]) }
  for _ in 0..10 { town.admit(id) }
  for _ in 0..300 {
    for sale in town.tick() { tickets.push(sale.customer.ticket) }
  }

  expect tickets == [0, 1, 2, 3, 4, 5, 6, 7, 8, 9]
  expect town.vans.map(van => van.cones.sold) == [3, 3, 2, 2]
  expect town.cones() == Cones { loaded: 960, sold: 10, aboard: 950 }
}

type Slot = Int where 0 <= it < 4

type Change =
  | run(u8)
  | crowd(Slot, u8)
  | rule(Slot, Rule)
  | round(Flavor, List<Slot>)
  | automatic(Flavor, Bool)
  | remove(Slot)

// Checks each sale against a plain list of when each stop's people came.
fn run_against(edit town: Town, edit came: List<List<Int>>, seconds: Int) {
  for _ in 0..seconds {
    for sale in town.tick() { expect sale.customer.came_at == came[sale.stop].remove(0) }
  }
}

test "whatever is changed, everyone on a round is served in the end, in order" (changes: [Change]) {
  var town = Town(), came = List.filled(4, List<Int>())
  for at in [east, west, Point { x: 0, y: 300 }, Point { x: 0, y: -300 }] {
    _ = town.place_stop(at)
  }

  town.set_round(:strawberry, [0, 1, 2, 3])
  for change in changes {
    match change {
      :run(seconds) => run_against(edit town, edit came, Int(seconds) * 3)
      :crowd(id, people) => for _ in 0..people {
        if came[id].size < 100 { came[id].push(town.now) }
        town.admit(id)
      }
      :rule(id, rule) => town.set_rule(id, rule)
      :round(flavor, ids) => town.set_round(flavor, ids.map(id => Int(id)))
      :automatic(flavor, is_automatic) => town.set_automatic(flavor, is_automatic)
      :remove(id) => town.remove_stop(id)
    }
  }

  // A lap sells at least one cone at each stop where anyone waits, so a hundred laps are enough.
  town.set_round(:strawberry, [0, 1, 2, 3])
  for _ in 0..2000 {
    if town.stops.all((id, _) => came[id].is_empty()) { break }
    run_against(edit town, edit came, 100)
  }

  expect town.stops.all((id, park) => came[id].is_empty() and park.line.waiting.is_empty())
}

// ## The rings at a stop that vans share

// Each ring's people, and their waits added up.
fn rings_at(edit town: Town, second: Int) -> List<(Int, Int)> {
  run_until(edit town, second)
  stop_of(town).rings.map(ring => (ring.served, ring.total_wait))
}

fn growing_ring(town: Town) -> Ring {
  stop_of(town).ring_so_far(town.visits_at(only_stop), town.now)
}

// Strawberry is sent at second 0, and Mint at this one.
fn shared(rule: Rule, people: Int, mint_at: Int) -> Town {
  var town = one_stop_town(rule, people)
  send(edit town, :strawberry, 0)
  send(edit town, :mint, mint_at)
  town
}

test "two vans that split a line each add a ring of their own half" {
  var town = one_stop_town(:until_empty, 20)
  for flavor in [Flavor.strawberry, Flavor.mint] { send(edit town, flavor, 7200) }
  expect rings_at(edit town, 7600) == [(10, 74_705), (10, 74_705)]
}

test "vans that leave in the same second add their rings in the order of the list" {
  var town = shared(:until_empty, 10, 60)
  expect rings_at(edit town, 307) == []
  expect rings_at(edit town, 308) == [(7, 1736), (3, 834)]
}

test "the growing ring keeps the people of a van that's still there" {
  var town = shared(:those_present, 4, 20)
  run_until(edit town, 210)
  bring(edit town, 6)
  expect rings_at(edit town, 250) == [(3, 654)]
  expect growing_ring(town) == Ring { served: 7, total_wait: 451 }
  expect rings_at(edit town, 330) == [(3, 654), (7, 616)]
}

test "a van that finds nobody adds a ring of no wait, though another has been serving" {
  var town = shared(:until_empty, 2, 20)
  expect rings_at(edit town, 240) == [(0, 0), (2, 421)]
}

test "under a fixed number, each van's ring has that many people" {
  var together = shared(:fixed(15), 60, 0), apart = shared(:fixed(15), 60, 100)
  expect rings_at(edit together, 432) == [(15, 4620), (15, 4620)]
  expect rings_at(edit apart, 531) == [(15, 4620), (15, 6120)]
  expect [together, apart].all(town => stop_of(town).line.waiting.size == 30)
}

// An onlooker's notes, which have a wait for each person. `serving` has a list for each van's
// visit, and `finished` has one for each visit that's over.
data Onlooker { serving: List<List<Int>>, finished: List<List<Int>> = [] }

fn Onlooker.watch_a_second(edit self, edit town: Town) {
  before = copy town.vans
  var sales = town.tick()
  for k, van in town.vans {
    if van.cones.sold > before[k].cones.sold {
      @serving[k].push(town.now - sales.remove(0).customer.came_at)
    }

    if before[k].stop() is not none and van.stop() is none {
      @finished.push(replace(edit @serving[k], []))
    }
  }
}

fn ring_of(waits: [Int]) -> Ring { Ring { served: waits.size, total_wait: waits.sum() } }

test "each person is in exactly one ring, which is that of the visit that served them" (
  rule: Rule,
  people: u8,
  gaps: [u8; 4],
  events: [(Event, u8)],
) {
  var town = busy_town(rule, people, gaps)
  var onlooker = Onlooker { serving: List.filled(4, List<Int>()) }
  for (event, seconds) in events {
    apply(edit town, event)
    for _ in 0..seconds { onlooker.watch_a_second(edit town) }

    park = stop_of(town)
    expect park.rings == onlooker.finished[max(onlooker.finished.size - 12, 0)..].map(ring_of)

    in_line = park.line.waiting.map(customer => town.now - customer.came_at)
    expect growing_ring(town) == ring_of(onlooker.serving.flat_map(waits => waits) + in_line)
  }
}

test "a stop's visits are those of the vans that have reached it" {
  var town = shared(:until_empty, 20, 100)
  other = town.place_stop(west)
  for _ in 0..20 { town.admit(other) }
  town.set_round(:mango, [other])
  run_until(edit town, 301)
  expect town.visits_at(only_stop).map(visit => visit.sold) == [7]

  run_until(edit town, 320)
  expect town.visits_at(only_stop).map(visit => visit.sold) == [8, 2]
  expect town.visits_at(other).map(visit => visit.sold) == [2]
}

// ## Stops that are taken

const north = Point { x: 0, y: -300 }

// The east stop is the most urgent from the dairy, then the west, and then the north.
fn town_with_rounds(automatic: [Flavor], round: [StopId]) -> Town {
  var town = Town()
  for (at, people) in [(east, 60), (west, 30), (north, 2)] {
    id = town.place_stop(at) catch _ { panic("it's free") }
    for _ in 0..people { town.admit(id) }
  }

  run_until(edit town, 60)
  for flavor in automatic {
    town.set_round(flavor, round)
    town.set_automatic(flavor, true)
  }

  town
}

// Where each van is or is bound for, a second from now.
fn next_places(edit town: Town) -> List<Point> {
  _ = town.tick()
  town.vans.map(van => van.next_start())
}

test "vans that set off in the same second choose in the order of the list, and then double up" {
  var town = town_with_rounds(Flavor.all, [2, 1, 0])
  expect next_places(edit town) == [east, west, north, east]
  expect town.vans.all(van => van.round == [2, 1, 0] and van.done.is_empty())
}

test "a van doesn't see the choice of one that's after it in the list, and doesn't turn back" {
  var town = town_with_rounds([:strawberry], [0, 1])
  town.set_round(:mint, [0, 1])
  expect next_places(edit town) == [east, point.dairy, point.dairy, east]

  run_until(edit town, 262)
  expect town.visits_at(0).size == 2
}

test "a drive to a stop that has left the van's round doesn't take it, but a visit does" (
  is_there: Bool,
  is_still_on_round: Bool,
) {
  var town = town_with_rounds([], [])
  town.set_round(:mint, [0])
  run_until(edit town, if is_there { 270 } else { 100 })
  if not is_still_on_round { town.set_round(:mint, [2]) }
  town.set_round(:strawberry, [0, 1])
  town.set_automatic(:strawberry, true)
  expect next_places(edit town)[0] == (if is_there or is_still_on_round { west } else { east })
}

test "a van passes over a taken stop when it drives on from one that has left its round" {
  var town = town_with_rounds([:mint], [2])
  run_until(edit town, 100)
  town.set_round(:mint, [0, 1])
  town.set_round(:mango, [0])
  run_until(edit town, 211)
  expect town.van(:mint).next_start() == north and next_places(edit town)[3] == west
}

test "a stop that's taken for a whole lap is passed over until last, but isn't left out" {
  var town = town_with_rounds([:mint], [0, 1, 2])
  town.set_rule(0, :until_empty)
  town.set_rule(1, :fixed(1))
  town.set_round(:strawberry, [0])
  while not town.van(:mint).is_going_home() { _ = town.tick() }
  expect town.van(:mint).trail == [1, 2, 0] and town.van(:mint).cones.sold > 3
}
