test "a stop is added between the two that it's nearest, and can be dropped again" {
  var town = Town()
  north = town.place_stop(Point { x: 300, y: -300 })
  south = town.place_stop(Point { x: 300, y: 300 })
  east = town.place_stop(Point { x: 600, y: 0 })
  town.set_round(:mint, [north, south])
  add_call(edit town, :mint, east)
  expect town.van(:mint).round == [north, east, south]

  drop_call(edit town, :mint, north)
  expect town.van(:mint).round == [east, south]
}

test "a new stop joins the round that passes nearest, unless a van has nothing to do" {
  var town = Town()
  west = town.place_stop(Point { x: -600, y: 0 })
  for flavor in Flavor.all { town.set_round(flavor, [west]) }
  town.set_round(:mango, [town.place_stop(Point { x: 600, y: 0 })])
  id = town.place_stop(Point { x: 300, y: 100 })
  find_van_for(edit town, id)
  expect Flavor.all.filter(flavor => town.van(flavor).round.has(id)) == [Flavor.mango]

  town.set_round(:blueberry, [])
  other = town.place_stop(Point { x: -300, y: 0 })
  find_van_for(edit town, other)
  expect town.van(:blueberry).round == [other]
}

// ## Nobody is left out

type Slot = Int where 0 <= it < 3
type Change = draw(List<Slot>) | tick_again(Slot) | switch_driver | crowd(Slot)

// `served_since` says whether Mint has finished a visit to each stop since it left the dairy, and
// since that stop was last drawn or ticked.
fn watch_a_second(edit town: Town, edit served_since: [Bool]) {
  before = copy town.van(:mint)
  _ = town.tick()
  van = town.van(:mint)
  if before.activity is :loading { served_since.fill(false) }
  if before.stop() is some(id) and van.stop() is none { served_since[id] = true }
  if van.is_going_home() and not before.is_going_home() {
    for id in van.round {
      expect served_since[id] or town.stops.get(id)?.line.waiting.size == 0
    }
  }
}

test "no driver turns for home while people wait at a stop that's been asked for since its visit" (
  changes: [(Change, u8)],
) {
  var town = Town(), served_since = [false; 3]
  for (x, y) in [(250, 0), (-250, 0), (0, 250)] {
    id = town.place_stop(Point { x, y })
    town.set_rule(id, :fixed(1))
    town.admit(id)
    add_call(edit town, :mint, id)
  }

  for (change, seconds) in changes {
    for _ in 0..Int(seconds) * 2 { watch_a_second(edit town, edit served_since) }
    match change {
      :draw(ids) => {
        town.draw_round(:mint, ids.map(id => Int(id)))
        for id in ids { served_since[id] = false }
      }
      :tick_again(id) => {
        drop_call(edit town, :mint, id)
        add_call(edit town, :mint, id)
        served_since[id] = false
      }
      :switch_driver => town.set_automatic(:mint, not town.van(:mint).is_automatic)
      :crowd(id) => for _ in 0..20 { town.admit(id) }
    }
  }

  for _ in 0..900 { watch_a_second(edit town, edit served_since) }
}
