import ../opening { Park }
import ./helpers { Change, apply, opening_town, place_on, town_after }

fn ids(parks: [Park]) -> List<StopId> { parks.map(park => Int(park)) }

test "a van whose round is the plan's keeps what it has done, and any other starts it afresh" {
  plan = Plan(opening_town())
  var town = town_after([:rule(:lido, :those_present), :draw(:mint, [:lido])])
  plan.apply_to(edit town)
  expect Plan(town) == plan and town.van(:strawberry).done == ids([:duck_pond])

  town.set_round(:strawberry, ids([:lido, :bandstand, :duck_pond]))
  plan.apply_to(edit town)
  expect Plan(town) == plan and town.van(:strawberry).done == []
  expect town.van(:strawberry).stop() == Int(Park.lido)
}

test "a removed stop is left out, and one that's been placed keeps its rule and joins one round" {
  var town = opening_town()
  plan = Plan(town)
  town.remove_stop(Int(Park.old_fort))
  placed = place_on(edit town, :old_fort)
  town.set_rule(placed, :until_empty)
  routing.add_call(edit town, :blueberry, placed)
  plan.apply_to(edit town)
  expect town.van(:mango).round == ids([:paddling_pool, :bowling_green])
  expect town.van(:blueberry).round == ids([:kite_hill, :rose_walk])
  expect town.van(:mint).round == [placed] and town.stops.get(placed)?.rule == :until_empty
}

test "the oldest of the new stops is the first to join a round" {
  var town = opening_town()
  plan = Plan(town)
  for park in [Park.old_fort, :rose_walk] { town.remove_stop(Int(park)) }
  (older, newer) = (place_on(edit town, :old_fort), place_on(edit town, :rose_walk))

  // This moves the newer one to the front of the town's map.
  town.remove_stop(Int(Park.lido))
  plan.apply_to(edit town)
  expect town.van(:mint).round == [older] and town.van(:mango).round.has(newer)
}

test "a van that gets its new stop back keeps that stop done" {
  var town = opening_town()
  plan = Plan(town)
  town.remove_stop(Int(Park.old_fort))
  placed = place_on(edit town, :old_fort)
  while town.van(:mint).done.is_empty() { _ = town.tick() }

  plan.apply_to(edit town)
  expect town.van(:mint).round == [placed] and town.van(:mint).done == [placed]
}

test "whatever has changed, each round is the plan's, and each new stop is on just one" (
  before: List<Change>,
  since: List<Change>,
) {
  var town = town_after(before)
  plan = Plan(town)
  apply(edit town, since)
  plan.apply_to(edit town)
  for k, van in town.vans {
    expect van.round.filter(id => plan.rules.has(id))
      == plan.vans[k].round.filter(id => town.stops.has(id))
  }

  for id, _ in town.stops {
    expect plan.rules.has(id) or town.vans.count(van => van.round.has(id)) == 1
  }

  // Using it again changes nothing more.
  once = copy town
  plan.apply_to(edit town)
  expect town == once
}
