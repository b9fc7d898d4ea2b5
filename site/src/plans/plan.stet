// A plan is every stop's rule, and every van's round and driver.
import ../routing
import ../rules/stop { Stop, StopId }
import ../rules/town { Flavor, Town }
import ../rules/van { Van, is_undisturbed }
import ../rules/visit { Rule }

pub data Orders { round: List<StopId>, is_automatic: Bool }

pub type Plan { pub readonly rules: Map<StopId, Rule>, pub readonly vans: List<Orders> }
  where vans.size == Flavor.all.size
  // A round has only the plan's own stops, and each of them once.
  claim every van in @vans {
    every place, id in van.round { @rules.has(id) and not van.round[..place].has(id) }
  }

pub fn Plan.new(town: Town) -> Plan {
  claim every id: StopId { result.rules.get(id) == town.stops.get(id)?.rule }
  claim every k, van in town.vans {
    result.vans[k] == Orders { round: van.round, is_automatic: van.is_automatic }
  }

  var rules = Map<StopId, Rule>()
  for id, park in town.stops { rules[id] = park.rule }

  Plan {
    rules,
    vans: town.vans.map(van => Orders { round: van.round, is_automatic: van.is_automatic }),
  }
}

// How many of the plan's stops are gone.
pub fn Plan.removed_since(self, town: Town) -> Int {
  @rules.count((id, _) => not town.stops.has(id))
}

// How many of the town's stops the plan doesn't have.
pub fn Plan.placed_since(self, town: Town) -> Int {
  town.stops.count((id, _) => not @rules.has(id))
}

// Whether the plan's stops that are still there are on just the plan's rounds, and in its order.
spec fn follows_rounds(plan: Plan, town: Town) -> Bool {
  every k, van in town.vans {
    van.round.filter(id => plan.rules.has(id))
      == plan.vans[k].round.filter(id => town.stops.has(id))
  }
}

spec fn vans_calling_at(id: StopId, town: Town) -> Int { town.vans.count(van => van.round.has(id)) }

// A round that ends up different is all still to do. Any other van keeps what it has done.
spec fn is_drawn_if_changed(was: Van, van: Van) -> Bool {
  if van.round == was.round {
    van.done == was.done
  } else {
    every id in van.round { not van.done.has(id) }
  }
}

// Whether every rule, round and driver is the plan's, with no stop more or less.
spec fn is_followed_exactly(plan: Plan, town: Town) -> Bool {
  (every id: StopId { town.stops.get(id)?.rule == plan.rules.get(id) })
    and every k, van in town.vans {
      plan.vans[k] == Orders { round: van.round, is_automatic: van.is_automatic }
    }
}

// Gives the town this plan's rules, rounds and drivers.
pub fn Plan.apply_to(self, edit town: Town) {
  // It places and removes no stop, and changes nothing at one but its rule. A stop that has been
  // placed since keeps even that.
  claim every id: StopId { town.stops.has(id) == (old town).stops.has(id) }
  claim every id, was in (old town).stops {
    town.stops.get(id) == Stop { ..was, rule: @rules.get(id) else was.rule }
  }

  // It moves no van, cuts no visit short and takes no time.
  claim town.now == (old town).now
  claim every k, was in (old town).vans { is_undisturbed(was, town.vans[k]) }

  claim every k, van in town.vans { van.is_automatic == @vans[k].is_automatic }

  claim follows_rounds(self, town)
  claim every id, _ in town.stops { @rules.has(id) or vans_calling_at(id, town) == 1 }
  claim every k, was in (old town).vans { is_drawn_if_changed(was, town.vans[k]) }

  // The page goes by these two counts when it says that the island follows the plan.
  claim is_followed_exactly(self, town) == (@removed_since(town) == 0 and @placed_since(town) == 0)

  for id, rule in @rules {
    invariant every other, was in (old town).stops {
      town.stops.get(other) == Stop {
        ..was,
        rule: if _rest.has(other) { was.rule } else { @rules.get(other) else was.rule },
      }
    }

    town.set_rule(id, rule)
  }

  draft = @with_rounds(town)
  for k, flavor in Flavor.all {
    invariant every later in k..4 { town.vans[later] == (old town).vans[later] }
    invariant every done in 0..k {
      town.vans[done].round == draft.vans[done].round
        and is_drawn_if_changed((old town).vans[done], town.vans[done])
    }

    town.set_automatic(flavor, @vans[k].is_automatic)
    round = draft.van(flavor).round
    if round != town.van(flavor).round { town.draw_round(flavor, round) }
  }

  proof same_stops_give_same_rounds(self, town)
}

proof fn same_stops_give_same_rounds(plan: Plan, town: Town) {
  require follows_rounds(plan, town)
  claim if plan.removed_since(town) == 0 and plan.placed_since(town) == 0 {
    (every id: StopId { town.stops.has(id) == plan.rules.has(id) })
      and every k, van in town.vans { van.round == plan.vans[k].round }
  }
}

// The rounds are worked out on a copy, so that a van whose round ends up as it was doesn't lose
// what it has done on the way there.
fn Plan.with_rounds(self, take town: Town) -> Town {
  claim follows_rounds(self, result) and identical(result.stops, (old town).stops)
  claim every id, _ in result.stops { @rules.has(id) or vans_calling_at(id, result) == 1 }

  for k, flavor in Flavor.all {
    invariant every done in 0..k {
      town.vans[done].round == @vans[done].round.filter(id => town.stops.has(id))
    }

    town.set_round(flavor, @vans[k].round)
  }

  // An older stop has a lower id.
  ids = town.stops.keys().sorted()
  for place, id in ids {
    invariant identical(town.stops, (old town).stops) and follows_rounds(self, town)
    invariant every other: StopId {
      @rules.has(other)
        or vans_calling_at(other, town) == (if ids[..place].has(other) { 1 } else { 0 })
    }

    if not @rules.has(id) {
      spec before = town
      prove not ids[..place].has(id)
      prove every van in town.vans { not van.round.has(id) }
      routing.find_van_for(edit town, id)
      proof joining_moves_no_other(self, id, before, town)
    }
  }

  town
}

proof fn joining_moves_no_other(plan: Plan, id: StopId, before: Town, after: Town) {
  require not plan.rules.has(id) and every van in before.vans { not van.round.has(id) }
  require any flavor: Flavor { routing.has_joined(flavor, id, before, after) }
  claim every k, van in before.vans {
    after.vans[k].round.filter(other => plan.rules.has(other))
      == van.round.filter(other => plan.rules.has(other))
  }

  claim vans_calling_at(id, after) == 1
  claim every other: StopId {
    other == id or vans_calling_at(other, after) == vans_calling_at(other, before)
  }
}
