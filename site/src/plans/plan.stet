// A plan is every stop's rule, and every van's round and driver.
import ../routing
import ../rules/stop { Stop, StopId }
import ../rules/town { Flavor, Town }
import ../rules/van { is_undisturbed }
import ../rules/visit { Rule }

pub data Orders { round: List<StopId>, is_automatic: Bool }

pub data Plan { rules: Map<StopId, Rule>, vans: List<Orders> } where vans.size == Flavor.all.size

pub fn Plan.new(town: Town) -> Plan {
  claim every id: StopId { result.rules.get(id) == town.stops.get(id)?.rule }
  claim every k, van in town.vans {
    result.vans[k] == Orders { round: van.round, is_automatic: van.is_automatic }
  }

  var rules = Map<StopId, Rule>()
  for id, park in town.stops { rules[id] = park.rule }

  Plan {
    rules,
    vans: town.vans.map(van => Orders { round: van.round, is_automatic: van.is_automatic }),
  }
}

// Gives the town this plan's rules, rounds and drivers.
pub fn Plan.apply_to(self, edit town: Town) {
  // It places and removes no stop, and changes nothing at one but its rule. A stop that has been
  // placed since keeps even that.
  claim every id: StopId { town.stops.has(id) == (old town).stops.has(id) }
  claim every id, was in (old town).stops {
    town.stops.get(id) == Stop { ..was, rule: @rules.get(id) else was.rule }
  }

  // It moves no van, cuts no visit short and takes no time.
  claim town.now == (old town).now
  claim every k, was in (old town).vans { is_undisturbed(was, town.vans[k]) }

  claim every k, van in town.vans { van.is_automatic == @vans[k].is_automatic }

  // A round that ends up different is all still to do. Any other van keeps what it has done.
  claim every k, was in (old town).vans {
    van = town.vans[k]
    if van.round == was.round {
      van.done == was.done
    } else {
      every id in van.round { not van.done.has(id) }
    }
  }

  for id, rule in @rules { town.set_rule(id, rule) }

  draft = @with_rounds(town)
  for flavor in Flavor.all {
    town.set_automatic(flavor, @vans[Int(flavor)].is_automatic)
    round = draft.van(flavor).round
    if round != town.van(flavor).round { town.draw_round(flavor, round) }
  }
}

// The rounds are worked out on a copy, so that a van whose round ends up as it was doesn't lose
// what it has done on the way there.
fn Plan.with_rounds(self, take town: Town) -> Town {
  for flavor in Flavor.all { town.set_round(flavor, @vans[Int(flavor)].round) }

  // An older stop has a lower id.
  for id in town.stops.keys().sorted() {
    if not @rules.has(id) { routing.find_van_for(edit town, id) }
  }

  town
}
