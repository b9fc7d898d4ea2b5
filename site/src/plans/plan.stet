// A plan is every stop's rule, and every van's round and driver.
import ../rules/stop { StopId }
import ../rules/town { Flavor, Town }
import ../rules/visit { Rule }

pub data Orders { round: List<StopId>, is_automatic: Bool }

pub data Plan { rules: Map<StopId, Rule>, vans: List<Orders> } where vans.size == Flavor.all.size

pub fn Plan.new(town: Town) -> Plan {
  claim every id: StopId { result.rules.get(id) == town.stops.get(id)?.rule }
  claim every k, van in town.vans {
    result.vans[k] == Orders { round: van.round, is_automatic: van.is_automatic }
  }

  var rules = Map<StopId, Rule>()
  for id, park in town.stops { rules[id] = park.rule }

  Plan {
    rules,
    vans: town.vans.map(van => Orders { round: van.round, is_automatic: van.is_automatic }),
  }
}
