// Where a stop fits into a round.
import ./rules/point { Point }
import ./rules/stop { StopId }
import ./rules/town { Flavor, Town, has_no_repeats }

// A place in a round, and how many more meters a van would drive to call at somewhere new there.
data Detour { index: Int, meters: Int }

fn shortest_detour(town: Town, flavor: Flavor, to: Point) -> Detour {
  places = [point.dairy] + town.places_on(town.van(flavor).round) + [point.dairy]
  detours = List.filled_by(places.size - 1, index => {
    (before, after) = (places[index], places[index + 1])
    Detour {
      index,
      meters: before.distance_to(to) + to.distance_to(after) - before.distance_to(after),
    }
  })

  detours.min_by(detour => detour.meters) else panic("a round always has a leg")
}

// Whether this van's round has gained the stop, and no round has changed in any other way.
pub spec fn has_joined(flavor: Flavor, id: StopId, before: Town, after: Town) -> Bool {
  was = before.van(flavor).round
  (any place in 0..=was.size {
    after.van(flavor).round == was[..place] + [id] + was[place..]
  }) and every k, van in before.vans { k == Int(flavor) or after.vans[k].round == van.round }
}

// Adds a stop to a van's round, wherever that takes the van least out of its way.
pub fn add_call(edit town: Town, flavor: Flavor, id: StopId) {
  claim identical(town.stops, (old town).stops)
  claim if town.stops.has(id) and not (old town).van(flavor).round.has(id) {
    has_joined(flavor, id, old town, town)
  }

  stop = town.stops.get(id) else return
  var round = copy town.van(flavor).round
  spec was = round
  index = shortest_detour(town, flavor, stop.at).index
  round.insert(index, id)
  prove round == was[..index] + [id] + was[index..]
  prove was.has(id) or has_no_repeats(round)
  prove round.filter(other => town.stops.has(other)) == round
  town.set_round(flavor, round)
}

// A new stop goes to a van that has no round, or else to the one that would add the least to its
// lap.
pub fn find_van_for(edit town: Town, id: StopId) {
  claim identical(town.stops, (old town).stops)
  claim if town.stops.has(id) and every van in (old town).vans { not van.round.has(id) } {
    any flavor: Flavor { has_joined(flavor, id, old town, town) }
  }

  at = town.stops.get(id)?.at else return
  flavor = Flavor.all.min_by(
    flavor => (not town.van(flavor).round.is_empty(), shortest_detour(town, flavor, at).meters)
  ) else return
  add_call(edit town, flavor, id)
}

pub fn drop_call(edit town: Town, flavor: Flavor, id: StopId) {
  town.set_round(flavor, town.van(flavor).round.filter(other => other != id))
}
