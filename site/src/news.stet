// One line about the worst thing that's happening, which points the viewer to where they can help.
import ./day { duration_text }
import ./rules/stop { Stop, StopId }
import ./rules/town { Flavor, Town }

// A stay or a wait is news once it's this many seconds long.
const long_stay = 40 * 60
const long_wait = 45 * 60

pub data Headline { text: Text, about: StopId? = none }

pub fn headline(town: Town) -> Headline {
  stuck_van(town) else forgotten_stop(town) else longest_wait(town) else all_is_well(town)
}

fn stuck_van(town: Town) -> Headline? {
  Flavor.all.filter_map(flavor => if_stuck(town, flavor)).first()
}

// A long stay is no news unless it keeps others waiting.
fn if_stuck(town: Town, flavor: Flavor) -> Headline? {
  van = town.van(flavor)
  :serving(visit) = van.activity else return none
  stop = try town.stops.get(visit.stop)
  elsewhere = van.round.sum(id => if id == visit.stop { 0 } else { people_at(town, id) })
  if town.now - visit.since < long_stay or elsewhere == 0 { return none }
  Headline {
    text: "{flavor.title} can't get away from {stop.name}, and has {elsewhere} waiting elsewhere.",
    about: visit.stop,
  }
}

fn people_at(town: Town, id: StopId) -> Int { town.stops.get(id)?.line.waiting.size else 0 }

fn forgotten_stop(town: Town) -> Headline? {
  for id, stop in town.stops {
    if not town.vans.any(van => van.round.has(id)) {
      return Headline { text: "{stop.name} isn't on any van's round.", about: id }
    }
  }

  none
}

fn longest_wait(town: Town) -> Headline? {
  (id, name, wait) = try town.stops
    .map((id, stop) => (id, stop.name, stop.line.longest_wait(town.now)))
    .max_by(((_, _, wait)) => wait)
  if wait < long_wait { return none }
  Headline { text: "Someone at {name} has been waiting for {duration_text(wait)}.", about: id }
}

fn all_is_well(town: Town) -> Headline {
  if town.stops.size == 0 {
    return Headline { text: "The island is empty. Place a stop to begin." }
  }

  Headline { text: "Nobody in a line has waited as long as {duration_text(long_wait)}." }
}
