// One whole day of a town, run out of sight on crowds that are the same every time.
import shading
import ../day
import ../rules/stop { Stop, StopId }
import ../rules/town { Town }
import ./figures { Figures }

// Whether someone comes to a park in this second of a trial. Each park has a roll of its own for
// each second, and no stop gets the id of one that has closed.
fn does_come(id: StopId, popularity: Int, second: Int) -> Bool {
  roll = F64(shading.random(id * day.length + second))
  roll * F64(day.hour) < F64(popularity) * day.demand(second)
}

// How many people a park draws before this second of a trial.
pub spec fn crowd_before(second: Int, id: StopId, popularity: Int) -> Int {
  range_list(0, second).count(earlier => does_come(id, popularity, earlier))
}

// How long someone who has been served had waited, and where.
data Wait { stop: StopId, seconds: Int }

type Trial { town: Town, waits: List<Wait> = [] }
  // At every second, who has come to a park depends only on which park it is and its popularity.
  claim every id, park in @town.stops {
    park.came() == crowd_before(@town.now, id, park.popularity)
  }
  // Each person who has been served has one wait.
  claim every id, park in @town.stops { @waits.count(wait => wait.stop == id) == park.line.served }

fn Trial.pass_second(edit self) {
  for (id, popularity) in @town.stops.map((id, park) => (id, park.popularity)) {
    if does_come(id, popularity, @town.now) { @town.admit(id) }
  }

  for sale in @town.tick() {
    @waits.push(Wait { stop: sale.stop, seconds: @town.now - sale.customer.came_at })
  }
}

// Those who are still waiting count as if they were served this second.
fn Trial.figures_at(self, id: StopId, park: Stop) -> Figures {
  served = @waits.filter(wait => wait.stop == id).map(wait => wait.seconds)
  waiting = park.line.waiting.map(customer => @town.now - customer.came_at)
  Figures(served, waiting, park.walked_on)
}

// How each park fares from 1 pm to 10 pm, starting with empty lines and full vans at the dairy.
pub fn run(town: Town) -> Map<StopId, Figures> {
  claim every id: StopId { result.has(id) == town.stops.has(id) }
  claim every id, park in town.stops {
    result.get(id)?.came == crowd_before(9 * 3600, id, park.popularity)
  }

  var trial = Trial { town: town.afresh() }
  while trial.town.now < day.length { trial.pass_second() }

  var results = Map<StopId, Figures>()
  for id, park in trial.town.stops { results[id] = trial.figures_at(id, park) }

  results
}
