// One whole day of a town, run out of sight on crowds that are the same every time.
import shading
import ../day
import ../rules/stop { Stop, StopId }
import ../rules/town { Town }
import ./figures { Figures }

// Whether someone comes to a park in this second of a trial. Each park has a roll of its own for
// each second, and no stop gets the id of one that was removed.
fn does_come(id: StopId, popularity: Int, second: Int) -> Bool {
  roll = F64(shading.random(id *% day.length +% second))
  roll * F64(day.hour) < F64(popularity) * day.demand(second)
}

// How many people a park draws in this second of a trial, and how many before it.
spec fn crowd_at(second: Int, id: StopId, popularity: Int) -> Int {
  opaque
  if does_come(id, popularity, second) { 1 } else { 0 }
}

spec fn crowd_before(second: Int, id: StopId, popularity: Int) -> Int {
  if second <= 0 { return 0 }
  crowd_before(second - 1, id, popularity) + crowd_at(second - 1, id, popularity)
}

// How long someone who has been served had waited, and where.
data Wait { stop: StopId, seconds: Int }

type Trial { town: Town, waits: List<Wait> = [] }
  claim 0 <= @town.now <= day.length
  // At every second, who has come to a park depends only on which park it is and its popularity.
  claim every id, park in @town.stops {
    park.came() == crowd_before(@town.now, id, park.popularity)
  }
  // Each person who has been served has one wait.
  claim every id, park in @town.stops { @waits.count(wait => wait.stop == id) == park.line.served }

fn let_in_crowds(edit town: Town) {
  // Just those who are due come, and in this very second.
  claim town.now == (old town).now
  claim every id: StopId { town.stops.has(id) == (old town).stops.has(id) }
  claim every id, was in (old town).stops {
    town.stops.get(id) is some(park)
      and park.popularity == was.popularity
      and park.line.served == was.line.served
      and park.came() == was.came() + crowd_at(town.now, id, was.popularity)
  }

  ids = town.stops.keys()
  for place, id in ids {
    invariant every other, was in (old town).stops {
      so_far = if ids[..place].has(other) { crowd_at(town.now, other, was.popularity) } else { 0 }
      town.stops.get(other) is some(park)
        and park.popularity == was.popularity
        and park.line.served == was.line.served
        and park.came() == was.came() + so_far
    }

    popularity = town.stops.get(id)?.popularity else panic("no stop is removed in a trial")
    if does_come(id, popularity, town.now) { town.admit(id) }
  }
}

fn Trial.pass_second(edit self) {
  require @town.now < day.length
  claim every id: StopId {
    @town.stops.get(id)?.popularity == (old @town).stops.get(id)?.popularity
  }

  let_in_crowds(edit @town)

  spec before = @town
  sales = @town.tick()
  prove every id, park in @town.stops {
    before.stops.get(id) is some(was)
      and park.line.served == was.line.served + sales.count(sale => sale.stop == id)
  }

  @waits += sales.map(sale => Wait { stop: sale.stop, seconds: @town.now - sale.customer.came_at })
}

// Those who are still waiting count as if they were served this second.
fn Trial.figures_at(self, id: StopId, park: Stop) -> Figures {
  proved require @town.stops.get(id) == park
  claim result.came == park.came() and result.served == park.line.served
  claim result.found_full == park.found_full and result.waiting == park.line.waiting.size

  served = @waits.filter(wait => wait.stop == id).map(wait => wait.seconds)
  waiting = park.line.waiting.map(customer => @town.now - customer.came_at)
  Figures(served, waiting, park.found_full)
}

// How each park fares from 1 pm to 10 pm, starting with empty lines and full vans at the dairy.
pub fn run(town: Town) -> Map<StopId, Figures> {
  claim every id: StopId { result.has(id) == town.stops.has(id) }
  claim every id, park in town.stops {
    result.get(id)?.came == crowd_before(9 * 3600, id, park.popularity)
  }

  var trial = Trial { town: town.afresh() }
  while trial.town.now < day.length {
    invariant every id: StopId {
      trial.town.stops.get(id)?.popularity == town.stops.get(id)?.popularity
    }

    trial.pass_second()
  }

  var results = Map<StopId, Figures>()
  for id, park in trial.town.stops {
    invariant every other, found in results { trial.town.stops.get(other)?.came() == found.came }

    results[id] = trial.figures_at(id, park)
  }

  results
}
