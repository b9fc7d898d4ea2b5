// The plans that have been tried and kept, with their results.
import ../rules/stop { StopId }
import ../rules/town { Town }
import ./figures { Figures }
import ./plan { Plan }
import ./trial

pub const capacity = 6

// A park as it was when a plan was tried. It may have been removed since.
pub data Park { name: Text, popularity: Int }

pub data Kept {
  key number: Int,
  plan: Plan,
  parks: Map<StopId, Park>,
  results: Map<StopId, Figures>,
}

pub fn Kept.title(self) -> Text { "Plan {@number}" }

pub fn Kept.island(self) -> Figures { figures.total(@results.values()) }

// `kept` runs from the oldest to the newest, and `last_number` is 0 until a plan has been tried.
pub type Shelf { pub readonly kept: List<Kept> = [], pub readonly last_number: Int = 0 }
  claim @kept.size <= 6
  claim @last_number >= 0
  // Each has a number of its own, and no plan is kept twice for the same crowds.
  claim every place, newer in @kept {
    1 <= newer.number <= @last_number and every older in @kept[..place] {
      older.number < newer.number and (older.plan != newer.plan or older.parks != newer.parks)
    }
  }
  // No number is reused, and nothing that's kept is ever altered.
  claim every method {
    @last_number >= old @last_number
      and every one in @kept { one.number > old @last_number or (old @kept).has(one) }
  }

pub fn Shelf.new() -> Shelf { Shelf {} }

fn parks_of(town: Town) -> Map<StopId, Park> {
  claim every id: StopId { result.get(id)?.popularity == town.stops.get(id)?.popularity }

  var parks = Map<StopId, Park>()
  for id, park in town.stops {
    parks[id] = Park { name: park.name, popularity: park.popularity }
  }

  parks
}

// Returns the number of the town's present plan, or none if it's new and there's no room for it.
pub fn Shelf.try_plan(edit self, town: Town) -> Int? {
  spec is_kept = any one in old @kept { one.plan == Plan(town) and one.parks == parks_of(town) }

  claim (result is none) == (not is_kept and old @kept.size == 6)
  claim if result is some(number) {
    any one in @kept {
      one.number == number and one.plan == Plan(town) and one.parks == parks_of(town)
    }
  }

  // Trying drops nothing, and adds only a plan that's new, under the next number.
  claim if is_kept or result is none {
    identical(self, old self)
  } else {
    result == old @last_number + 1
      and @kept[..@kept.size - 1] == old @kept
      and @kept.last()?.results == trial.run(town)
  }

  (plan, parks) = (Plan(town), parks_of(town))
  if @kept.first_where(one => one.plan == plan and one.parks == parks) is some(same) {
    return same.number
  }

  if @kept.size == capacity { return none }
  @last_number += 1
  @kept.push(Kept { number: @last_number, plan, parks, results: trial.run(town) })
  @last_number
}

// Popularities are no part of a plan, so it may have been tried with others.
pub fn Shelf.has(self, plan: Plan) -> Bool { @kept.any(one => one.plan == plan) }

pub fn Shelf.forget(edit self, number: Int) {
  claim @kept == (old @kept).filter(one => one.number != number)

  @kept.retain(one => one.number != number)
}

// The two plans to show, if there are two. They're those that were chosen, in that order, with the
// newest others in place of any that weren't chosen or have been forgotten.
pub fn Shelf.pair(self, chosen: [Int]) -> List<Kept> {
  var pair = @kept.reversed()
  pair.sort_by(one => chosen.find(one.number) else chosen.size)
  pair.truncate(2)
  pair
}
