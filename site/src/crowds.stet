// Who comes to which park, and when. This is the only part of the town that's left to chance.
import random
import ./day
import ./rules/stop { StopId }
import ./rules/town { Town }

pub const party_size = 30

// `invited` counts the people who have been sent to each park and haven't yet reached it.
pub type Crowds { dice: random.Rng, invited: Map<StopId, Int> = Map() }

pub fn Crowds.new(seed: Int) -> Crowds { Crowds { dice: random.new(seed) } }

pub fn Crowds.send_party(edit self, id: StopId) { @invited.get_or_insert(id, 0) += party_size }

// Lets in the people who come during one second.
pub fn Crowds.arrive(edit self, edit town: Town) {
  for id in @passers_by(town) { town.admit(id) }

  // A party comes in single file, one person every other second.
  if town.now % 2 == 0 and @invited.size > 0 {
    for id, edit people in @invited {
      town.admit(id)
      people -= 1
    }

    @invited.retain((_, people) => people > 0)
  }
}

// One roll of the dice serves for all of the parks, each of which has a share of the hour's
// seconds. On a very busy island the shares add up to more than an hour, so the roll wraps around.
fn Crowds.passers_by(edit self, town: Town) -> List<StopId> {
  var roll = @dice.float() * F64(day.hour) / day.demand(town.now), found = List<StopId>()
  for id, park in town.stops {
    roll -= F64(park.popularity)
    if roll < 0.0 {
      found.push(id)
      roll += F64(day.hour) / day.demand(town.now)
    }
  }

  found
}
