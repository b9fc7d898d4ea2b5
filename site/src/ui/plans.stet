// The kept plans, and which of them show. This is apart from the session, and is only lent the town
// to read, so trying, comparing and forgetting can't change the live island.
import ../plans/shelf { Shelf }
import ../rules/town { Town }

pub var shelf = Shelf()
var chosen: List<Int> = []

pub live shown = @shelf.pair(@chosen)

pub type Outcome = tried(Int) | already_kept(Int) | no_room

pub fn try_plan(town: Town) -> Outcome {
  last_number = @shelf.last_number
  number = @shelf.try_plan(town) else return :no_room
  @chosen = [number]
  if number > last_number { :tried(number) } else { :already_kept(number) }
}

// Chooses the first or the second of the two.
pub fn choose(side: Int, number: Int) {
  var pair = @shown.map(kept => kept.number)
  pair[side] = number
  @chosen = pair
}

pub fn forget(number: Int) { @shelf.forget(number) }

pub fn forget_all() {
  @shelf = Shelf()
  @chosen.clear()
}
