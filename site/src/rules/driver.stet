// Which stop a van goes to next. A lap begins and ends at the dairy, and `done` has the stops
// that the van has finished with on this one, unless they've been drawn or ticked again since. An
// answer of none sends it home.
import ./point { Point }
import ./stop { Stop, StopId }

pub spec fn has_people_waiting(id: StopId, stops: Map<StopId, Stop>) -> Bool {
  stops.get(id) is some(stop) and stop.line.waiting.size > 0
}

// Whether this is the first existing stop in the round that's still to do.
pub spec fn is_next_as_drawn(
  chosen: StopId,
  round: [StopId],
  done: [StopId],
  stops: Map<StopId, Stop>,
) -> Bool {
  stops.has(chosen)
    and not done.has(chosen)
    and round.find(chosen) is some(place)
    and every id in round[..place] { done.has(id) or not stops.has(id) }
}

// A driver who follows the round as it was drawn calls at every stop, even an empty one. A stop
// that has been removed is passed over.
pub fn next_as_drawn(round: [StopId], done: [StopId], stops: Map<StopId, Stop>) -> StopId? {
  claim (result is none) == (every id in round { done.has(id) or not stops.has(id) })
  claim if result is some(chosen) { is_next_as_drawn(chosen, round, done, stops) }

  round.first_where(id => stops.has(id) and not done.has(id))
}

// A stop that could be next, the waiting that has piled up there, and how long it takes to drive
// there. Both are in seconds.
data Choice { id: StopId, waiting: Int, travel: Int } where travel > 0

// Compares waiting per minute of travel, multiplied out so that nothing is rounded.
spec fn is_as_urgent(choice: Choice, other: Choice) -> Bool {
  choice.waiting * other.travel >= other.waiting * choice.travel
}

fn most_urgent(choices: [Choice]) -> Choice? {
  claim (result is none) == choices.is_empty()
  claim if result is some(best) {
    choices.has(best) and every other in choices { is_as_urgent(best, other) }
  }

  var best = try choices.first()
  for choice in choices {
    if choice.waiting * best.travel > best.waiting * choice.travel { best = choice }
  }

  best
}

// Everyone's wait in a stop's line, added together.
spec fn waiting_at(stop: Stop, now: Int) -> Int {
  stop.line.waiting.sum(customer => now - customer.came_at)
}

// Whether someone waits at this stop, and no other that the van has still to visit has more waiting
// per minute of travel.
pub spec fn is_next_by_waiting(
  chosen: StopId,
  round: [StopId],
  done: [StopId],
  stops: Map<StopId, Stop>,
  from: Point,
  now: Int,
) -> Bool {
  stops.get(chosen) is some(best) and best.line.waiting.size > 0 and every id in round {
    if not done.has(id) and stops.get(id) is some(other) and other.line.waiting.size > 0 {
      waiting_at(best, now) * from.seconds_to(other.at)
        >= waiting_at(other, now) * from.seconds_to(best.at)
    }
  }
}

// Whether a choice has the real waiting and travel of a stop where someone waits.
spec fn is_true_to_life(choice: Choice, stops: Map<StopId, Stop>, from: Point, now: Int) -> Bool {
  stops.get(choice.id) is some(stop)
    and stop.line.waiting.size > 0
    and choice.waiting == waiting_at(stop, now)
    and choice.travel == from.seconds_to(stop.at)
}

// The automatic driver goes where the most waiting has piled up per minute of travel. It passes
// over empty stops, but looks at them again each time that it sets off. A tie goes to the stop
// that was drawn first.
pub fn next_by_waiting(
  round: [StopId],
  done: [StopId],
  stops: Map<StopId, Stop>,
  from: Point,
  now: Int,
) -> StopId? {
  // It goes home exactly when nobody is waiting at a stop that's still to do.
  claim (result is none)
    == (every id in round { done.has(id) or not has_people_waiting(id, stops) })
  claim if result is some(chosen) { round.has(chosen) and not done.has(chosen) }
  claim if result is some(chosen) { is_next_by_waiting(chosen, round, done, stops, from, now) }

  var choices = List<Choice>()
  for place, id in round {
    invariant every choice in choices {
      round.has(choice.id) and not done.has(choice.id) and is_true_to_life(choice, stops, from, now)
    }

    invariant every seen in round[..place] {
      done.has(seen)
        or not has_people_waiting(seen, stops)
        or any choice in choices { choice.id == seen }
    }

    stop = stops.get(id) else continue
    if done.has(id) or stop.line.waiting.is_empty() { continue }
    choices.push(Choice {
      id,
      waiting: stop.line.total_wait(now),
      travel: from.seconds_to(stop.at),
    })
  }

  most_urgent(choices)?.id
}

// Whether this is the best of the stops that aren't taken, or else, if nobody waits at any of those
// that are still to do, the best of all.
pub spec fn is_next_around_others(
  chosen: StopId,
  round: [StopId],
  done: [StopId],
  taken: [StopId],
  stops: Map<StopId, Stop>,
  from: Point,
  now: Int,
) -> Bool {
  if any id in round {
    not taken.has(id) and not done.has(id) and has_people_waiting(id, stops)
  } {
    not taken.has(chosen) and is_next_by_waiting(chosen, round, done + taken, stops, from, now)
  } else {
    is_next_by_waiting(chosen, round, done, stops, from, now)
  }
}

// The automatic driver leaves the stops that are taken to the vans that have them. But it may not
// leave a waiting stop out of its round, so once only those are left, it goes to one anyway.
pub fn next_around_others(
  round: [StopId],
  done: [StopId],
  taken: [StopId],
  stops: Map<StopId, Stop>,
  from: Point,
  now: Int,
) -> StopId? {
  // Other vans never send it home, or keep it there, while someone waits at a stop that's to do.
  claim (result is none)
    == (every id in round { done.has(id) or not has_people_waiting(id, stops) })
  claim if result is some(chosen) {
    round.has(chosen)
      and not done.has(chosen)
      and is_next_around_others(chosen, round, done, taken, stops, from, now)
  }

  // If no other van has one of its stops, it chooses as if it were alone, even in a tie.
  claim if every id in round { not taken.has(id) } {
    result == next_by_waiting(round, done, stops, from, now)
  }

  best = try next_by_waiting(round, done, stops, from, now)
  if not taken.has(best) { return best }
  next_by_waiting(round.filter(id => not taken.has(id)), done, stops, from, now) else best
}
