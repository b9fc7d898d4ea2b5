// One van's visit to one stop, and the three rules for when it's over.
import ./queue { Queue }
import ./stop { StopId }

pub const largest_quota = 40

pub type Quota = Int where 1 <= it <= largest_quota
pub type Rule = until_empty | those_present | fixed(Quota)

// `first_latecomer` is the ticket of the first person to come after the van did. The rule isn't
// kept here, so that a stop's new rule applies at once to a van that's already there. `total_wait`
// adds up the waits of the people who have been served on this visit.
pub data Visit {
  stop: StopId,
  since: Int,
  first_latecomer: Int,
  sold: Int = 0,
  total_wait: Int = 0,
}

pub fn Visit.new(stop: StopId, line: Queue, now: Int) -> Visit {
  claim result.stop == stop and result.since == now
  claim result.sold == 0 and result.total_wait == 0 and result.first_latecomer == line.next_ticket()

  // No rule lets a van pull up at a line and go again with nobody served.
  claim every rule: Rule { must_stay(result, rule, line) == (line.waiting.size > 0) }

  Visit { stop, since: now, first_latecomer: line.next_ticket() }
}

// The rules as the spec words them. A van never waits at an empty stop to make up a number.
pub spec fn must_stay(visit: Visit, rule: Rule, line: Queue) -> Bool {
  match rule {
    :until_empty => not line.waiting.is_empty()
    :those_present => any customer in line.waiting { customer.ticket < visit.first_latecomer }
    :fixed(quota) => visit.sold < quota and not line.waiting.is_empty()
  }
}

// How many of the people who are in the line now this visit would serve, if it had the stop to
// itself.
pub fn Visit.cones_owed(self, rule: Rule, line: Queue) -> Int {
  claim 0 <= result <= line.waiting.size
  claim (result > 0) == must_stay(self, rule, line)

  // It owes a cone to just those whom the rule would allow when their turn came.
  claim every place, customer in line.waiting {
    (place < result) == match rule {
      :until_empty => true
      :those_present => customer.ticket < @first_latecomer
      :fixed(quota) => @sold + place < quota
    }
  }

  allowed = match rule {
    :until_empty => line.waiting.size
    :those_present => @first_latecomer - line.served
    :fixed(quota) => quota - @sold
  }

  allowed.clamp(0, line.waiting.size)
}

// How many people stand before this visit's flag, or 0 if it has none. `visits` is all that are
// going on at the stop. Fixed numbers add up, but under the other rules, vans that share a stop owe
// their cones to the same people.
pub fn Visit.people_flagged(self, visits: [Visit], rule: Rule, line: Queue) -> Int {
  claim 0 <= result <= line.waiting.size
  claim if visits.has(self) { (result > 0) == must_stay(self, rule, line) }

  owed = @cones_owed(rule, line)
  if owed == 0 or rule is not :fixed(_) { return owed }
  min(visits.sum(visit => visit.cones_owed(rule, line)), line.waiting.size)
}
