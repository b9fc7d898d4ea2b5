// A stop in a park: its rule, its queue, and the rings that record its waits.
import ./point { Point }
import ./queue { Queue }
import ./visit { Rule, Visit }

pub const rings_kept = 12

pub type StopId = Int

// The waits of the people whom one van served on one visit.
pub data Ring { served: Int = 0, total_wait: Int = 0 }

pub fn Ring.mean_wait(self) -> Int {
  claim if @served == 0 { result == 0 }
  claim if @served > 0 and @total_wait >= 0 {
    result * @served <= @total_wait < (result + 1) * @served
  }

  if @served == 0 { 0 } else { @total_wait / @served }
}

// `popularity` is how many people come in an hour at the height of the afternoon. `rings` runs from
// the oldest to the newest.
pub data Stop {
  name: Text,
  at: Point,
  rule: Rule = :those_present,
  popularity: Int = 50,
  line: Queue = Queue(),
  rings: List<Ring> = [],
  last_left_at: Int = 0,
  found_full: Int = 0,
}

// Everyone who has ever come, including those who found the lawn full.
pub fn Stop.came(self) -> Int { @line.next_ticket() + @found_full }

pub fn Stop.admit(edit self, now: Int) {
  if @line.is_full() { @found_full += 1 }
  @line.join(now)
}

pub fn Stop.add_ring(edit self, ended: Visit, now: Int) {
  @rings.push(Ring { served: ended.sold, total_wait: ended.total_wait })
  if @rings.size > rings_kept { _ = @rings.remove(0) }
  @last_left_at = now
}

// The ring that's still growing has everyone who's in no other yet: those who have been served on
// the visits that are going on here, and those in the line, as if they were served this second.
pub fn Stop.ring_so_far(self, visits: [Visit], now: Int) -> Ring {
  Ring {
    served: visits.sum(visit => visit.sold) + @line.waiting.size,
    total_wait: visits.sum(visit => visit.total_wait) + @line.total_wait(now),
  }
}
