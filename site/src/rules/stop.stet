// A stop in a park: its rule, its queue, and the rings that record its waits.
import ./point { Point }
import ./queue { Customer, Queue }
import ./visit { Rule }

pub const rings_kept = 12

pub type StopId = Int

// The waits of the people who were served between one van's leaving and the next's.
pub data Ring { served: Int = 0, total_wait: Int = 0 }

pub fn Ring.mean_wait(self) -> Int {
  if @served == 0 { 0 } else { @total_wait / @served }
}

// `popularity` is how many people come in an hour at the height of the afternoon. `rings` runs from
// the oldest to the newest, and `growing` will be the next.
pub data Stop {
  name: Text,
  at: Point,
  rule: Rule = :those_present,
  popularity: Int = 50,
  line: Queue = Queue(),
  rings: List<Ring> = [],
  growing: Ring = Ring {},
  last_left_at: Int = 0,
  walked_on: Int = 0,
}

pub fn Stop.admit(edit self, now: Int) {
  if @line.is_full() { @walked_on += 1 }
  @line.join(now)
}

pub fn Stop.serve(edit self, now: Int) -> Customer {
  proved require not @line.waiting.is_empty()

  customer = @line.serve()
  @growing.served += 1
  @growing.total_wait += now - customer.came_at
  customer
}

pub fn Stop.close_ring(edit self, now: Int) {
  @rings.push(replace(edit @growing, Ring {}))
  if @rings.size > rings_kept { _ = @rings.remove(0) }
  @last_left_at = now
}

// What the next ring would record if everyone in the line were served this second.
pub fn Stop.ring_so_far(self, now: Int) -> Ring {
  Ring {
    served: @growing.served + @line.waiting.size,
    total_wait: @growing.total_wait + @line.total_wait(now),
  }
}
