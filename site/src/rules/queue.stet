// The line of people at one stop. Other modules can only join its back and serve its front.

// A lawn holds this many people. Anyone who finds it full walks on.
pub const capacity = 100

// Tickets are numbered from 0 in the order that people come. Times are in seconds.
pub data Customer { ticket: Int, came_at: Int }

pub type Queue { pub readonly waiting: List<Customer> = [], pub readonly served: Int = 0 }
  claim @waiting.size <= capacity
  // The line is in the order of its tickets, and has every ticket that hasn't been served.
  claim every place, customer in @waiting { customer.ticket == @served + place }

pub fn Queue.new() -> Queue { Queue {} }

pub fn Queue.next_ticket(self) -> Int { @served + @waiting.size }

pub fn Queue.is_full(self) -> Bool { @waiting.size == capacity }

// Whether nobody stands behind someone who came later, and nobody has come after this time.
pub spec fn is_in_order(line: Queue, now: Int) -> Bool {
  every place, customer in line.waiting {
    customer.came_at <= now
      and every ahead in 0..place { line.waiting[ahead].came_at <= customer.came_at }
  }
}

pub fn Queue.join(edit self, now: Int) {
  spec newcomer = Customer { ticket: old @next_ticket(), came_at: now }

  claim if old @waiting.size < capacity { @waiting == old @waiting + [newcomer] }
  claim if old @waiting.size == capacity { @waiting == old @waiting }
  claim @served == old @served

  if not @is_full() {
    @waiting.push(Customer { ticket: @next_ticket(), came_at: now })
  }
}

pub fn Queue.serve(edit self) -> Customer {
  proved require not @waiting.is_empty()
  claim result == old @waiting[0] and @waiting == (old @waiting)[1..]
  claim @served == old @served + 1

  @served += 1
  @waiting.remove(0)
}

// How long everyone in the line has waited so far, added together.
pub fn Queue.total_wait(self, now: Int) -> Int { @waiting.sum(customer => now - customer.came_at) }

pub fn Queue.longest_wait(self, now: Int) -> Int {
  claim if @waiting.is_empty() {
    result == 0
  } else {
    any customer in @waiting { result == now - customer.came_at }
  }

  claim if is_in_order(self, now) {
    every customer in @waiting { result >= now - customer.came_at }
  }

  now - (@waiting.first()?.came_at else now)
}
