// A van, one second at a time. It loads at the dairy, drives, and serves.
import ./driver { has_people_waiting, is_next_around_others, is_next_as_drawn }
import ./freezer { Freezer }
import ./point { Point }
import ./queue { Customer }
import ./stop { Stop, StopId }
import ./visit { Visit, must_stay }

pub const seconds_per_cone = 15
const seconds_to_load = 60

// A van can't leave a stop for more cones without breaking its rule, so the dairy sends them by
// balloon, early enough that the van never runs out.
pub const balloon_seconds = 600
const low_stock = 45

// A trip with no stop is the drive home.
pub data Trip { from: Point, to: Point, stop: StopId? }
pub type Activity = loading | driving(Trip) | serving(Visit)

pub data Sale { stop: StopId, customer: Customer }

// `at` is where it last pulled up, `busy_for` counts down to its next decision, and `balloon_in`
// counts down to a delivery. `trail` has each visit of this lap in order, and `done` has the stops
// among those that haven't been drawn or ticked since.
pub type Van {
  pub round: List<StopId> = [],
  pub is_automatic: Bool = false,
  pub readonly activity: Activity = :loading,
  pub readonly at: Point = point.dairy,
  pub readonly busy_for: Int = 0,
  pub readonly trail: List<StopId> = [],
  pub readonly done: List<StopId> = [],
  pub readonly cones: Freezer,
  pub readonly balloon_in: Int? = none,
}
  claim @busy_for >= 0
  claim if @activity is :loading { @done.is_empty() }
  // The cones aboard always last until more come, with one to spare.
  claim @cones.aboard > 0
  claim match @balloon_in {
    none => @cones.aboard > low_stock
    some(seconds) => 0 < seconds <= (@cones.aboard - 1) * seconds_per_cone + @busy_for
  }

pub fn Van.new() -> Van {
  claim result.activity is :loading and result.at == point.dairy and result.busy_for == 0

  var cones = Freezer()
  cones.fill()
  Van { cones }
}

// The stop that it's serving.
pub fn Van.stop(self) -> StopId? {
  if @activity is :serving(visit) { visit.stop } else { none }
}

// Whether it's serving at this stop, or is driving to it and still has it on its round.
pub spec fn has_stop(van: Van, id: StopId) -> Bool {
  match van.activity {
    :loading => false
    :driving(trip) => trip.stop == id and van.round.has(id)
    :serving(visit) => visit.stop == id
  }
}

// The stop that it has, as the other vans see it. A van that's driving to a stop which has left its
// round won't serve there, so it has none.
pub fn Van.taken_stop(self) -> StopId? {
  claim every id: StopId { (result == id) == has_stop(self, id) }

  if @activity is :driving(trip) and trip.stop is some(id) and @round.has(id) {
    id
  } else {
    @stop()
  }
}

// Where its next drive will start from.
pub fn Van.next_start(self) -> Point {
  if @activity is :driving(trip) { trip.to } else { @at }
}

pub fn Van.is_going_home(self) -> Bool { @activity is :driving(trip) and trip.stop is none }

pub fn Van.mark_to_do(edit self, ids: [StopId]) { @done.retain(id => not ids.has(id)) }

// Whether nothing differs but what a person may choose, which is the round, what's still to do on
// it, and the driver.
pub spec fn is_undisturbed(before: Van, after: Van) -> Bool {
  after == Van { ..before, round: after.round, done: after.done, is_automatic: after.is_automatic }
}

// Whether it's at a stop whose rule says that there's someone still to serve.
pub spec fn is_held(van: Van, stops: Map<StopId, Stop>) -> Bool {
  van.activity is :serving(visit)
    and stops.get(visit.stop) is some(here)
    and must_stay(visit, here.rule, here.line)
}

// `taken` has the stops that the other vans have.
pub fn Van.step(edit self, edit stops: Map<StopId, Stop>, taken: [StopId], now: Int) -> Sale? {
  // The claims are grouped by README.md's rules. They spell out its numbers, so that they don't
  // follow a slip in a constant.
  spec is_free = old @busy_for <= 1
  spec was_held = is_held(old self, old stops)

  // ## A van follows each stop's rule exactly

  // It sells a cone exactly when its hands are free and the rule says to stay.
  claim (result is not none) == (is_free and was_held)

  // A cone takes 15 seconds, and a van that's busy carries on.
  claim if result is not none { @busy_for == 15 }
  claim if not is_free { @busy_for == old @busy_for - 1 }
  claim if not is_free { @activity == old @activity }

  // A drive to an existing stop that's still on its round ends in a visit that starts at once, and
  // knows who was there at that moment.
  claim if is_free and old @activity is :driving(trip) and trip.stop is some(id) {
    if @round.has(id) and stops.get(id) is some(here) {
      @activity is :serving(visit)
        and visit.stop == id
        and @busy_for == 0
        and visit.since == now
        and visit.sold == 0
        and visit.total_wait == 0
        and visit.first_latecomer == here.line.next_ticket()
    }
  }

  // It neither leaves early nor lingers.
  claim if old @activity is :serving(visit) {
    if is_free and not was_held {
      @activity is :driving(_)
    } else {
      @activity is :serving(same)
        and same.stop == visit.stop
        and same.since == visit.since
        and same.first_latecomer == visit.first_latecomer
    }
  }

  // Under "only those present" it serves no latecomer, and it never goes past a fixed number.
  claim if result is some(sale) and @activity is :serving(visit) {
    match stops.get(sale.stop)?.rule {
      some(:until_empty) => true
      some(:those_present) => sale.customer.ticket < visit.first_latecomer
      some(:fixed(quota)) => visit.sold <= quota
      none => false
    }
  }

  // ## Customers are served in the order they came

  // The cone goes to the first person in that stop's line, and no line changes in any other way.
  claim every id, before in old stops {
    stops.get(id) is some(after)
      and after.rule == before.rule
      and (if result is some(sale) and sale.stop == id {
        old @stop() == id
          and sale.customer == before.line.waiting[0]
          and after.line.waiting == before.line.waiting[1..]
      } else {
        after.line == before.line
      })
  }

  // ## No driver leaves a waiting stop out of a round

  // It never turns for home while someone waits at a stop that's still to do.
  claim if @is_going_home() and not old @is_going_home() {
    every id in @round { @done.has(id) or not has_people_waiting(id, stops) }
  }

  // Only finishing a visit makes a stop done, and each lap begins with none done.
  claim if old @activity is :serving(visit) {
    @done == (if is_free and not was_held { old @done + [visit.stop] } else { old @done })
  }

  claim if old @activity is not :serving(_) {
    @done == (if is_free and old @is_going_home() { [] } else { old @done })
  }

  // Each drive is to a stop that's still to do, so a lap can't go in circles.
  claim if is_free and @activity is :driving(trip) and trip.stop is some(id) {
    @round.has(id) and not @done.has(id)
  }

  // It never begins a visit to a stop that isn't on its round.
  claim if old @activity is not :serving(_) and @activity is :serving(visit) {
    @round.has(visit.stop)
  }

  // If its stop was removed or has left its round while it was on the way, it drives on at once.
  claim if is_free and old @activity is :driving(trip) and trip.stop is some(id) {
    (@round.has(id) and stops.has(id)) or @activity is :driving(_)
  }

  // It doesn't idle at the dairy while someone waits, or leave it just to drive home again.
  claim if is_free and old @activity is :loading and @activity is not :driving(_) {
    every id in @round { not has_people_waiting(id, stops) }
  }

  claim if old @activity is :loading { not @is_going_home() }

  // ## Each driver chooses its next stop by its own rule

  // Each time that it sets off, its own driver chooses, from where the van is at that moment.
  claim if is_free and @activity is :driving(trip) and trip.stop is some(id) {
    if @is_automatic {
      is_next_around_others(id, @round, @done, taken, stops, @at, now)
    } else {
      is_next_as_drawn(id, @round, @done, stops)
    }
  }

  // A driver who isn't automatic passes over no existing stop, even an empty one.
  claim if is_free and not @is_automatic {
    if @is_going_home() or (old @activity is :loading and @activity is :loading) {
      every id in @round { @done.has(id) or not stops.has(id) }
    }
  }

  // ## Driving and loading take their exact time

  // A drive starts where the van is and leads to its stop, or else to the dairy. It lasts as long
  // as that distance takes, and nothing else moves the van.
  claim if is_free and @activity is :driving(trip) {
    trip.from == @at
      and (if trip.stop is some(id) {
        stops.get(id)?.at == trip.to
      } else {
        trip.to == point.dairy
      })
      and @busy_for == trip.from.seconds_to(trip.to)
  }

  claim @at == (if is_free and old @activity is :driving(trip) { trip.to } else { old @at })

  // At home it fills its freezer, which takes a minute. It's never kept there for longer.
  claim if is_free and old @is_going_home() {
    @activity is :loading and @busy_for == 60 and @cones.aboard == 240
  }

  claim if is_free and old @activity is :loading {
    @activity is :driving(_) or (@activity is :loading and @busy_for == 0)
  }

  // ## Cones loaded equal cones sold plus those aboard

  // Freezer keeps that sum. A sale counts once for the van, and once at all of the stops together.
  claim @cones.sold == old @cones.sold + (if result is none { 0 } else { 1 })
  claim stops.values().sum(park => park.line.served)
    == (old stops).values().sum(park => park.line.served) + (if result is none { 0 } else { 1 })

  // Cones are loaded only as it gets home, or as a balloon lands.
  claim if old @balloon_in != 1 and not (is_free and old @is_going_home()) {
    @cones.loaded == old @cones.loaded
  }

  // A balloon is sent only by the sale that leaves 45 cones or fewer, and takes ten minutes.
  claim @balloon_in == match old @balloon_in {
    some(seconds) if seconds > 1 => some(seconds - 1)
    else => if result is not none and @cones.aboard <= 45 { some(600) } else { none }
  }

  // ## A ring records one visit

  // A visit counts each person whom its van serves, and their wait.
  claim if old @activity is :serving(visit) and @activity is :serving(same) {
    same.sold == visit.sold + (if result is none { 0 } else { 1 })
      and same.total_wait
        == visit.total_wait + (if result is some(sale) { now - sale.customer.came_at } else { 0 })
  }

  // Leaving a stop adds a ring there, of the people whom that visit served. No ring changes in any
  // other way, except that the oldest makes room.
  claim every id, before in old stops {
    stops.get(id) is some(after)
      and (if is_free and not was_held and old @activity is :serving(visit) and visit.stop == id {
        after.last_left_at == now
          and after.rings.last() is some(ring)
          and ring.served == visit.sold
          and ring.total_wait == visit.total_wait
          and after.rings[..after.rings.size - 1]
            == before.rings[if before.rings.size < 12 { 0 } else { 1 }..]
      } else {
        after.rings == before.rings and after.last_left_at == before.last_left_at
      })
  }

  // ## A step changes nothing else

  // It places and removes no stop, and changes nothing at one but its line and its rings.
  claim every id: StopId { stops.has(id) == (old stops).has(id) }
  claim every id, before in old stops {
    stops.get(id) is some(after)
      and after
        == Stop { ..before, line: after.line, rings: after.rings, last_left_at: after.last_left_at }
  }

  // The van's round and driver are for a person to choose.
  claim @round == old @round and @is_automatic == old @is_automatic

  // ## The step itself

  @count_down()
  if @busy_for > 0 { return none }
  match @activity {
    :loading => if @next_stop(stops, taken, now) is not none { @set_off(stops, taken, now) }
    :driving(trip) => @arrive(trip, stops, taken, now)
    :serving(visit) => return @serve_or_leave(visit, edit stops, taken, now)
  }

  none
}

fn Van.count_down(edit self) {
  @busy_for = max(@busy_for - 1, 0)
  seconds = @balloon_in else return
  if seconds > 1 {
    @balloon_in = seconds - 1
  } else {
    @cones.fill()
    @balloon_in = none
  }
}

fn Van.next_stop(self, stops: Map<StopId, Stop>, taken: [StopId], now: Int) -> StopId? {
  if @is_automatic {
    driver.next_around_others(@round, @done, taken, stops, @at, now)
  } else {
    driver.next_as_drawn(@round, @done, stops)
  }
}

fn Van.set_off(edit self, stops: Map<StopId, Stop>, taken: [StopId], now: Int) {
  next = @next_stop(stops, taken, now)
  to = if next is some(id) and stops.get(id) is some(there) { there.at } else { point.dairy }
  @activity = :driving(Trip { from: @at, to, stop: next })
  @busy_for += @at.seconds_to(to)
}

fn Van.arrive(edit self, trip: Trip, stops: Map<StopId, Stop>, taken: [StopId], now: Int) {
  @at = trip.to
  id = trip.stop else return @begin_lap()

  // The stop may have been taken off the round, or removed, while the van was on its way.
  if not @round.has(id) { return @set_off(stops, taken, now) }
  here = stops.get(id) else return @set_off(stops, taken, now)
  @activity = :serving(Visit(id, here.line, now))
}

fn Van.begin_lap(edit self) {
  @cones.fill()
  @trail.clear()
  @done.clear()
  @activity = :loading
  @busy_for += seconds_to_load
}

// One more cone, or go?
fn Van.serve_or_leave(
  edit self,
  take visit: Visit,
  edit stops: Map<StopId, Stop>,
  taken: [StopId],
  now: Int,
) -> Sale? {
  proved require @busy_for == 0 and @activity is :serving(_)

  if edit stops.get(visit.stop) is some(here) {
    if visit.cones_owed(here.rule, here.line) > 0 {
      customer = here.line.serve()
      visit.sold += 1
      visit.total_wait += now - customer.came_at
      @activity = :serving(visit)
      @scoop()
      return Sale { stop: visit.stop, customer }
    }

    here.add_ring(visit, now)
  }

  @trail.push(visit.stop)
  @done.push(visit.stop)
  @set_off(stops, taken, now)
  none
}

fn Van.scoop(edit self) {
  proved require @busy_for == 0

  @cones.sell()
  @busy_for = seconds_per_cone
  if @cones.aboard <= low_stock and @balloon_in is none { @balloon_in = balloon_seconds }
}
