// All of the stops and vans, and the changes that a person can make to them.
import ./island
import ./point { Point }
import ./queue { Customer, is_in_order }
import ./stop { Stop, StopId }
import ./van { Sale, Van, has_stop, is_undisturbed }
import ./visit { Rule, Visit }

// There's one van of each flavor.
pub table Flavor | title: Str {
  strawberry     | "Strawberry"
  blueberry      | "Blueberry"
  mango          | "Mango"
  mint           | "Mint"
}

pub type Refusal = off_the_grass | too_close

// `now` is in seconds since the town began.
pub type Town {
  pub readonly now: Int = 0,
  pub readonly stops: Map<StopId, Stop> = Map(),
  pub readonly vans: List<Van>,
  served_at_removed_stops: Int = 0,
  next_id: StopId = 0,
} where vans.size == Flavor.all.size
  // Every cone that has left a van went to someone who queued for it.
  claim @vans.sum(van => van.cones.sold)
    == @stops.values().sum(park => park.line.served) + @served_at_removed_stops
  claim every id, _ in @stops { id < @next_id }
  // No two parks overlap. How far apart they are is worked out in floats, and only tested.
  claim every older_id, older in @stops {
    every newer_id, newer in @stops {
      older_id >= newer_id or older.at.distance_to(newer.at) >= 280
    }
  }
  // By the town's clock, each line is in the order that its people came.
  claim every _, park in @stops { is_in_order(park.line, @now) }
  // A van only serves where it's parked, and only drives to where its stop is.
  claim every van in @vans { is_in_right_place(van, @stops, @next_id) }
  // A round has only existing stops, and each of them once.
  claim every van in @vans {
    every place, id in van.round { @stops.has(id) and not van.round[..place].has(id) }
  }
  // No change takes anyone's place in a line, including a change that's written later.
  claim every method { keeps_places(old self, self) }
  // Only the passing of time moves a van, sells a cone or adds a ring.
  claim every method except [tick] { takes_no_time(old self, self) }
  // No change but drawing alters what's done on a round, and a stop that joins one is still to do.
  claim every method except [tick, draw_round] { keeps_progress(old self, self) }

// Whether, at each stop that's still there, everyone who hasn't been served has moved up by just
// the number who have, and anyone new is behind them and came just now.
spec fn keeps_places(before: Town, after: Town) -> Bool {
  every id, was in before.stops {
    if after.stops.get(id) is some(park) {
      served = park.line.served - was.line.served
      left = was.line.waiting.size - served
      0 <= served
        and 0 <= left <= park.line.waiting.size
        and park.line.waiting[..left] == was.line.waiting[served..]
        and every newcomer in park.line.waiting[left..] { newcomer.came_at == after.now }
    }
  }
}

// A stop that the van has in mind may have been removed, but no new one can get its id.
spec fn is_in_right_place(van: Van, stops: Map<StopId, Stop>, next_id: StopId) -> Bool {
  match van.activity {
    :loading => true
    :driving(trip) => if trip.stop is some(id) { is_at(id, trip.to, stops, next_id) }
    :serving(visit) => is_at(visit.stop, van.at, stops, next_id)
  }
}

spec fn is_at(id: StopId, place: Point, stops: Map<StopId, Stop>, next_id: StopId) -> Bool {
  id < next_id and if stops.get(id) is some(park) { park.at == place }
}

// Whether the clock and the vans have stood still, and no existing stop has a new sale or ring.
spec fn takes_no_time(before: Town, after: Town) -> Bool {
  after.now == before.now
    and (every k, van in before.vans { is_undisturbed(van, after.vans[k]) })
    and every id, was in before.stops {
      if after.stops.get(id) is some(park) {
        park.line.served == was.line.served and park.rings == was.rings
      }
    }
}

// Whether the stops that are done on each round are just those that were on it, and done, before.
spec fn keeps_progress(before: Town, after: Town) -> Bool {
  every k, was in before.vans {
    every id in after.vans[k].round {
      after.vans[k].done.has(id) == (was.round.has(id) and was.done.has(id))
    }
  }
}

pub fn Town.new() -> Town { Town { vans: [Van(), Van(), Van(), Van()] } }

// The same parks, popularities, rules, rounds and drivers, in a town that has only just begun.
pub fn Town.afresh(self) -> Town {
  claim result.now == 0
  claim every id: StopId { result.stops.has(id) == @stops.has(id) }
  claim every id, park in @stops {
    result.stops.get(id)
      == Stop { name: park.name, at: park.at, rule: park.rule, popularity: park.popularity }
  }

  claim every k, van in result.vans {
    van.round == @vans[k].round
      and van.is_automatic == @vans[k].is_automatic
      and van.activity is :loading
      and van.at == point.dairy
      and van.busy_for == 0
      and van.cones.aboard == 240
  }

  var stops = Map<StopId, Stop>(), vans = [Van(), Van(), Van(), Van()]
  for id, park in @stops {
    stops[id] = Stop { name: park.name, at: park.at, rule: park.rule, popularity: park.popularity }
  }

  for k, edit van in vans {
    van.round = @vans[k].round
    van.is_automatic = @vans[k].is_automatic
  }

  Town { stops, vans, next_id: @next_id }
}

pub fn Town.van(self, flavor: Flavor) -> read Van { @vans[Int(flavor)] }

// The stop whose park covers this place.
pub fn Town.stop_at(self, at: Point) -> StopId? {
  for id, park in @stops {
    if park.at.distance_to(at) < island.park_radius { return id }
  }

  none
}

// Where these stops are, leaving out any that have been removed.
pub fn Town.places_on(self, ids: [StopId]) -> List<Point> {
  ids.filter_map(id => @stops.get(id)?.at)
}

// The visits that are going on at a stop.
pub fn Town.visits_at(self, id: StopId) -> List<Visit> {
  @vans.filter_map(van => if van.activity is :serving(visit) and visit.stop == id {
    visit
  } else {
    none
  })
}

// The first van in the list that has this stop.
pub fn Town.van_with(self, id: StopId) -> Flavor? {
  claim (result is none) == (every van in @vans { not has_stop(van, id) })
  claim if result is some(first) {
    has_stop(@van(first), id) and every k in 0..Int(first) { not has_stop(@vans[k], id) }
  }

  Flavor.all.first_where(flavor => @van(flavor).taken_stop() == id)
}

pub data Cones { loaded: Int, sold: Int, aboard: Int }

pub fn Town.cones(self) -> Cones {
  claim result.loaded == result.sold + result.aboard
  claim result.loaded == @vans.sum(van => van.cones.loaded)
  claim result.sold == @vans.sum(van => van.cones.sold)
  claim result.aboard == @vans.sum(van => van.cones.aboard)

  var total = Cones { loaded: 0, sold: 0, aboard: 0 }
  for van in @vans {
    total.loaded += van.cones.loaded
    total.sold += van.cones.sold
    total.aboard += van.cones.aboard
  }

  total
}

// The stops that the van in this place in the list should pass over, if it sets off in its next
// step.
fn taken_for(place: Int, vans: [Van]) -> List<StopId> {
  proved require 0 <= place < vans.size
  claim if vans[place].is_automatic and vans[place].busy_for <= 1 {
    every id: StopId {
      result.has(id) == any k, van in vans { k != place and has_stop(van, id) }
    }
  }

  // Looking at the others for every van in every second would double the work of a trial.
  if not vans[place].is_automatic or vans[place].busy_for > 1 { return [] }
  vans[..place].filter_map(van => van.taken_stop())
    + vans[place + 1..].filter_map(van => van.taken_stop())
}

// A van and the stops after it has taken one step, and what it sold.
data Turn { van: Van, stops: Map<StopId, Stop>, sale: Sale? }

// A claim can't call Van.step, which edits its arguments, so it calls this.
fn turn_of(place: Int, vans: [Van; 4], take stops: Map<StopId, Stop>, now: Int) -> Turn {
  proved require 0 <= place < 4

  var van = vans[place]
  sale = van.step(edit stops, taken_for(place, vans), now)
  Turn { van, stops, sale }
}

// Lets a second pass, and returns the cones that were sold in it.
pub fn Town.tick(edit self) -> List<Sale> {
  spec was = old @vans
  spec first = turn_of(0, [was[0], was[1], was[2], was[3]], old @stops, old @now + 1)
  spec second = turn_of(1, [first.van, was[1], was[2], was[3]], first.stops, old @now + 1)
  spec third = turn_of(2, [first.van, second.van, was[2], was[3]], second.stops, old @now + 1)
  spec fourth = turn_of(3, [first.van, second.van, third.van, was[3]], third.stops, old @now + 1)
  spec turns = [first, second, third, fourth]

  // Each van takes exactly one step, in the order of the list, and sees the others as they are by
  // then. Nothing else happens, so all that Van.step claims is true of the town.
  claim @now == old @now + 1
  claim every k, van in @vans { identical(van, turns[k].van) }
  claim identical(@stops, fourth.stops)
  claim result == turns.filter_map(turn => turn.sale)

  // Whoever leaves a line has been sold a cone, and they're sold in the order that they stood.
  claim every id, before in old @stops {
    @stops.get(id) is some(after)
      and before.line.waiting
        == result.filter(sale => sale.stop == id).map(sale => sale.customer) + after.line.waiting
  }

  // Nobody comes to a park, or is lost from its count, and its popularity stays as it was.
  claim every id: StopId { @stops.has(id) == (old @stops).has(id) }
  claim every id, before in old @stops {
    @stops.get(id) is some(after)
      and after.came() == before.came()
      and after.line.served == before.line.served + result.count(sale => sale.stop == id)
      and after.popularity == before.popularity
  }

  // No wait that goes into a ring is negative.
  claim every sale in result { sale.customer.came_at < @now }

  @now += 1
  var sales = List<Sale>()
  for k in 0..@vans.size {
    invariant identical(@stops, if k == 0 { old @stops } else { turns[k - 1].stops })
    invariant every done in 0..k { identical(@vans[done], turns[done].van) }
    invariant every later in k..4 { identical(@vans[later], was[later]) }
    invariant sales == turns[..k].filter_map(turn => turn.sale)
    invariant every _, park in @stops {
      every customer in park.line.waiting { customer.came_at < @now }
    }

    invariant every sale in sales { sale.customer.came_at < @now }

    taken = taken_for(k, @vans)
    if @vans[k].step(edit @stops, taken, @now) is some(sale) { sales.push(sale) }
  }

  sales
}

pub fn Town.admit(edit self, id: StopId) {
  // A newcomer joins the back of the line, and waits from this second, unless the lawn has its 100
  // people already.
  claim if (old @stops).get(id) is some(before) and @stops.get(id) is some(after) {
    if before.line.waiting.size < 100 {
      after == Stop { ..before, line: after.line }
        and after.line.waiting
          == before.line.waiting + [Customer { ticket: before.line.next_ticket(), came_at: @now }]
    } else {
      after == Stop { ..before, found_full: before.found_full + 1 }
    }
  }

  claim changes_only_stop(id, old self, self)

  if edit @stops.get(id) is some(park) { park.admit(@now) }
}

// ## Changing the stops

// Whether everything but this one stop is as it was, and no stop was placed or removed.
spec fn changes_only_stop(id: StopId, before: Town, after: Town) -> Bool {
  identical(after, Town { ..before, stops: after.stops })
    and after.stops.has(id) == before.stops.has(id)
    and every other: StopId {
      other == id or after.stops.get(other) == before.stops.get(other)
    }
}

pub fn Town.refusal_at(self, at: Point) -> Refusal? {
  if not island.can_hold_park(at) { return :off_the_grass }
  if @stops.any((_, park) => park.at.distance_to(at) < 2 * island.park_radius) { return :too_close }
  none
}

pub fn Town.place_stop(edit self, at: Point) -> StopId {
  // A new stop has an id of its own, and nobody in its line or its rings.
  claim fails == (old @refusal_at(at) is not none)
  claim if fails { identical(self, old self) }
  claim if succeeds {
    not (old @stops).has(result)
      and @stops.get(result) is some(park)
      and park.at == at
      and park.line.waiting.is_empty()
      and park.rings.is_empty()
      and every other: StopId {
        other == result or @stops.get(other) == (old @stops).get(other)
      }
  }

  claim @vans == old @vans and @now == old @now

  if @refusal_at(at) is some(refusal) { fail refusal }
  name = island.park_names.first_where(name => not @stops.any((_, park) => park.name == name))
    else panic("the island has more parks than names")
  @stops[@next_id] = Stop { name, at, last_left_at: @now }
  @next_id += 1
  @next_id - 1
}

// Anyone who's still waiting there goes home.
pub fn Town.remove_stop(edit self, id: StopId) {
  claim not @stops.has(id) and @now == old @now
  claim every other: StopId { other == id or @stops.get(other) == (old @stops).get(other) }

  // The other stops keep their places on each round.
  claim every k, van in old @vans {
    @vans[k].round == van.round.filter(other => other != id)
      and @vans[k].is_automatic == van.is_automatic
      and @vans[k].done == van.done
      and is_undisturbed(van, @vans[k])
  }

  removed = @stops.swap_remove(id) else return
  @served_at_removed_stops += removed.line.served
  for edit van in @vans { van.round.retain(other => other != id) }
}

pub fn Town.set_rule(edit self, id: StopId, rule: Rule) {
  claim if (old @stops).get(id) is some(before) { @stops.get(id) == Stop { ..before, rule } }
  claim changes_only_stop(id, old self, self)

  if edit @stops.get(id) is some(park) { park.rule = rule }
}

pub fn Town.set_popularity(edit self, id: StopId, people_an_hour: Int) {
  claim if (old @stops).get(id) is some(before) {
    @stops.get(id) == Stop { ..before, popularity: people_an_hour }
  }

  claim changes_only_stop(id, old self, self)

  if edit @stops.get(id) is some(park) { park.popularity = people_an_hour }
}

// ## Changing the rounds

// Whether everything but this one van's round, what's done on it, and its driver is as it was.
spec fn changes_only_van(flavor: Flavor, before: Town, after: Town) -> Bool {
  identical(after, Town { ..before, vans: after.vans })
    and is_undisturbed(before.van(flavor), after.van(flavor))
    and every k, van in before.vans { k == Int(flavor) or after.vans[k] == van }
}

// The existing stops among these, each in the place where it's first named.
spec fn existing_stops_among(ids: [StopId], stops: Map<StopId, Stop>) -> [StopId] {
  id = ids.last() else return []
  earlier = ids[..ids.size - 1]
  existing_stops_among(earlier, stops)
    + (if stops.has(id) and not earlier.has(id) { [id] } else { [] })
}

pub spec fn has_no_repeats(ids: [StopId]) -> Bool {
  every place, id in ids { not ids[..place].has(id) }
}

proof fn only_removed_stops_drop_out(ids: [StopId], stops: Map<StopId, Stop>) {
  claim if has_no_repeats(ids) {
    existing_stops_among(ids, stops) == ids.filter(id => stops.has(id))
  }

  if ids.size > 0 { only_removed_stops_drop_out(ids[..ids.size - 1], stops) }
}

// A round has each stop once, so repeats are dropped. The van first finishes the drive or the visit
// that it's on. Stops that were on the round already stay done or to do, so this is for reordering,
// ticking and unticking.
pub fn Town.set_round(edit self, flavor: Flavor, ids: [StopId]) {
  claim @van(flavor).round == existing_stops_among(ids, @stops)
  claim @van(flavor).is_automatic == old @van(flavor).is_automatic
  claim changes_only_van(flavor, old self, self)

  // The first claim covers this one. But without it, the proofs of routing.add_call and
  // Plan.with_rounds need a long search.
  claim if has_no_repeats(ids) { @van(flavor).round == ids.filter(id => @stops.has(id)) }

  proof only_removed_stops_drop_out(ids, @stops)
  var round = List<StopId>()
  for place, id in ids {
    invariant round == existing_stops_among(ids[..place], @stops)

    if @stops.has(id) and not round.has(id) { round.push(id) }
  }

  edit van = @vans[Int(flavor)]
  van.mark_to_do(round.filter(id => not van.round.has(id)))
  van.round = round
}

// A round that's drawn is driven in full, even if it's the one that the van had.
pub fn Town.draw_round(edit self, flavor: Flavor, ids: [StopId]) {
  claim @van(flavor).round == existing_stops_among(ids, @stops)
  claim every id in @van(flavor).round { not @van(flavor).done.has(id) }
  claim @van(flavor).is_automatic == old @van(flavor).is_automatic
  claim changes_only_van(flavor, old self, self)

  // The first claim covers this one too, but the proof of Plan.apply_to needs it.
  claim if has_no_repeats(ids) { @van(flavor).round == ids.filter(id => @stops.has(id)) }

  @set_round(flavor, ids)
  @vans[Int(flavor)].mark_to_do(ids)
}

pub fn Town.set_automatic(edit self, flavor: Flavor, is_automatic: Bool) {
  claim @van(flavor).is_automatic == is_automatic and @van(flavor).round == old @van(flavor).round
  claim @van(flavor).done == old @van(flavor).done
  claim changes_only_van(flavor, old self, self)

  @vans[Int(flavor)].is_automatic = is_automatic
}
