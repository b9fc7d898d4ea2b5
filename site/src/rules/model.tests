// A plain town, written from README.md, to compare the real one with. It has no tickets, countdowns
// or floats, and shares no function with the real one, so a slip that's in both the code and its
// claim still shows here.
import ./point { Point }
import ./town { Flavor, Town }
import ./van { Activity }
import ./visit { Rule }

data Person { name: Int, came_at: Int }

// Each ring is the waits of one visit. A park's id is its place in the list.
data Park {
  at: Point,
  exists: Bool = true,
  rule: Rule = :those_present,
  line: List<Person> = [],
  rings: List<List<Int>> = [],
}

type Errand = at_dairy | going_home | going_to(Int) | serving(Int)

// `at` is where it is or will next pull up, and `owed` has the stops that are still to do.
// `present` and `waits` are about its visit.
data PlainVan {
  round: List<Int> = [],
  is_automatic: Bool = false,
  errand: Errand = :at_dairy,
  at: Point = Point { x: 0, y: 0 },
  free_at: Int = 0,
  owed: List<Int> = [],
  present: List<Person> = [],
  waits: List<Int> = [],
}

fn drive_time(from: Point, to: Point) -> Int {
  ((to.x - from.x).pow(2) + (to.y - from.y).pow(2)).isqrt() / 2 + 1
}

fn PlainVan.has(self, id: Int) -> Bool {
  @errand == :serving(id) or (@errand == :going_to(id) and @round.has(id))
}

fn PlainVan.choose(self, parks: [Park], others: [PlainVan], now: Int) -> Int? {
  to_do = @round.filter(id => parks[id].exists and @owed.has(id))
  if not @is_automatic { return to_do.first() }

  waiting = parks.map(park => park.line.sum(person => now - person.came_at))
  travel = parks.map(park => drive_time(@at, park.at))
  var wanted = to_do.filter(id => not parks[id].line.is_empty())
  if wanted.any(id => others.all(other => not other.has(id))) {
    for other in others { wanted.retain(id => not other.has(id)) }
  }

  wanted.first_where(
    id => wanted.all(other => waiting[id] * travel[other] >= waiting[other] * travel[id])
  )
}

fn PlainVan.drive_on(edit self, parks: [Park], others: [PlainVan], now: Int) {
  (errand, to) = match @choose(parks, others, now) {
    some(id) => (Errand.going_to(id), parks[id].at)
    none => (Errand.going_home, Point { x: 0, y: 0 })
  }

  @errand = errand
  @free_at = now + drive_time(@at, to)
  @at = to
}

fn PlainVan.has_another_customer(self, park: Park) -> Bool {
  next = park.line.first() else return false
  match park.rule {
    :until_empty => true
    :those_present => @present.has(next)
    :fixed(quota) => @waits.size < quota
  }
}

fn PlainVan.act(edit self, edit parks: [Park], others: [PlainVan], now: Int) {
  match @errand {
    :at_dairy => if @choose(parks, others, now) is not none { @drive_on(parks, others, now) }
    :going_home => {
      @errand = :at_dairy
      @owed = @round
      @free_at = now + 60
    }
    :going_to(id) => if parks[id].exists and @round.has(id) {
      @errand = :serving(id)
      @present = parks[id].line
    } else {
      @drive_on(parks, others, now)
    }
    :serving(id) => if parks[id].exists and @has_another_customer(parks[id]) {
      @waits.push(now - parks[id].line.remove(0).came_at)
      @free_at = now + 15
    } else {
      parks[id].rings.push(replace(edit @waits, []))
      @owed.retain(other => other != id)
      @drive_on(parks, others, now)
    }
  }
}

// ## Running both

// The first two are as far from the dairy as each other, so that there are ties.
const spots: List<Point> = [
  Point { x: 250, y: 0 },
  Point { x: -250, y: 0 },
  Point { x: 100, y: -300 },
  Point { x: 450, y: 220 },
]

type Spot = Int where 0 <= it < 4

type Change =
  | crowd(Spot, u8)
  | rule(Spot, Rule)
  | draw(Flavor, List<Spot>)
  | reverse_round(Flavor)
  | tick_or_untick(Flavor, Spot)
  | automatic(Flavor, Bool)
  | remove_or_place(Spot)

// `ids` has the newest stop on each spot, which may have been removed.
data Both {
  town: Town = Town(),
  parks: List<Park> = [],
  vans: List<PlainVan> = List.filled(4, PlainVan {}),
  ids: List<Int> = [0, 1, 2, 3],
  now: Int = 0,
  people: Int = 0,
}

fn Both.place(edit self, spot: Int) {
  @ids[spot] = @town.place_stop(spots[spot]) catch _ { panic("the spot is free") }
  expect @ids[spot] == @parks.size
  @parks.push(Park { at: spots[spot] })
}

fn Both.apply(edit self, change: Change) {
  match change {
    :crowd(spot, size) => for _ in 0..size {
      @town.admit(@ids[spot])
      @people += 1
      edit line = @parks[@ids[spot]].line
      if line.size < 100 { line.push(Person { name: @people, came_at: @now }) }
    }
    :rule(spot, rule) => {
      @town.set_rule(@ids[spot], rule)
      @parks[@ids[spot]].rule = rule
    }
    :draw(flavor, drawn) => {
      round = drawn.map(spot => @ids[spot])
      @town.draw_round(flavor, round)
      @vans[Int(flavor)].round = round
      @vans[Int(flavor)].owed = round
    }
    :reverse_round(flavor) => {
      @vans[Int(flavor)].round.reverse()
      @town.set_round(flavor, @vans[Int(flavor)].round)
    }
    :tick_or_untick(flavor, spot) => {
      id = @ids[spot]
      edit van = @vans[Int(flavor)]
      if van.round.has(id) {
        van.round.retain(other => other != id)
      } else {
        van.round.push(id)
        van.owed.push(id)
      }

      @town.set_round(flavor, van.round)
    }
    :automatic(flavor, is_automatic) => {
      @town.set_automatic(flavor, is_automatic)
      @vans[Int(flavor)].is_automatic = is_automatic
    }
    :remove_or_place(spot) => if @parks[@ids[spot]].exists {
      @town.remove_stop(@ids[spot])
      @parks[@ids[spot]].exists = false
    } else {
      @place(spot)
    }
  }
}

fn Both.run(edit self, seconds: Int) {
  for _ in 0..seconds {
    _ = @town.tick()
    @now += 1
    for k in 0..4 {
      // Copying the others is slow, so it's only done for a van that has something to decide.
      if @now >= @vans[k].free_at {
        others = @vans[..k] + @vans[k + 1..]
        @vans[k].act(edit @parks, others, @now)
      }

      expect @vans[k].errand == errand_of(@town.vans[k].activity)
    }
  }

  for id, park in @parks {
    expect @town.stops.has(id) == park.exists
    stop = @town.stops.get(id) else continue
    expect stop.line.waiting.map(customer => customer.came_at)
      == park.line.map(person => person.came_at)
    expect stop.rings.map(ring => (ring.served, ring.total_wait))
      == park.rings[max(park.rings.size - 12, 0)..].map(waits => (waits.size, waits.sum()))
  }

  expect @town.cones().sold
    == @parks.sum(park => park.rings.sum(waits => waits.size)) + @vans.sum(van => van.waits.size)
}

fn errand_of(activity: Activity) -> Errand {
  match activity {
    :loading => :at_dairy
    :driving(trip) => if trip.stop is some(id) { :going_to(id) } else { :going_home }
    :serving(visit) => :serving(visit.stop)
  }
}

// Every van begins with all four stops, in an order of its own, and two are automatic.
fn busy_island(crowds: [u8; 4]) -> Both {
  var both = Both {}
  for spot in 0..4 {
    both.place(spot)
    both.apply(:crowd(spot, crowds[spot]))
  }

  for k, flavor in Flavor.all {
    both.apply(:draw(flavor, [k % 4, (k + 1) % 4, (k + 2) % 4, (k + 3) % 4]))
    both.apply(:automatic(flavor, k % 2 == 1))
  }

  both
}

test "whatever is changed, the town does what a plain one does, second by second" (
  crowds: [u8; 4],
  changes: [(Change, u8)],
) {
  var both = busy_island(crowds)
  for (change, seconds) in changes {
    both.apply(change)
    both.run(Int(seconds))
  }

  both.run(1500)
}

// Generated runs are short, and seldom fill a stop's twelve rings or need a balloon.
test "the two towns still agree after a long day, with one park that's never empty" {
  var both = busy_island([100, 0, 7, 30])
  for change in [Change.rule(0, :until_empty), :rule(2, :fixed(3))] { both.apply(change) }
  for minute in 0..540 {
    both.apply(:crowd(0, if minute < 120 { 20 } else { 2 }))
    both.apply(:crowd(minute % 4, 2))
    both.run(60)
  }

  expect both.parks.all(park => park.rings.size > 12)
  expect both.parks[0].rings.any(waits => waits.size > 240)
}
