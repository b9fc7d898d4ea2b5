import ../opening { Park }
import ../rules/town { Flavor }
import ./helpers { Change, opening_town, town_after }

fn at(results: Map<StopId, Figures>, park: Park) -> Figures {
  results.get(Int(park)) else panic("it's there")
}

fn minutes(found: Figures) -> F64 { F64(found.mean() else panic("nobody came")) / 10.0 }

test "in the opening's plan, the Lido keeps the Bandstand and Duck Pond waiting" {
  results = run(opening_town())
  expect 3950 <= figures.total(results.values()).came <= 4500
  expect minutes(at(results, :bandstand)) > 60.0 and minutes(at(results, :duck_pond)) > 60.0
  expect minutes(at(results, :lido)) < 25.0
}

test "serving those present at the Lido helps its neighbors, at its own cost" {
  (before, after) = (run(opening_town()), run(town_after([:rule(:lido, :those_present)])))
  for park in Park.all {
    expect at(after, park).came == at(before, park).came
    expect (at(after, park) == at(before, park)) == (park.flavor != :strawberry)
  }

  expect minutes(at(after, :bandstand)) < 30.0 and minutes(at(after, :duck_pond)) < 30.0
  expect minutes(at(after, :lido)) > 35.0 and at(after, :lido).found_full > 550

  (was, now) = (figures.total(before.values()), figures.total(after.values()))
  expect minutes(now) < minutes(was) and now.found_full > was.found_full
}

test "four automatic drivers who share every park spread out, and beat the opening's wait" {
  vans = Flavor.all.flat_map(flavor => [Change.draw(flavor, Park.all), :automatic(flavor, true)])
  rules = Park.all.map(park => Change.rule(park, :those_present))
  island = figures.total(run(town_after(vans + rules)).values())
  expect (island.mean(), island.found_full) == (some(198), 361)
}

test "a park may be swamped, left off every round, or have nobody come" {
  before = run(opening_town())
  after = run(town_after([
    :draw(:blueberry, [:rose_walk]),
    :rule(:rose_walk, :fixed(1)),
    :popularity(:rose_walk, 300),
    :popularity(:old_fort, 0),
  ]))

  (swamped, left_off) = (at(after, :rose_walk), at(after, :kite_hill))
  expect (swamped.served, swamped.waiting) == (71, 100)
  expect (left_off.came, left_off.served, left_off.waiting) == (at(before, :kite_hill).came, 0, 100)
  expect minutes(left_off) > 400.0
  expect at(after, :old_fort) == Figures([], [], 0)
  for park in [Park.lido, :bandstand, :duck_pond] { expect at(after, park) == at(before, park) }
}

test "a trial is the same whatever the time, the lines and the vans of the live town" {
  expect run(town_after([:wait(200)])) == run(opening_town())
}

test "a stop that's placed again has a new crowd, and the others keep theirs" {
  before = watch(opening_town())
  after =
    watch(town_after([:remove_or_place(:lido), :remove_or_place(:lido), :popularity(:lido, 270)]))
  for id, park in after {
    expect before.any((_, was) => was.arrivals == park.arrivals) == before.has(id)
  }
}

// ## A plain count

// `stood` adds up the length of the line at each second, which is also the sum of everyone's waits.
data Watched { arrivals: List<Int> = [], served: Int = 0, stood: Int = 0, longest: Int = 0 }

// Watches each line through a trial, without looking at the sales or the waits that it records.
fn watch(town: Town) -> Map<StopId, Watched> {
  var trial = Trial { town: town.afresh() }
  var seen = Map.of(town.stops.keys(), id => (id, Watched {}))
  for second in 0..9 * 3600 {
    trial.pass_second()
    for id, park in trial.town.stops {
      edit watched = seen.get_or_insert(id, Watched {})
      is_anyone_new = park.came() > watched.arrivals.size
      if is_anyone_new { watched.arrivals.push(second) }

      // Whoever has just been served stood there for this second too.
      watched.stood += park.line.waiting.size + park.line.served - watched.served
      watched.served = park.line.served
      if park.line.waiting.first() is some(front) {
        watched.longest = max(watched.longest, min(second + 2, 9 * 3600) - front.came_at)
      }
    }
  }

  seen
}

test "whatever is changed, the figures match a plain count, and each park keeps its crowd" (
  changes: [Change; 6],
) {
  set_time_limit(5m)
  (first, town) = (opening_town(), town_after(changes))
  (seen, results) = (watch(town), run(town))
  expect results.size == town.stops.size
  for id, found in results {
    watched = seen.get(id) else panic("it's there")
    expect (found.came, found.served) == (watched.arrivals.size, watched.served)
    expect (found.total_wait, found.longest_wait) == (watched.stood, watched.longest)
    if first.stops.get(id) is some(was) and town.stops.get(id)?.popularity == was.popularity {
      expect watched.arrivals == seconds_of(id, was.popularity)
    }
  }
}

// ## The dice

fn seconds_of(id: StopId, popularity: Int) -> List<Int> {
  List.filled_by(day.length, second => second).filter(second => does_come(id, popularity, second))
}

test "people come as often as in the live town, at the peak and late in the evening" {
  crowds = List.filled_by(100, id => seconds_of(id, 200))
  peak = crowds.sum(crowd => crowd.count(second => 2 * day.hour <= second < 4 * day.hour))
  late = crowds.sum(crowd => crowd.count(second => second >= 7 * day.hour))
  expect 39_400 < peak < 40_600 and 11_650 < late < 12_350
}

test "no two parks, and no two seconds in a row, have the same luck" {
  crowds = List.filled_by(12, id => Set.of(seconds_of(id, 300)))

  // By chance, about 130 of a park's 1,900 people share their second with another's.
  for id, crowd in crowds {
    for other in 0..=id {
      shift = if other == id { 1 } else { 0 }
      var shared = 0
      for second in crowd {
        if crowds[other].has(second + shift) { shared += 1 }
      }

      expect 85 < shared < 180
    }
  }
}
