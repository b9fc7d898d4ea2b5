import ./visit { Rule }

// One van and its stops, with a note of the stop at which each cone was sold.
data Street { van: Van, stops: Map<StopId, Stop>, now: Int = 0, sold_at: List<StopId> = [] }

// The stops are 200 meters apart, in a row to the east of the dairy.
fn street(rule: Rule, crowds: [Int]) -> Street {
  var made = Street { van: Van(), stops: Map() }
  for id, crowd in crowds {
    var park = Stop { name: "Park", at: Point { x: 200 * (id + 1), y: 0 }, rule }
    for _ in 0..crowd { park.admit(0) }
    made.stops[id] = park
    made.van.round.push(id)
  }

  made
}

// Someone joins the first stop's line every `gap` seconds.
fn Street.run(edit self, seconds: Int, gap: Int = 1_000_000) {
  for _ in 0..seconds {
    @now += 1
    if @now % gap == 0 and edit @stops.get(0) is some(first) { first.admit(@now) }
    if @van.step(edit @stops, [], @now) is some(sale) { @sold_at.push(sale.stop) }
  }
}

fn Street.sales_at(self, id: StopId) -> Int { @sold_at.count(other => other == id) }

test "a van that serves everyone never leaves a busy stop, and balloons keep it stocked" {
  var busy = street(:until_empty, [5, 5])
  busy.run(102 + 15 * 1000, gap: 12)
  expect busy.van.stop() == 0
  expect (busy.sales_at(0), busy.sales_at(1)) == (1000, 0)
  expect busy.van.cones.loaded == 1000 + busy.van.cones.aboard
}

test "a balloon is sent when 45 cones are left, and they count as loaded when it lands" {
  // The 195th cone is sold at second 3013.
  var busy = street(:until_empty, [5])
  busy.run(3012, gap: 12)
  expect busy.van.balloon_in is none

  busy.run(600, gap: 12)
  expect (busy.van.cones.loaded, busy.van.cones.aboard) == (240, 6)

  busy.run(1, gap: 12)
  expect (busy.van.cones.loaded, busy.van.cones.aboard) == (474, 239)
}

test "a van that serves those present leaves the latecomers behind" {
  // Eight more come during the drive, which ends at second 102.
  var busy = street(:those_present, [5, 5])
  busy.run(600, gap: 12)
  expect (busy.sales_at(0), busy.sales_at(1)) == (13, 5)
}

test "a van that serves a fixed number stops there, or sooner if the line runs out" {
  var quiet = street(:fixed(3), [5, 2])
  quiet.run(500)
  expect quiet.sold_at == [0, 0, 0, 1, 1]

  quiet.run(500)
  expect quiet.sold_at == [0, 0, 0, 1, 1, 0, 0]
}

test "a new rule frees a van that's stuck" {
  var busy = street(:until_empty, [5, 5])
  busy.run(1000, gap: 12)
  if edit busy.stops.get(0) is some(first) { first.rule = :those_present }
  busy.run(15, gap: 12)
  expect busy.van.activity is :driving(Trip { stop: some(1), .. })
}

test "the automatic driver reorders its visits, and still makes them all" {
  var row = street(:fixed(1), [1, 0, 9])
  row.van.is_automatic = true
  row.run(600)
  expect row.sold_at == [2, 0] and row.van.is_going_home()
}

test "the automatic driver measures each drive from where the van is" {
  // From the dairy, the first stop would come before the third.
  var row = street(:fixed(1), [2, 0, 1, 20])
  row.van.is_automatic = true
  row.run(800)
  expect row.sold_at == [3, 2, 0]
}

test "the automatic driver stays at the dairy while nobody waits" {
  var row = street(:until_empty, [0, 0])
  row.van.is_automatic = true
  row.run(300)
  expect row.van.activity == :loading
}

test "a van drives on from a stop that's removed, whether it's there or on its way" {
  var row = street(:until_empty, [50, 50, 1])
  row.run(110)
  _ = row.stops.swap_remove(0)
  row.run(20)
  _ = row.stops.swap_remove(1)
  row.run(300)
  expect row.sold_at == [0, 2]
}

test "a van drives on from a stop that was taken off its round while it was on its way" {
  var busy = street(:until_empty, [5, 5])
  busy.run(50, gap: 12)
  busy.van.round = [1]
  busy.run(1000, gap: 12)
  expect (busy.sales_at(0), busy.sales_at(1)) == (0, 5)
  expect busy.stops.get(0)?.rings.size == 0
}

test "a van finishes its visit to a stop that's taken off its round while it's there" {
  var row = street(:until_empty, [5, 1])
  row.run(102)
  row.van.round = [1]
  row.run(300)
  expect row.sold_at == [0, 0, 0, 0, 0, 1]
}

// What the van is doing, and the second at which it began, for each thing that it does.
fn Street.timetable(edit self, seconds: Int) -> List<(Int, Text)> {
  var entries = List<(Int, Text)>()
  for _ in 0..seconds {
    @run(1)
    doing: Text = match @van.activity {
      :loading => "loading"
      :driving(trip) => "from {trip.from.x} to {trip.to.x}"
      :serving(_) => "serving at {@van.at.x}"
    }

    if entries.last()?.1 != doing { entries.push((@now, doing)) }
  }

  entries
}

test "each drive is timed from where the van is, and loading takes a minute" {
  var row = street(:until_empty, [1, 0, 2])
  row.van.round = [2, 0]
  expect row.timetable(720) == [
    (1, "from 0 to 600"),
    (302, "serving at 600"),
    (333, "from 600 to 200"),
    (534, "serving at 200"),
    (550, "from 200 to 0"),
    (651, "loading"),
    (711, "from 0 to 600"),
  ]
}

test "each visit adds one ring" {
  var row = street(:until_empty, [2])
  row.run(200)
  expect row.stops.get(0)?.rings == [stop.Ring { served: 2, total_wait: 103 + 118 }]
}
