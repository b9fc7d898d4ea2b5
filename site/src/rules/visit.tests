fn line_of(people: Int) -> Queue {
  var line = Queue()
  for _ in 0..people { line.join(0) }
  line
}

test "only one of the rules makes room for latecomers without limit" {
  var line = line_of(5)
  visit = Visit(0, line, 0)
  for _ in 0..4 { line.join(1) }

  expect visit.cones_owed(:until_empty, line) == 9
  expect visit.cones_owed(:those_present, line) == 5
  expect visit.cones_owed(:fixed(7), line) == 7
  expect visit.cones_owed(:fixed(12), line) == 9
}

test "someone who's served by another van is no longer owed a cone" {
  var line = line_of(2)
  visit = Visit(0, line, 0)
  line.join(1)
  _ = line.serve()
  expect visit.cones_owed(:those_present, line) == 1
}

test "a van that has already passed a new quota owes nothing" {
  visit = Visit { stop: 0, since: 0, first_latecomer: 0, sold: 9 }
  expect visit.cones_owed(:fixed(3), line_of(5)) == 0
}

test "no rule keeps a van at an empty stop" (rule: Rule) {
  expect Visit(0, Queue(), 0).cones_owed(rule, Queue()) == 0
}
