test "people are served in the order they came" {
  var line = Queue()
  line.join(10)
  line.join(25)
  expect line.serve() == Customer { ticket: 0, came_at: 10 }

  line.join(30)
  expect line.serve() == Customer { ticket: 1, came_at: 25 }
  expect line.serve() == Customer { ticket: 2, came_at: 30 }
}

test "someone who finds the lawn full walks on, and takes no ticket" {
  var line = Queue()
  for now in 0..105 { line.join(now) }
  expect line.waiting.size == 100

  _ = line.serve()
  line.join(200)
  expect line.waiting.last() == Customer { ticket: 100, came_at: 200 }
}

test "waits are counted from when each person came" {
  var line = Queue()
  expect (line.total_wait(100), line.longest_wait(100)) == (0, 0)

  line.join(10)
  line.join(70)
  expect (line.total_wait(100), line.longest_wait(100)) == (120, 90)
}
