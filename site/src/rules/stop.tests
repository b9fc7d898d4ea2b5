fn pond() -> Stop { Stop { name: "Pond", at: point.dairy } }

test "a ring records the mean wait of the people who were served" {
  var stop = pond()
  for now in [0, 60, 290] { stop.admit(now) }
  for _ in 0..2 { _ = stop.line.serve() }

  // They were served at seconds 300 and 320.
  visit = Visit { stop: 0, since: 0, first_latecomer: 3, sold: 2, total_wait: 300 + 260 }
  expect stop.ring_so_far([visit], 330) == Ring { served: 3, total_wait: 600 }

  stop.add_ring(visit, 340)
  expect stop.rings.map(ring => ring.mean_wait()) == [280]
  expect stop.ring_so_far([], 350) == Ring { served: 1, total_wait: 60 }
}

test "a stop keeps its newest twelve rings" {
  var stop = pond()
  for wait in 1..=15 {
    stop.add_ring(
      Visit { stop: 0, since: 0, first_latecomer: wait, sold: 1, total_wait: wait },
      wait,
    )
  }

  expect stop.rings.map(ring => ring.mean_wait()) == [4, 5, 6, 7, 8, 9, 10, 11, 12, 13, 14, 15]
}

test "those who find the lawn full are counted" {
  var stop = pond()
  for _ in 0..103 { stop.admit(0) }
  expect stop.found_full == 3
}
