import ../rules/point

fn widths(waits_in_minutes: [Int]) -> List<F32> {
  rings = waits_in_minutes.map(minutes => Ring { served: 1, total_wait: minutes * 60 })
  bands = park_of(Stop { name: "Park", at: point.dairy, rings }, 1000).bands
  List.filled_by(rings.size, k => {
    at = rings_kept - rings.size + k
    bands[at].edge - (if at == 0 { 0 } else { bands[at - 1].edge })
  })
}

test "a longer wait makes a wider ring, and the newest is outermost" {
  [oldest, middle, newest] = widths([5, 60, 20]) else panic("there are three rings")
  expect oldest < newest < middle
}

test "however long the waits, the rings stay inside the park" {
  expect widths(List.filled(12, 5000)).sum() <= widest_band
}

test "a longer wait makes a darker ring" {
  for minutes in 0..240 {
    expect wait_color(F32(minutes + 1)).g < wait_color(F32(minutes)).g
  }
}
