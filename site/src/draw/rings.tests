import ../rules/helpers { one_stop_town, only_stop, run_until, send, stop_of }
import ../rules/point
import ../rules/town { Flavor }

fn widths(waits_in_minutes: [Int]) -> List<F32> {
  rings = waits_in_minutes.map(minutes => Ring { served: 1, total_wait: minutes * 60 })
  bands = park_of(Stop { name: "Park", at: point.dairy, rings }, [], 1000).bands
  List.filled_by(rings.size, k => {
    at = rings_kept - rings.size + k
    bands[at].edge - (if at == 0 { 0 } else { bands[at - 1].edge })
  })
}

test "a longer wait makes a wider ring, and the newest is outermost" {
  [oldest, middle, newest] = widths([5, 60, 20]) else panic("there are three rings")
  expect oldest < newest < middle
}

test "however long the waits, the rings stay inside the park" {
  expect widths(List.filled(12, 5000)).sum() <= widest_band
}

test "a longer wait makes a darker ring" {
  for minutes in 0..240 {
    expect wait_color(F32(minutes + 1)).g < wait_color(F32(minutes)).g
  }
}

test "two vans that end a two-hour wait together each leave a ring of that color" {
  var town = one_stop_town(:until_empty, 20)
  for flavor in [Flavor.strawberry, Flavor.mint] { send(edit town, flavor, 7200) }
  run_until(edit town, 7600)
  bands = park_of(stop_of(town), [], town.now).bands
  for band in bands[rings_kept - 2..rings_kept] { expect band.color == wait_color(124.5) }
}

test "the growing ring's color counts the people that the vans there have served" {
  var town = one_stop_town(:until_empty, 2)
  for flavor in [Flavor.strawberry, Flavor.mint] { send(edit town, flavor, 7200) }
  run_until(edit town, 7410)
  growing = park_of(stop_of(town), town.visits_at(only_stop), town.now).bands[rings_kept]
  expect stop_of(town).line.waiting.is_empty() and growing.color == wait_color(F32(7403) / 60)
}
