import ./helpers { kept_before_and_after }

fn names(rows: [Row], fate: Fate) -> List<Text> {
  rows.filter(row => row.fate() == fate).map(row => row.name)
}

test "when the Lido's van leaves sooner, its neighbors gain and the Lido pays" {
  rows = rows_of(kept_before_and_after([:rule(:lido, :those_present)]))
  expect names(rows, :gained) == ["Duck Pond", "Bandstand"] and names(rows, :paid) == ["The Lido"]
  expect names(rows, :same)
    == ["Kite Hill", "Rose Walk", "Paddling Pool", "Old Fort", "Bowling Green"]
  expect scale_of(rows) == 2582
}

test "a park that nobody came to, or that's in only one plan, neither gains nor pays" {
  rows = rows_of(kept_before_and_after([
    :popularity(:kite_hill, 0),
    :remove_or_place(:old_fort),
    :remove_or_place(:old_fort),
  ]))

  unknown = rows.filter(row => row.fate() == :unknown)
  expect names(unknown, :unknown) == ["Kite Hill", "Old Fort (earlier)", "Old Fort (later)"]
  expect unknown.map(row => row.bars.map(bar => bar.is_there))
    == [[true, true], [true, false], [false, true]]
}

test "the scale fits the longest mean of either plan" {
  rows = rows_of(kept_before_and_after([:draw(:blueberry, [])]))
  expect rows[0].bars[1].mean == scale_of(rows) and scale_of(rows) > 4000
  expect scale_of([]) > 0
}
