import ../plans/helpers { Change, kept_before_and_after }

fn sentences_after(changes: [Change]) -> List<Text> {
  [older, newer] = kept_before_and_after(changes) else return []
  sentences_of(older, newer)
}

test "a rule, a round's order and a driver are each listed" {
  changes: List<Change> = [
    :rule(:kite_hill, :fixed(21)),
    :draw(:blueberry, [:rose_walk, :kite_hill]),
    :automatic(:mango, false),
    :automatic(:mint, true),
  ]

  expect sentences_after(changes) == [
    "Kite Hill's rule went from “20 at a time” to “21 at a time”.",
    "Blueberry's round went from “Kite Hill, Rose Walk” to “Rose Walk, Kite Hill”.",
    "Mango's driver went from automatic to ordinary.",
    "Mint's driver went from ordinary to automatic.",
  ]
}

test "a stop that's placed again is another park, though it has the same name" {
  expect sentences_after([:remove_or_place(:old_fort), :remove_or_place(:old_fort)]) == [
    "Old Fort (earlier) was removed.",
    "Old Fort (later) was placed, with the rule “those present” and 50 people an hour.",
    "Mango's round went from “Paddling Pool, Old Fort (earlier), Bowling Green” to “Paddling Pool, Bowling Green”.",
    "Mint's round went from no stops to “Old Fort (later)”.",
  ]
}

test "two plans that are both kept have a difference to list, and none is listed twice" (
  changes: [Change; 3],
) {
  said = sentences_after(changes)
  expect said.is_empty() == (kept_before_and_after(changes).size == 1)
  expect Set.of(said).size == said.size
}
