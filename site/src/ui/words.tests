import ../plans/helpers { Change, apply, town_after }
import ../plans/plan { Plan }

// Keeps the plan after some changes, makes more, and then uses it.
fn use_after(before: [Change], since: [Change]) -> (Kept, Town) {
  var town = town_after(before)
  kept = Kept { number: 3, plan: Plan(town), parks: Map(), results: Map() }
  apply(edit town, since)
  kept.plan.apply_to(edit town)
  (kept, town)
}

test "the island is said to follow a plan just when each rule, round and driver is the plan's" (
  before: List<Change>,
  since: List<Change>,
) {
  (kept, town) = use_after(before, since)
  message = plan_used(kept, town)
  if Plan(town) == kept.plan {
    expect message == "The island now follows Plan 3."
  } else {
    expect message.starts_with("The island follows Plan 3 where it can. ")
  }
}

test "the stops that were removed and placed are counted apart, and a count of 0 is left out" {
  (lido, fort) = (Change.remove_or_place(:lido), Change.remove_or_place(:old_fort))
  cases: List<(List<Change>, List<Change>, Text)> = [
    ([], [lido], "Removed since: 1 stop."),
    ([lido], [lido], "Placed since: 1 stop."),
    ([lido, fort], [lido, fort], "Placed since: 2 stops."),
    ([lido], [lido, fort, fort], "Removed since: 1 stop. Placed since: 2 stops."),
  ]

  for (before, since, counts) in cases {
    (kept, town) = use_after(before, since)
    expect plan_used(kept, town) == "The island follows Plan 3 where it can. {counts}"
  }
}
