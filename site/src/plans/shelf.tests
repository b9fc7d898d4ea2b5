import ../opening
import ../rules/visit { Quota }
import ./helpers { Change, apply, opening_town }

fn numbers(kept: [Kept]) -> List<Int> { kept.map(one => one.number) }

fn try_quota(edit shelf: Shelf, edit town: Town, quota: Quota) -> Int? {
  town.set_rule(Int(opening.Park.kite_hill), :fixed(quota))
  shelf.try_plan(town)
}

test "six plans are kept, a seventh has to wait for room, and no number is reused" {
  var shelf = Shelf(), town = opening_town()
  for quota in 20..=25 { expect try_quota(edit shelf, edit town, quota) == quota - 19 }

  expect try_quota(edit shelf, edit town, 26) is none
  expect try_quota(edit shelf, edit town, 22) == 3
  expect numbers(shelf.kept) == [1, 2, 3, 4, 5, 6]

  shelf.forget(2)
  expect try_quota(edit shelf, edit town, 26) == 7

  shelf.forget(7)
  expect try_quota(edit shelf, edit town, 26) == 8
  expect numbers(shelf.kept) == [1, 3, 4, 5, 6, 8]
}

test "any change to a rule, a round, a driver, a popularity or a park makes a new result" {
  for change in [
    Change.rule(:lido, :those_present),
    :draw(:blueberry, [:rose_walk, :kite_hill]),
    :automatic(:mint, true),
    :popularity(:lido, 265),
    :remove_or_place(:old_fort),
  ] {
    var shelf = Shelf(), town = opening_town()
    expect shelf.try_plan(town) == 1

    apply(edit town, [:wait(60), :draw(:blueberry, [:kite_hill, :rose_walk])])
    expect shelf.try_plan(town) == 1

    apply(edit town, [change])
    expect shelf.has(Plan(town)) == (change is :popularity(_, _))
    expect shelf.try_plan(town) == 2
  }
}

test "placing a stop and removing it again leaves the plan that was kept" {
  var shelf = Shelf(), town = opening_town()
  apply(edit town, [:remove_or_place(:lido)])
  expect shelf.try_plan(town) == 1

  apply(edit town, [:remove_or_place(:lido), :remove_or_place(:lido)])
  expect shelf.try_plan(town) == 1
}

test "the pair is those that were chosen, and then the newest others" {
  var shelf = Shelf(), town = opening_town()
  expect shelf.pair([]).is_empty()

  _ = shelf.try_plan(town)
  expect numbers(shelf.pair([1])) == [1]

  for quota in 1..=3 { _ = try_quota(edit shelf, edit town, quota) }

  expect numbers(shelf.pair([4])) == [4, 3] and numbers(shelf.pair([2])) == [2, 4]
  expect numbers(shelf.pair([1, 2])) == [1, 2] and numbers(shelf.pair([2, 1])) == [2, 1]

  shelf.forget(1)
  expect numbers(shelf.pair([1, 2])) == [2, 4] and numbers(shelf.pair([1])) == [4, 3]
}
