import ../rules/helpers { bring, one_stop_town, run_until, send }

test "each person counts once, whether their van has left, is still there or hasn't served them" {
  var town = one_stop_town(:those_present, 4)
  send(edit town, :strawberry, 7200)
  send(edit town, :mint, 7220)
  run_until(edit town, 7410)
  bring(edit town, 6)
  run_until(edit town, 7450)

  // Strawberry has left after serving three, who waited 22,254 seconds. Mint has served two, who
  // waited 7,451, and five have been in the line for 40 each.
  [row] = rows_of(town) else panic("there's one park")
  expect (row.waiting, row.served, row.minutes) == (5, 5, (22_254 + 7451 + 200) / 10 / 60)
}

test "those who find a lawn full are counted, but not in its wait" {
  var town = one_stop_town(:those_present, 100)
  run_until(edit town, 600)
  bring(edit town, 30)
  [row] = rows_of(town) else panic("there's one park")
  expect (row.waiting, row.walked_on, row.minutes) == (100, 30, 10)
}
