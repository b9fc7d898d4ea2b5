import test_tabs { BrowserTab, css, role }
import ../helpers { open_island, open_paused_island }
import ../rules/helpers as town_helpers { bring, one_stop_town, run_until, send }

test "each person counts once, whether their van has left, is still there or hasn't served them" {
  var town = one_stop_town(:those_present, 4)
  send(edit town, :strawberry, 7200)
  send(edit town, :mint, 7220)
  run_until(edit town, 7410)
  bring(edit town, 6)
  run_until(edit town, 7450)

  // Strawberry has left after serving three, who waited 22,254 seconds. Mint has served two, who
  // waited 7,451, and five have been in the line for 40 each.
  [row] = rows_of(town) else panic("there's one park")
  expect (row.waiting, row.served, row.minutes) == (5, 5, (22_254 + 7451 + 200) / 10 / 60)
}

test "those who find a lawn full are counted, but not in its wait" {
  var town = one_stop_town(:those_present, 100)
  run_until(edit town, 600)
  bring(edit town, 30)
  [row] = rows_of(town) else panic("there's one park")
  expect (row.waiting, row.found_full, row.minutes) == (100, 30, 10)
}

// ## On the page

test "the table ranks the parks by their waits, and can give them all one rule" with test_tabs {
  set_time_limit(5m)
  tab = open_island()
  tab.click("Compare parks")
  rows = tab.texts(css("tbody tr"))
  expect rows.size == 8 and rows[0] == "Duck Pond 183 64 until empty 39 133"
  expect rows[7] == "Rose Walk 10 0 those present 21 663"

  for rule in ["until empty", "those present"] {
    tab.click(role(:button, rule))
    expect tab.count(css("tbody tr"), showing: rule) == 8
  }

  tab.click(role(:button, "15 at a time"))
  tab.click("Done")
  expect tab.count(css(".label"), showing: "15 at a time") == 8
}

// What's in one of the table's columns, from the top down.
fn column_of(tab: BrowserTab, heading: Str) -> List<Text> {
  place = tab.texts(css("thead th")).find(heading) else panic("there's no such column")
  tab.texts(css("tbody tr > :nth-child({place + 1})"))
}

test "the table counts those who found each lawn full, as its card does, and can sort by that"
    with test_tabs {
  set_time_limit(5m)
  tab = open_paused_island()
  tab.click("Bandstand")
  expect tab.texts(css(".facts dd")).last() == "118"

  tab.click("Compare parks")
  expect column_of(tab, "Park")[0] == "Duck Pond"
  for _ in 0..2 { tab.click(role(:button, "Found it full")) }
  expect column_of(tab, "Park")[..4] == ["Bandstand", "Duck Pond", "Kite Hill", "The Lido"]
  expect column_of(tab, "Found it full") == ["118", "64", "37", "26", "0", "0", "0", "0"]
}
