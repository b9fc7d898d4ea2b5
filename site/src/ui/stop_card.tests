// What each control on a stop's card does.
import shading { vec2 }
import test_tabs { css, role, wait }
import ../helpers {
  bandstand, calls_of, click_at, color_at, duck_pond, is_near, label_of, lido, look, mint,
  open_island, open_paused_island, round_of, strawberry, use_card,
}

with test_tabs

test "a new rule at the Lido frees its van, which goes on to the Bandstand" {
  set_time_limit(5m)
  tab = open_island()
  click_at(tab, lido)
  expect tab.texts(css("h2")) == ["The Lido"] and tab.is_checked("until it's empty")
  expect tab.texts(css(".facts dd")) == ["65", "14 min", "26"]

  tab.click("a fixed number")
  tab.type("Cones at each visit", "7")
  expect label_of(tab, "Lido") == "The Lido 65 7 at a time"

  wait(4s)
  look(tab)
  expect is_near(color_at(tab, bandstand + vec2(0, -1)), strawberry)
  expect not is_near(color_at(tab, lido + vec2(0, -1)), strawberry)
}

test "each rule on a stop's card is given to that stop alone" {
  set_time_limit(5m)
  tab = open_paused_island()
  tab.click("Kite Hill")
  others = tab.texts(css(".label")).filter(label => not label.starts_with("Kite Hill"))
  for (choice, in_brief) in [
    ("until it's empty", "until empty"),
    ("only those present on arrival", "those present"),
    ("a fixed number", "15 at a time"),
  ] {
    tab.click(choice)
    expect tab.is_checked(choice) and label_of(tab, "Kite Hill") == "Kite Hill 45 {in_brief}"
    expect tab.texts(css(".label")).filter(label => not label.starts_with("Kite Hill")) == others
  }

  tab.type("Popularity", "120")
  expect tab.is_visible("120 people an hour, at the peak")
}

test "a stop's card takes it off one van's round, and leaves it on another's" {
  set_time_limit(5m)
  tab = open_paused_island()
  tab.click("Duck Pond")
  for van in ["Mint", "Strawberry"] { tab.click(role(:checkbox, van)) }
  expect round_of(tab, "Strawberry") == ["The Lido", "Bandstand"]
  expect round_of(tab, "Mint") == ["Duck Pond"]
}

test "ticking and unticking a van leaves its other stops done, and other vans as they were" {
  set_time_limit(5m)
  tab = open_paused_island()
  others: List<Text> = ["Duck Pond done", "The Lido serving", "Bandstand 56 waiting"]
  for calls in [["Kite Hill 45 waiting"] + others, others] {
    use_card(tab, "Kite Hill", [role(:checkbox, "Strawberry")])
    expect calls_of(tab, "Strawberry") == calls
    expect calls_of(tab, "Blueberry") == ["Kite Hill serving", "Rose Walk 21 waiting"]
    tab.click("Close")
  }
}

test "a stop's card sends a party, changes who calls there, and removes the stop" {
  set_time_limit(5m)
  tab = open_island()
  tab.click("Duck Pond")
  tab.type("Popularity", "0")
  tab.click("Send 30 more")
  wait(1s)
  expect label_of(tab, "Duck Pond") == "Duck Pond 69 until empty"

  tab.click(role(:checkbox, "Mint"))
  wait(5s)
  look(tab)
  expect is_near(color_at(tab, duck_pond + vec2(0, -1)), mint)

  tab.click("Remove stop")
  tab.click("Yes, remove it")
  expect tab.count(css(".label")) == 7 and tab.count(css("h2")) == 0
}
