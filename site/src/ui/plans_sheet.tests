import shading { vec2 }
import test_tabs { BrowserTab, css, role, wait }
import ../helpers {
  click_at, label_of, open_island, open_paused_island, place_stop_at, remove_stop, room_for_a_park,
  round_of, tab_to, use_card,
}

with test_tabs

// Opens the sheet, and leaves it open.
fn try_plan(tab: BrowserTab) {
  tab.click("Plans")
  tab.click("Try this plan")
}

fn kept_titles(tab: BrowserTab) -> List<Text> { tab.texts(css(".kept h3")) }

fn notice(tab: BrowserTab) -> Text { tab.texts(css(".plans [role=status]")).join("") }

// The rows of a plan's table, with the whole island first.
fn rows_of(tab: BrowserTab, number: Int) -> List<Text> {
  tab.texts(css("[aria-label=\"Plan {number}'s day\"] tbody tr"))
}

// Sets a control on a park's card, with the sheet closed before and after.
fn set_at(tab: BrowserTab, park: Str, control: Str, value: Int) {
  tab.click(park)
  tab.type(control, "{value}")
  tab.click("Close")
}

test "a plan is tried and kept, and trying it again later just shows it" {
  set_time_limit(5m)
  tab = open_paused_island()
  tab.click("Plans")
  expect tab.is_visible("No plan is kept. Try this one, change something, and try again.")

  tab.click("Try this plan")
  expect notice(tab) == "This plan is kept as Plan 1."
  expect tab.texts(css(".kept dd")) == ["39.1 min", "257"]
  expect tab.texts(css("thead th")) == [
    "Park", "Came", "Served", "Found it full", "Still waiting", "Mean wait, min",
    "Longest wait, min",
  ]
  expect tab.count(css(".bar")) == 8

  rows = rows_of(tab, 1)
  expect rows.size == 9
    and rows[..4] == [
      "Whole island 4,289 3,982 257 50 39.1 401.8",
      "The Lido 1,724 1,653 47 24 18.2 66.4",
      "Bandstand 252 124 126 2 248.4 374.7",
      "Duck Pond 185 122 61 2 258.2 401.8",
    ]

  for control in ["Done", "Hurry"] { tab.click(control) }
  wait(9s)
  expect tab.texts(css(".clock")) == ["Day 2, 4:15 pm"]

  use_card(tab, "Kite Hill", ["Send 30 more"])
  try_plan(tab)
  expect notice(tab) == "This is Plan 1, which has been tried on these crowds already."
  expect kept_titles(tab) == ["Plan 1"] and rows_of(tab, 1) == rows

  // This one is really run again.
  for control in ["Forget Plan 1", "Try this plan"] { tab.click(control) }
  expect kept_titles(tab) == ["Plan 2"] and rows_of(tab, 2) == rows
}

test "a stop that's been placed has its own row, and counts toward the whole island" {
  set_time_limit(5m)
  tab = open_paused_island()
  place_stop_at(tab, room_for_a_park)
  try_plan(tab)
  rows = rows_of(tab, 1)
  expect rows[1..].size == 9 and rows.last() == "The Maze 289 287 0 2 4.5 8.6"
  expect rows[0] == "Whole island 4,578 4,269 257 52 36.8 401.8"
}

// Sends a party, and returns all that the page says about the island at 5 pm.
fn island_at_five(does_try: Bool) -> List<Text> {
  tab = open_paused_island()
  use_card(tab, "Bandstand", ["Send 30 more"])
  if does_try {
    try_plan(tab)
    for control in ["Forget Plan 1", "Done"] { tab.click(control) }
  }

  tab.click("Hurry")
  wait(15800ms)
  tab.click("Pause")
  expect tab.texts(css(".clock")) == ["Day 2, 5:00 pm"]

  // The waits in this table come from the rings.
  tab.click("Compare parks")
  seen = tab.texts(css(".cones, .label, .van, tbody tr"))
  tab.close()
  seen
}

test "trying and forgetting a plan changes nothing on the live island" {
  set_time_limit(5m)
  untried = island_at_five(false)
  expect untried.size == 21 and island_at_five(true) == untried
}

test "the town keeps its pace while the sheet is open and a plan is tried" {
  set_time_limit(5m)
  tab = open_island()
  tab.click("Hurry")
  try_plan(tab)
  wait(3s)
  expect tab.texts(css(".clock")) == ["Day 2, 3:35 pm"]
}

fn try_quota(tab: BrowserTab, quota: Int) {
  tab.press("escape")
  set_at(tab, "Kite Hill", "Cones at each visit", quota)
  try_plan(tab)
}

test "a seventh plan is refused until one is forgotten, and its number isn't reused" {
  set_time_limit(5m)
  tab = open_paused_island()
  for quota in 20..=26 { try_quota(tab, quota) }
  expect notice(tab) == "Six plans are kept already. Forget one to make room, and then try again."
  expect kept_titles(tab) == ["Plan 1", "Plan 2", "Plan 3", "Plan 4", "Plan 5", "Plan 6"]

  try_quota(tab, 22)
  expect notice(tab) == "This is Plan 3, which has been tried on these crowds already."
  expect rows_of(tab, 3).size == 9 and tab.texts(css(".kept.shown h3")) == ["Plan 3", "Plan 6"]

  tab.click("Forget Plan 2")
  expect tab.count(css("dialog")) == 1

  try_quota(tab, 26)
  expect kept_titles(tab) == ["Plan 1", "Plan 3", "Plan 4", "Plan 5", "Plan 6", "Plan 7"]
  expect (tab.value("Compare"), tab.value("Compare with")) == ("7", "6")
  expect tab.texts(css(".comparison h3")) == ["From Plan 6 to Plan 7"]

  // Any two can be compared, and always from the older to the newer.
  tab.type("Compare", "Plan 1")
  tab.type("Compare with", "Plan 4")
  expect tab.texts(css(".comparison h3")) == ["From Plan 1 to Plan 4"]
  expect rows_of(tab, 1).size == 9 and rows_of(tab, 4).size == 9

  tab.click("Forget Plan 1")
  expect tab.texts(css(".comparison h3")) == ["From Plan 4 to Plan 7"]
}

// Presses a button in Help, and returns the last sentence or two of its question.
fn ask_in_help(tab: BrowserTab, button: Str) -> Text {
  for control in ["Done", "Help", button] { tab.click(control) }
  tab.texts(css(".question p")).join("").cut_text("cones").1 else panic("it names the cones")
}

test "clearing the island or starting over forgets the plans and their numbers, and says so" {
  set_time_limit(5m)
  tab = open_paused_island()
  try_plan(tab)
  expect ask_in_help(tab, "Clear the island")
    == ". The kept plan will be lost too, and plans will be numbered from 1 again."

  for control in ["Cancel", "Done", "Plans"] { tab.click(control) }
  expect kept_titles(tab) == ["Plan 1"]

  _ = ask_in_help(tab, "Clear the island")
  for control in ["Yes, clear it", "Plans"] { tab.click(control) }
  expect kept_titles(tab) == []

  tab.click("Try this plan")
  expect rows_of(tab, 1) == ["Whole island 0 0 0 0 – –"]
  expect tab.texts(css(".kept dd")) == ["–", "0"] and tab.count(css(".bar")) == 0

  tab.click("Forget Plan 1")
  expect ask_in_help(tab, "Start over").contains(". Plans will be numbered from 1 again. The")

  tab.click("Yes, start over")
  for quota in 20..=21 { try_quota(tab, quota) }
  expect kept_titles(tab) == ["Plan 1", "Plan 2"]
  expect ask_in_help(tab, "Start over").contains(". The 2 kept plans will be lost too, and")

  for control in ["Yes, start over", "Plans"] { tab.click(control) }
  expect kept_titles(tab) == []
}

test "no plan outlasts a reload" {
  set_time_limit(5m)
  tab = open_paused_island()
  try_plan(tab)
  expect kept_titles(tab) == ["Plan 1"]

  tab.reload()
  wait(200ms)
  tab.click("Plans")
  expect kept_titles(tab) == []
}

// ## Comparing

pub fn free_the_lido_and_compare(tab: BrowserTab) {
  try_plan(tab)
  tab.click("Done")
  use_card(tab, "The Lido", ["only those present on arrival"])
  try_plan(tab)
}

test "two plans' bars show who gained and who paid, on one scale and in the rings' colors" {
  set_time_limit(5m)
  tab = open_paused_island()
  free_the_lido_and_compare(tab)
  expect tab.texts(css(".differences li"))
    == ["The Lido's rule went from “until empty” to “those present”."]
  expect tab.count(css(".crowds")) == 0
  expect tab.texts(css(".island dd"))
    == ["39.1 → 32.6 min", "6.5 min shorter", "257 → 777", "520 more"]
  expect tab.texts(css(".gained .pair")) == [
    "Duck Pond 236.4 min shorter Plan 1 258.2 Plan 2 21.8",
    "Bandstand 225.1 min shorter Plan 1 248.4 Plan 2 23.3",
  ]
  expect tab.texts(css(".paid .pair")) == ["The Lido 23.6 min longer Plan 1 18.2 Plan 2 41.8"]
  expect tab.count(css(".same .pair")) == 5 and rows_of(tab, 1)[4..] == rows_of(tab, 2)[4..]

  bars = tab.bounding_boxes(css(".bar"))
  minutes = tab.texts(css(".figure")).filter_map(text => text.to_float())
  expect bars.size == 16 and minutes.size == 16 and bars[0].width > 300.0
  for k, bar in bars {
    expect bar.x == bars[0].x and (bar.width - bars[0].width * minutes[k] / 258.2).abs() < 1.0
  }

  // Over four hours, a ring has the last of the legend's colors, and 21.8 minutes is near its
  // third.
  colors = [2, 3].map(line => {
    tab.attribute(css(".gained li:first-child .line:nth-child({line}) .bar"), "style") else ""
  })

  expect colors[0].contains("rgb(95, 74, 160)") and colors[1].contains("rgb(255, 190, 160)")
}

// This is the example in README.md.
test "with “those present” and Mint at the Lido, the island's mean wait is 14.9 minutes shorter" {
  set_time_limit(5m)
  tab = open_island()
  try_plan(tab)
  tab.click("Done")
  use_card(tab, "The Lido", ["only those present on arrival", role(:checkbox, "Mint")])
  try_plan(tab)
  expect tab.texts(css(".island dd"))
    == ["39.1 → 24.2 min", "14.9 min shorter", "257 → 142", "115 fewer"]
  expect tab.texts(css(".gained .pair")) == [
    "Duck Pond 240.6 min shorter Plan 1 258.2 Plan 2 17.6",
    "Bandstand 230.9 min shorter Plan 1 248.4 Plan 2 17.5",
    "The Lido 0.3 min shorter Plan 1 18.2 Plan 2 17.9",
  ]
  expect tab.count(css(".same .pair")) == 5
}

test "a stop that was removed between two plans isn't compared, and counts only in the first" {
  set_time_limit(5m)
  tab = open_paused_island()
  try_plan(tab)
  tab.click("Done")
  remove_stop(tab, "Old Fort")
  try_plan(tab)
  expect tab.texts(css(".island dd"))
    == ["39.1 → 37.2 min", "1.9 min shorter", "257 → 257", "no change"]
  expect tab.texts(css(".unknown h4")) == ["Not compared mean wait, min"]
  expect tab.texts(css(".unknown .pair")) == ["Old Fort Plan 1 26.8 Plan 2 not there"]
  expect tab.count(css(".unknown .bar")) == 1
  expect tab.count(css(".unknown .line:last-child .bar")) == 0
  expect rows_of(tab, 2)[0] == "Whole island 4,056 3,753 257 46 37.2 401.8"
}

test "the sheet lists what differs, and warns when the crowds differed too" {
  set_time_limit(5m)
  tab = open_paused_island()
  try_plan(tab)
  tab.click("Done")
  use_card(tab, "Kite Hill", [role(:checkbox, "Blueberry")])
  use_card(tab, "Rose Walk", ["a fixed number"])
  set_at(tab, "Rose Walk", "Cones at each visit", 1)
  set_at(tab, "Rose Walk", "Popularity", 300)
  set_at(tab, "Old Fort", "Popularity", 0)
  try_plan(tab)
  expect tab.texts(css(".differences li")) == [
    "Rose Walk's rule went from “those present” to “1 at a time”.",
    "Rose Walk's popularity went from 85 to 300 people an hour.",
    "Old Fort's popularity went from 35 to 0 people an hour.",
    "Blueberry's round went from “Kite Hill, Rose Walk” to “Rose Walk”.",
  ]
  expect tab.count(css(".crowds"), showing: "so the crowds did too") == 1

  rows = rows_of(tab, 2)
  expect rows[1..4] == rows_of(tab, 1)[1..4]
  expect rows[4].starts_with("Kite Hill 498 0 398 100 4")
  expect rows[5].words().list()[3] == "71" and rows[5].words().list()[5] == "100"
  expect rows[7] == "Old Fort 0 0 0 0 – –"
  expect tab.texts(css(".unknown .pair")) == ["Old Fort Plan 1 26.8 Plan 2 –"]
  expect tab.count(css(".unknown .bar")) == 1
}

// ## Going back to a plan

fn use_first_plan(tab: BrowserTab) {
  tab.click("Plans")
  tab.click("Use this plan, Plan 1")
}

test "using a plan asks only if the present one isn't kept, and disturbs no line or visit" {
  set_time_limit(5m)
  tab = open_paused_island()
  island = tab.texts(css(".cones, .label, .van"))
  try_plan(tab)
  tab.click("Done")
  use_card(tab, "The Lido", ["only those present on arrival", role(:checkbox, "Mint")])
  try_plan(tab)
  tab.click("Use this plan, Plan 1")
  expect tab.count(css("dialog")) == 0 and tab.is_visible("The island now follows Plan 1.")
  expect label_of(tab, "Lido") == "The Lido 65 until empty" and round_of(tab, "Mint") == []

  tab.click("Strawberry van")
  expect tab.texts(css(".call")) == ["Duck Pond done", "The Lido serving", "Bandstand 56 waiting"]

  tab_to(tab, "Move Duck Pond", ["space", "down", "down", "space"])
  wait(500ms)
  use_first_plan(tab)
  expect tab.texts(css(".question :is(h2, p)")) == [
    "Use Plan 1?",
    "The island's present plan isn't kept. Its rules, rounds and drivers will be lost.",
  ]
  expect tab.is_focused("Cancel")
  tab.press("escape")
  expect tab.texts(css(".call")) == ["The Lido serving", "Bandstand 56 waiting", "Duck Pond done"]
  expect tab.is_focused("Use this plan, Plan 1")

  for control in ["Use this plan, Plan 1", "Yes, use it"] { tab.click(control) }
  expect tab.texts(css(".call"))
    == ["Duck Pond 39 waiting", "The Lido serving", "Bandstand 56 waiting"]
  expect tab.texts(css(".cones, .label, .van")) == island
}

test "using a plan leaves out a removed stop, and finds one van for a new one" {
  set_time_limit(5m)
  tab = open_paused_island()
  try_plan(tab)
  tab.click("Done")
  remove_stop(tab, "Old Fort")
  place_stop_at(tab, vec2(650, 130))
  for control in ["until it's empty", role(:checkbox, "Blueberry")] { tab.click(control) }
  tab.type("Popularity", "120")
  use_first_plan(tab)
  tab.click("Yes, use it")
  expect tab.is_checked("until it's empty") and tab.is_visible("120 people an hour, at the peak")
  expect ["Strawberry", "Blueberry", "Mango", "Mint"].map(van => round_of(tab, van).join(", ")) == [
    "Duck Pond, The Lido, Bandstand",
    "Kite Hill, Rose Walk",
    "Paddling Pool, Bowling Green",
    "Old Fort",
  ]
}

fn newest_toast(tab: BrowserTab) -> Text {
  tab.texts(css(".toast:first-child")).join("").replace("×", "").trim()
}

test "using a plan says so when a stop has been removed and placed again" {
  set_time_limit(5m)
  tab = open_paused_island()
  try_plan(tab)
  tab.click("Done")
  remove_stop(tab, "The Lido")
  place_stop_at(tab, vec2(-660, 80))
  use_first_plan(tab)
  tab.click("Yes, use it")
  expect newest_toast(tab)
    == "The island follows Plan 1 where it can. Removed since: 1 stop. Placed since: 1 stop."
  expect label_of(tab, "Lido") == "The Lido 0 those present"
  expect round_of(tab, "Mint") == ["The Lido"]
  expect round_of(tab, "Strawberry") == ["Duck Pond", "Bandstand"]
}

test "the island follows a plan again once it has just the plan's stops, however busy they are" {
  set_time_limit(5m)
  tab = open_paused_island()
  try_plan(tab)
  for control in ["Done", "Place a stop"] { tab.click(control) }
  click_at(tab, vec2(-24, 322))
  remove_stop(tab, "The Maze")
  set_at(tab, "The Lido", "Popularity", 100)
  use_first_plan(tab)
  expect newest_toast(tab) == "The island now follows Plan 1."

  for park in ["Kite Hill", "Rose Walk"] { remove_stop(tab, park) }
  use_first_plan(tab)
  tab.click("Yes, use it")
  expect newest_toast(tab) == "The island follows Plan 1 where it can. Removed since: 2 stops."
}

test "Help explains plans, and the keys alone can try, compare, use and forget them" {
  set_time_limit(10m)
  tab = open_island()
  for key in ["p", "?"] { tab.press(key) }
  expect tab.count(css("dialog p"), showing: "“Try this plan” runs") == 1
  expect tab.count(css("dl.shortcuts"), showing: "Plans") == 1

  for key in ["escape", "t", "enter", "escape"] { tab.press(key) }
  tab_to(tab, "Kite Hill", ["enter"])
  for _ in 0..2 {
    tab_to(tab, "Cones at each visit", ["right", "t", "enter", "escape"])
  }

  tab_to(tab, "Cones at each visit", ["right", "t"])
  tab_to(tab, "Compare with", ["up"])
  expect tab.texts(css(".comparison h3")) == ["From Plan 1 to Plan 3"]

  // The focus stays in the sheet when its button goes.
  tab_to(tab, "Forget Plan 2", ["enter"])
  expect kept_titles(tab) == ["Plan 1", "Plan 3"] and tab.is_focused(css(".shelf"))

  tab_to(tab, "Use this plan, Plan 1", ["enter", "tab", "enter"])
  expect label_of(tab, "Kite Hill") == "Kite Hill 45 20 at a time"
}
