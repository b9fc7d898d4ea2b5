// The list of vans, a van's card, and how the automatic driver treats stops that are taken.
import shading { vec2 }
import test_tabs { BrowserTab, css, role, wait }
import ../helpers {
  clear_island, click_at, errand, label_of, open_island, open_paused_island, place_stop_at, resize,
  tab_to, use_card,
}

with test_tabs

// ## The list and the cards

test "the list says what each van is doing, and a van's card can change its driver" {
  set_time_limit(5m)
  tab = open_island()
  expect tab.texts(css(".van")) == [
    "Strawberry 1 h 45 min at The Lido",
    "Blueberry 1 min at Kite Hill",
    "Mango 9 min at Bowling Green",
    "Mint needs a round",
  ]

  click_at(tab, vec2(34, 45))
  expect tab.texts(css("h2")) == ["Mint van"] and tab.texts(css(".facts dd")) == ["240", "0", "240"]

  tab.click("Strawberry van")
  expect tab.texts(css(".call")) == ["Duck Pond done", "The Lido serving", "Bandstand 56 waiting"]

  // About 169,800 seconds of waiting have piled up there, and the drive takes 168.
  tab.click("Automatic driver")
  expect tab.texts(css(".call")).last() == "Bandstand 1010 per minute"

  tab.click("Automatic driver")
  expect not tab.is_checked("Automatic driver")
  expect tab.texts(css(".call")).last() == "Bandstand 56 waiting"
}

test "the vans' cards each balance, and add up to the cones in the title" {
  set_time_limit(5m)
  tab = open_paused_island()
  var totals = [0, 0, 0]
  for van in ["Strawberry", "Blueberry", "Mango", "Mint"] {
    tab.click("{van} van")
    cones = tab.texts(css(".facts dd")).filter_map(text => text.replace(",", "").to_int())
    expect cones.size == 3 and cones[0] == cones[1] + cones[2]
    for k, count in cones { totals[k] += count }
  }

  expect totals == [5673, 4964, 709]
}

test "a van's stops can be dragged into another order" {
  set_time_limit(5m)
  tab = open_island()
  tab.click("Blueberry van")
  tab.drag(css(".call", showing: "Rose Walk"), css(".call", showing: "Kite Hill"))
  wait(500ms)
  expect tab.texts(css(".call b")) == ["Rose Walk", "Kite Hill"]
}

test "a stop stays done when it's moved or the driver is switched, but not when it's ticked again" {
  set_time_limit(5m)
  tab = open_paused_island()
  tab.click("Strawberry van")
  tab_to(tab, "Move Duck Pond", ["space", "down", "down", "space"])
  wait(500ms)
  for _ in 0..2 { tab.click("Automatic driver") }
  expect tab.texts(css(".call")) == ["The Lido serving", "Bandstand 56 waiting", "Duck Pond done"]

  tab.click("Duck Pond")
  for _ in 0..2 { tab.click(role(:checkbox, "Strawberry")) }
  tab.click("Strawberry van")
  expect tab.texts(css(".call", showing: "Duck Pond")) == ["Duck Pond 39 waiting"]
}

// ## Stops that are taken

// Ticks a van at these parks, or unticks it.
fn tick(tab: BrowserTab, van: Str, parks: [Str]) {
  for park in parks { use_card(tab, park, [role(:checkbox, van)]) }
}

// Leaves the van's card open.
fn make_automatic(tab: BrowserTab, van: Str, parks: [Str]) {
  tick(tab, van, parks)
  for control in ["{van} van", "Automatic driver"] { tab.click(control) }
}

// What the open card says beside a stop's name.
fn call(tab: BrowserTab, park: Str) -> Text {
  tab.texts(css(".call", showing: park)).join("|").replace("{park} ", "")
}

fn per_minute(tab: BrowserTab, park: Str) -> Int? {
  (try call(tab, park).strip_suffix(" per minute")).to_int()
}

// Plays until a van does something else, then pauses, and returns what that is.
fn next_errand(tab: BrowserTab, van: Str) -> Text {
  before = errand(tab, van)
  tab.click("Play")
  while errand(tab, van) == before { wait(100ms) }
  tab.click("Pause")
  errand(tab, van)
}

test "an automatic driver passes over a stop that's taken, and comes back for it" {
  set_time_limit(5m)
  tab = open_paused_island()
  make_automatic(tab, "Mint", ["Kite Hill", "Rose Walk"])
  expect call(tab, "Kite Hill") == "Blueberry has it" and per_minute(tab, "Rose Walk") is not none
  expect next_errand(tab, "Mint") == "off to Rose Walk"

  // Blueberry makes for the same stop, and neither gives way.
  expect next_errand(tab, "Blueberry") == "off to Rose Walk"
  expect errand(tab, "Mint").ends_with("Rose Walk")
  expect next_errand(tab, "Blueberry") == "at Rose Walk"
  expect call(tab, "Rose Walk") == "serving"

  expect next_errand(tab, "Mint") == "off to Kite Hill"
  expect (call(tab, "Kite Hill"), call(tab, "Rose Walk")) == ("on its way", "done")
}

// Whether each row's name and status are inside the card, unbroken and clear of each other.
fn do_rows_fit(tab: BrowserTab) -> Bool {
  card = tab.bounding_box(css(".details"))
  boxes = tab.bounding_boxes(css(".call > *"))
  for k, box in boxes {
    if box.x < card.x or box.x + box.width > card.x + card.width - 16.0 { return false }
    if box.height > 24.0 or boxes[..k].any(other => other.overlaps(box)) { return false }
  }

  not tab.overflows_horizontally(css(".details"))
}

test "a card names the first van that has a stop, in a row that fits a small phone" {
  set_time_limit(5m)
  tab = open_paused_island()
  make_automatic(tab, "Mint", ["Kite Hill", "Rose Walk"])
  expect next_errand(tab, "Blueberry") == "off to Rose Walk"
  expect per_minute(tab, "Kite Hill") is not none and errand(tab, "Mint").ends_with("Rose Walk")

  tick(tab, "Mango", ["Rose Walk"])
  tab.click("Mango van")
  expect call(tab, "Rose Walk") == "Blueberry has it"

  resize(tab, 320, 568)
  expect do_rows_fit(tab)
}

test "longer names fit a row on a small phone too" {
  set_time_limit(5m)
  tab = open_paused_island()
  tick(tab, "Strawberry", ["The Lido", "Bandstand", "Bowling Green"])
  for control in ["The Lido", "a fixed number"] { tab.click(control) }
  expect next_errand(tab, "Strawberry") == "off to Bowling Green"

  make_automatic(tab, "Mint", ["Bowling Green"])
  resize(tab, 320, 568)
  expect call(tab, "Bowling Green") == "Strawberry has it" and do_rows_fit(tab)
}

fn mint_behind_mango() -> BrowserTab {
  tab = open_paused_island()
  expect next_errand(tab, "Mango") == "off to Old Fort"
  make_automatic(tab, "Mint", ["Old Fort", "Bowling Green"])
  expect call(tab, "Old Fort") == "Mango has it"
  tab
}

test "a stop is taken by a van that's driving to it" {
  set_time_limit(5m)
  expect next_errand(mint_behind_mango(), "Mint") == "off to Bowling Green"
}

test "a stop is free again once it leaves the round of the van that's driving to it" {
  set_time_limit(5m)
  tab = mint_behind_mango()
  tick(tab, "Mango", ["Old Fort"])
  tab.click("Mint van")
  [some(fort), some(green)] = ["Old Fort", "Bowling Green"].map(park => per_minute(tab, park))
    else panic("both have a figure")
  expect fort > green and next_errand(tab, "Mint") == "off to Old Fort"
}

test "two automatic drivers who set off in the same second go different ways" {
  set_time_limit(5m)
  tab = open_paused_island()
  clear_island(tab)

  // Each new stop joins the round of the first van that has none.
  for (place, parties) in [(vec2(-300, 0), 2), (vec2(300, 0), 1)] {
    place_stop_at(tab, place)
    tab.type("Popularity", "0")
    tab.click(role(:checkbox, "Strawberry"))
    for _ in 0..parties { tab.click("Send 30 more") }
    tab.click("Close")
  }

  tab.click("Play")
  wait(2s)
  tab.click("Pause")
  expect label_of(tab, "Lido") == "The Lido 60 those present"
  expect label_of(tab, "Bandstand") == "Bandstand 30 those present"

  for van in ["Mango", "Mint"] {
    make_automatic(tab, van, ["The Lido", "Bandstand"])
    tab.click("Close")
  }

  expect next_errand(tab, "Mango") == "off to The Lido"
    and errand(tab, "Mint") == "off to Bandstand"
}

test "an ordinary driver takes no notice of the van that has its stop" {
  set_time_limit(5m)
  tab = open_paused_island()
  tick(tab, "Mint", ["Kite Hill"])
  tab.click("Mint van")
  expect call(tab, "Kite Hill") == "45 waiting"
  expect next_errand(tab, "Mint") == "off to Kite Hill"
    and errand(tab, "Blueberry") == "at Kite Hill"
}

test "an automatic driver whose only stop is taken goes there anyway, as its card and Help say" {
  set_time_limit(5m)
  tab = open_paused_island()
  make_automatic(tab, "Mint", ["The Lido"])
  expect tab.count(css(".about"), showing: "leaves for last any stop that another van has") == 1
  expect call(tab, "The Lido") == "Strawberry has it"
  expect next_errand(tab, "Mint") == "off to The Lido" and call(tab, "The Lido") == "on its way"

  tab.click("Help")
  expect tab.count(css("dialog p"), showing: "passes over a stop that another van has") == 1
}
