// The questions that come before a stop or the island is lost. plans_sheet.tests has the one that
// comes before a plan is used.
import test_tabs { BrowserTab, css, wait }
import ../helpers {
  clear_island, color_at, is_near, label_of, lido, look, open_island, open_paused_island,
}

with test_tabs

// The title of the question that's showing, and what it says will be lost.
fn question_in(tab: BrowserTab) -> List<Text> { tab.texts(css(".question :is(h2, p)")) }

test "removing a stop asks first, and Escape or Cancel changes nothing" {
  set_time_limit(5m)
  tab = open_paused_island()
  tab.click("Bandstand")
  tab.click("Compare parks")
  rows = tab.texts(css("tbody tr"))
  tab.click("Done")
  before = tab.screen()
  for key in ["escape", "enter"] {
    tab.click("Remove stop")
    expect question_in(tab) == [
      "Remove Bandstand?",
      "56 people are waiting there. Its line, its rings and its rule will be lost.",
    ]
    expect tab.is_focused("Cancel")
    tab.press(key)
    expect tab.screen() == before and tab.is_focused("Remove stop")
  }

  // The waits in this table come from the rings.
  tab.click("Compare parks")
  expect rows.size == 8 and tab.texts(css("tbody tr")) == rows
  tab.click("Done")

  tab.click("Remove stop")
  tab.click("Yes, remove it")
  expect tab.count(css(".label")) == 7 and label_of(tab, "Bandstand") == ""
  expect tab.count(css("dialog")) == 0
}

test "clearing the island and starting over each ask first" {
  set_time_limit(5m)
  tab = open_paused_island()
  tab.click("Help")
  before = tab.screen()
  loss = "8 parks will be lost, with every line, ring and round, the clock and the count of cones."
  tab.click("Start over")
  expect question_in(tab) == ["Start over?", "{loss} The island will be as you first found it."]
  expect tab.is_focused("Cancel")
  tab.press("escape")
  expect tab.screen() == before

  tab.click("Clear the island")
  expect question_in(tab) == ["Clear the island?", loss] and tab.is_focused("Cancel")
  tab.click("Cancel")
  expect tab.screen() == before and tab.count(css(".label")) == 8

  tab.click("Clear the island")
  tab.click("Yes, clear it")
  expect tab.count(css(".label")) == 0 and tab.count(css("dialog")) == 0

  tab.press("?")
  tab.click("Start over")
  expect question_in(tab)[1].starts_with("The clock and the count of cones will be lost.")
  expect tab.count(css(".label")) == 0
  tab.click("Yes, start over")
  expect tab.count(css(".label")) == 8
}

test "the island can be cleared, and then started over" {
  set_time_limit(5m)
  tab = open_island()
  clear_island(tab)
  expect tab.texts(css(".news p")) == ["The island is empty. Place a stop to begin."]
  look(tab)

  // This is plain grass, in the first light of a new day.
  expect is_near(color_at(tab, lido), 0xacd0a5)

  tab.click("Help")
  tab.click("Start over")
  tab.click("Yes, start over")
  expect tab.count(css(".label")) == 8
}

test "the town keeps its pace while a question shows, and the number waiting keeps up" {
  set_time_limit(5m)
  tab = open_island()
  for control in ["Hurry", "Bandstand", "Remove stop"] { tab.click(control) }
  wait(3s)
  expect tab.texts(css(".clock")) == ["Day 2, 3:35 pm"]
  [waiting, ..] = tab.texts(css(".facts dd")) else panic("the card is open")
  expect waiting != "56" and question_in(tab)[1].starts_with("{waiting} people are waiting")
}
