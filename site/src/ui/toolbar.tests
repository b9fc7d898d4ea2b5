// The news that shows above the tools.
import test_tabs { css }
import ../helpers { open_island }

with test_tabs

test "the news leads to the stop that's the trouble" {
  set_time_limit(5m)
  tab = open_island()
  expect tab.texts(css(".news p"))
    == ["Strawberry can't get away from The Lido, and has 95 waiting elsewhere."]
  tab.click("Sort it out")
  expect tab.texts(css("h2")) == ["The Lido"]
}
