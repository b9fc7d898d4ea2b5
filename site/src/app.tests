// The page as a whole. Each of its parts has its own tests, in ui/ and draw/.
import shading { vec2 }
import test_tabs { css, open_tab, role, wait }
import ./helpers { color_at, is_near, lido, look, open_island, remove_stop, strawberry }

with test_tabs

test "a browser with no GPU is told so" {
  tab = open_tab("/")
  wait(1s)
  expect tab.texts(role(:alert)) == ["This page needs a browser with WebGPU."]
}

test "the town is still there after the GPU is lost and found" {
  set_time_limit(5m)
  tab = open_island()
  remove_stop(tab, "Duck Pond")
  tab.lose_gpu()
  wait(8s)
  look(tab)
  expect tab.count(css(".label")) == 7
  expect is_near(color_at(tab, lido + vec2(0, -1)), strawberry)
}

test "the town doesn't run on while its tab is hidden" {
  set_time_limit(5m)
  tab = open_island()
  tab.hide()
  wait(1m)
  tab.show()
  wait(100ms)
  expect tab.texts(css(".clock")) == ["Day 2, 3:15 pm"]

  wait(1s)
  expect tab.texts(css(".clock")) == ["Day 2, 3:17 pm"]
}

test "clicking and typing at random breaks nothing" {
  set_time_limit(10m)
  open_island().run_random_steps(40)
}
