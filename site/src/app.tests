import shading { vec2 }
import test_tabs { open_tab, role, wait }
import ./helpers { color_at, look, open_island }

with test_tabs

test "the island is green, and the sea around it is blue" {
  tab = open_island()
  look(tab)
  (grass, sea) = (color_at(tab, vec2(0, 450)), color_at(tab, vec2(880, 580)))
  expect grass.g > grass.r > grass.b
  expect sea.b > sea.r + 40
}

test "a browser with no GPU is told so" {
  tab = open_tab("/")
  wait(1s)
  expect tab.texts(role(:alert)) == ["This page needs a browser with WebGPU."]
}
