import shading { vec2 }
import test_tabs { open_tab, role, wait }
import ./helpers { color_at, is_between, is_near, look, open_island }

with test_tabs

const strawberry = 0xff8fab
const blueberry = 0x8fa2f5

const mint = 0x45cdb4

const lido = vec2(-660, 80)
const duck_pond = vec2(-480, -230)
const old_fort = vec2(650, 130)

test "the island is green, and the sea around it is blue" {
  tab = open_island()
  look(tab)
  (grass, sea) = (color_at(tab, vec2(0, 450)), color_at(tab, vec2(880, 580)))
  expect grass.g > grass.r > grass.b
  expect sea.b > sea.r + 40
}

test "a browser with no GPU is told so" {
  tab = open_tab("/")
  wait(1s)
  expect tab.texts(role(:alert)) == ["This page needs a browser with WebGPU."]
}

test "a park has a pale lawn, and a dark ring for the afternoon that it waited" {
  tab = open_island()
  look(tab)
  (lawn, ring) = (color_at(tab, old_fort + vec2(0, 80)), color_at(tab, duck_pond + vec2(0, 104)))
  expect lawn.g > 230 and lawn.r > 210
  expect ring.b > ring.r > ring.g and ring.g < 100
}

test "each round is a road in its van's color" {
  tab = open_island()
  look(tab)
  expect is_between(tab, strawberry, vec2(-260, 130), vec2(-190, 230))
  expect is_between(tab, blueberry, vec2(20, -390), vec2(40, -310))
  expect not is_between(tab, strawberry, vec2(20, -390), vec2(40, -310))
}

test "one van is parked at the Lido, and another at the dairy" {
  tab = open_island()
  wait(1s)
  look(tab)
  expect is_near(color_at(tab, lido + vec2(0, -1)), strawberry)
  expect is_near(color_at(tab, vec2(34, 47)), mint)
  expect is_near(color_at(tab, vec2(4, -108)), 0xffb3c7)
}
