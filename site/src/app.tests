import shading { Vec2, vec2 }
import test_tabs { BrowserTab, open_tab, role, wait }
import ./helpers { color_at, is_near, look, open_island }

with test_tabs

const strawberry = 0xff8fab
const blueberry = 0x8fa2f5

const mint = 0x45cdb4

const lido = vec2(-660, 80)
const duck_pond = vec2(-480, -230)
const bandstand = vec2(-400, 290)
const old_fort = vec2(650, 130)

test "the island is green, and the sea around it is blue" {
  set_time_limit(2m)
  tab = open_island()
  look(tab)
  (grass, sea) = (color_at(tab, vec2(0, 450)), color_at(tab, vec2(880, 580)))
  expect grass.g > grass.r > grass.b
  expect sea.b > sea.r + 40
}

test "a browser with no GPU is told so" {
  tab = open_tab("/")
  wait(1s)
  expect tab.texts(role(:alert)) == ["This page needs a browser with WebGPU."]
}

test "a park has a pale lawn, and a dark ring for the afternoon that it waited" {
  set_time_limit(2m)
  tab = open_island()
  look(tab)
  (lawn, ring) = (color_at(tab, old_fort + vec2(0, 84)), color_at(tab, duck_pond + vec2(0, 104)))
  expect lawn.g > 230 and lawn.r > 210
  expect ring.b > ring.r > ring.g and ring.g < 100
}

// A stripe may be passing over the place itself, so this looks a little to either side too.
fn is_road(tab: BrowserTab, color: Int, at: Vec2) -> Bool {
  for aside in [vec2(0, 0), vec2(3, 3), vec2(-3, -3), vec2(3, -3), vec2(-3, 3)] {
    if is_near(color_at(tab, at + aside), color) { return true }
  }

  false
}

test "each round is a road in its van's color" {
  set_time_limit(2m)
  tab = open_island()
  look(tab)
  expect is_road(tab, strawberry, vec2(-224, -148))
  expect is_road(tab, blueberry, vec2(129, -142))
}

test "one van is parked at the Lido, and another at the dairy" {
  set_time_limit(2m)
  tab = open_island()
  wait(1s)
  look(tab)
  expect is_near(color_at(tab, lido + vec2(0, -1)), strawberry)
  expect is_near(color_at(tab, vec2(34, 47)), mint)
  expect is_near(color_at(tab, vec2(4, -108)), 0xffb3c7)
}

test "a line is a rainbow spiral of people" {
  set_time_limit(2m)
  tab = open_island()
  look(tab)
  expect is_near(color_at(tab, bandstand + vec2(0, -37)), 0xeda1d2)
  expect is_near(color_at(tab, bandstand + vec2(0, -62)), 0x85bde4)

  // This is the hair of the first person in line.
  expect is_near(color_at(tab, bandstand + vec2(0, 22)), 0x7a5048)
}

test "a van that's serving has its flag out, and a balloon is bringing it more cones" {
  set_time_limit(2m)
  tab = open_island()
  wait(1800ms)
  look(tab)
  expect is_near(color_at(tab, vec2(-732, 47)), strawberry)
  expect is_near(color_at(tab, vec2(-386, -118)), strawberry)
}

test "there's a wood east of the dairy, and a hamlet in the north" {
  set_time_limit(2m)
  tab = open_island()
  look(tab)
  tree = color_at(tab, vec2(254, -20))
  expect tree.r < 160 and tree.g > tree.r + 30
  expect is_near(color_at(tab, vec2(-449, -464)), 0xff9ebb)
}

test "at night the grass is dark and the parks are lit, and then it's day again" {
  set_time_limit(2m)
  tab = open_island()
  tab.set_frame_rate(4)
  wait(255s)
  look(tab)
  (grass, lawn) = (color_at(tab, vec2(0, 450)), color_at(tab, old_fort + vec2(0, 80)))
  expect grass.b > grass.g and grass.g < 110
  expect lawn.r > 190 and lawn.g > 190

  tab.set_gpu_drawing(false)
  tab.set_frame_rate(4)
  wait(65s)
  look(tab)
  expect color_at(tab, vec2(0, 450)).g > 200
}
