// What's in the picture, as a software GPU draws it. Places are in meters from the dairy.
import shading { Vec2, vec2 }
import test_tabs { BrowserTab, role, wait }
import ../helpers {
  bandstand, blueberry, clear_island, click_at, color_at, duck_pond, is_near, is_road, label_of,
  lido, look, mango, mint, old_fort, open_island, strawberry,
}

with test_tabs

// ## The island

test "the island is green, and the sea around it is blue" {
  set_time_limit(5m)
  tab = open_island()
  look(tab)
  (grass, sea) = (color_at(tab, vec2(0, 450)), color_at(tab, vec2(880, 580)))
  expect grass.g > grass.r > grass.b
  expect sea.b > sea.r + 40
}

test "there's a wood east of the dairy, and a hamlet in the north" {
  set_time_limit(5m)
  tab = open_island()
  look(tab)
  tree = color_at(tab, vec2(254, -20))
  expect tree.r < 160 and tree.g > tree.r + 30
  expect is_near(color_at(tab, vec2(-449, -464)), 0xff9ebb)
}

test "the sea turns pink at sunset, the parks are lit at night, and then it's day again" {
  set_time_limit(5m)
  tab = open_island()
  tab.click("Hurry")
  tab.set_frame_rate(4)
  wait(35s)
  look(tab)
  sea = color_at(tab, vec2(-880, -580))
  expect sea.r > sea.b > sea.g

  tab.set_gpu_drawing(false)
  tab.set_frame_rate(4)
  wait(16s)
  look(tab)
  (grass, lawn) = (color_at(tab, vec2(0, 450)), color_at(tab, old_fort + vec2(0, 80)))
  expect grass.b > grass.g and grass.g < 110
  expect lawn.r > 190 and lawn.g > 190

  tab.set_gpu_drawing(false)
  tab.set_frame_rate(4)
  wait(13s)
  look(tab)
  expect color_at(tab, vec2(0, 450)).g > 200
}

// ## The parks

test "a park has a pale lawn, and a dark ring for the afternoon that it waited" {
  set_time_limit(5m)
  tab = open_island()
  look(tab)
  (lawn, ring) = (color_at(tab, old_fort + vec2(0, 84)), color_at(tab, duck_pond + vec2(0, 104)))
  expect lawn.g > 230 and lawn.r > 210
  expect ring.b > ring.r > ring.g and ring.g < 100
}

test "a line is a rainbow spiral of people" {
  set_time_limit(5m)
  tab = open_island()
  look(tab)
  expect is_near(color_at(tab, bandstand + vec2(0, -37)), 0xeda1d2)
  expect is_near(color_at(tab, bandstand + vec2(0, -62)), 0x85bde4)

  // This is the hair of the first person in line.
  expect is_near(color_at(tab, bandstand + vec2(0, 22)), 0x7a5048)
}

test "a line stands on a ribbon, and a park that's kept waiting has a ring that's growing" {
  set_time_limit(5m)
  tab = open_island()
  look(tab)

  // The ribbon's round end reaches past the first person in line.
  expect is_near(color_at(tab, bandstand + vec2(6, 24)), 0xa3c0f7)
  ring = color_at(tab, bandstand + vec2(0, 125))
  expect ring.r > ring.b > ring.g
}

test "the free spots are dotted, and the park that's selected has a halo" {
  set_time_limit(5m)
  tab = open_island()
  tab.click("Place a stop")
  look(tab)
  expect is_near(color_at(tab, vec2(-24, 322)), 0xfffaf0)

  tab.click("Place a stop")
  tab.click("Old Fort")
  wait(100ms)
  expect not is_near(color_at(tab, vec2(-24, 322)), 0xfffaf0)
  expect is_near(color_at(tab, old_fort + vec2(148, 7)), 0x5a3d52)
}

// ## The vans

test "each round is a road in its van's color" {
  set_time_limit(5m)
  tab = open_island()
  look(tab)
  expect is_road(tab, strawberry, vec2(-224, -148))
  expect is_road(tab, blueberry, vec2(129, -142))
}

test "one van is parked at the Lido, and another at the dairy" {
  set_time_limit(5m)
  tab = open_island()
  wait(1s)
  look(tab)
  expect is_near(color_at(tab, lido + vec2(0, -1)), strawberry)
  expect is_near(color_at(tab, vec2(34, 47)), mint)
  expect is_near(color_at(tab, vec2(4, -108)), 0xffb3c7)
}

test "a van that's serving has its flag out, and a balloon is bringing it more cones" {
  set_time_limit(5m)
  tab = open_island()
  wait(1800ms)
  look(tab)
  expect is_near(color_at(tab, vec2(-732, 47)), strawberry)
  expect is_near(color_at(tab, vec2(-386, -118)), strawberry)
}

test "a van drives along its road, a track leads on, and people stroll off with their cones" {
  set_time_limit(5m)
  tab = open_island()
  wait(1800ms)
  look(tab)
  expect is_near(color_at(tab, vec2(576, 216)), mango)
  expect is_near(color_at(tab, vec2(-737, -60)), 0xffc789)

  // A cloud's shadow is passing over this dot.
  dot = color_at(tab, vec2(654, -35))
  expect dot.r > 230 and dot.b < 100
}

// Whether this color is anywhere in a box of 48 by 24 meters.
fn is_around(tab: BrowserTab, color: Int, middle: Vec2) -> Bool {
  for across in -24..=24 by 6 {
    for down in -12..=12 by 6 {
      if is_near(color_at(tab, middle + vec2(F32(across), F32(down))), color) { return true }
    }
  }

  false
}

test "two vans that flag the same person both show their colors" {
  set_time_limit(5m)
  tab = open_island()
  clear_island(tab)

  // The light of dawn would tint them.
  wait(14s)
  tab.click("Pause")
  tab.click("Place a stop")
  park = vec2(-24, 322)
  click_at(tab, park)
  tab.type("Popularity", "0")
  tab.click("a fixed number")
  for _ in 0..2 { tab.click("Send 30 more") }
  tab.click(role(:checkbox, "Mint"))
  tab.click("Play")
  wait(2200ms)
  look(tab)
  expect label_of(tab, "Lido") == "The Lido 56 15 at a time"

  // This is above the 30th person to come, and clear of the vans.
  pennants = park + vec2(-62, -26)
  expect is_around(tab, mint, pennants)
  expect is_around(tab, strawberry, pennants)
}
