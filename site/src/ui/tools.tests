// What the two tools do to the town.
import shading { Vec2, vec2 }
import test_tabs { BrowserTab, css, role, wait }
import ../helpers {
  bandstand, calls_of, click_at, color_at, draw_through, duck_pond, errand, is_near, is_road, lido,
  look, mint, open_island, open_paused_island, place_stop_at, point_at, room_for_a_park, round_of,
  use_card,
}

with test_tabs

// ## Placing a stop

test "a stop is placed where there's room, and the idle van takes it on" {
  set_time_limit(5m)
  tab = open_island()
  tab.click("Place a stop")
  click_at(tab, lido)
  expect tab.is_visible("There's no room for a park there.") and tab.count(css(".label")) == 8

  click_at(tab, vec2(-24, 322))
  expect tab.texts(css("h2")) == ["The Maze"] and tab.is_checked(role(:checkbox, "Mint"))
  look(tab)
  expect is_near(color_at(tab, vec2(-24, 322)), 0xfdf1d8)
}

test "when every van has a round, a new stop joins the nearest, whose done stops stay done" {
  set_time_limit(5m)
  tab = open_paused_island()
  use_card(tab, "Rose Walk", [role(:checkbox, "Mint")])
  place_stop_at(tab, room_for_a_park)
  expect tab.texts(css("h2")) == ["The Maze"]
  expect calls_of(tab, "Strawberry")
    == ["Duck Pond done", "The Lido serving", "Bandstand 56 waiting", "The Maze 0 waiting"]
}

// ## Drawing a round

test "a round that's drawn through two parks sends the mint van to them in that order" {
  set_time_limit(5m)
  tab = open_island()
  tab.click("Draw a round")
  expect tab.texts(css(".hint p")) == ["Drag through the parks that Mint should visit."]
  point_at(tab, vec2(-100, 0))
  tab.pointer_down()
  for place in [bandstand, vec2(-400, 0), duck_pond] { point_at(tab, place) }
  look(tab)
  expect is_road(tab, mint, vec2(-400, 60))

  tab.set_gpu_drawing(false)
  tab.pointer_up()
  wait(4s)
  look(tab)
  expect is_near(color_at(tab, bandstand + vec2(0, -1)), mint)
  expect tab.count(css(".hint")) == 0
}

test "a round is drawn for the van whose card or swatch was chosen, and replaces its old one" {
  set_time_limit(5m)
  tab = open_island()
  tab.click("Blueberry van")
  tab.click("Draw its round")
  draw_through(tab, [duck_pond, bandstand])
  expect round_of(tab, "Blueberry") == ["Duck Pond", "Bandstand"]

  tab.press("d")
  tab.click("Draw for Mango")
  draw_through(tab, [vec2(0, 150), vec2(-100, 0)])
  expect tab.is_visible("A round has to cross at least one park.")

  draw_through(tab, [bandstand, duck_pond])
  expect round_of(tab, "Mango") == ["Bandstand", "Duck Pond"]
  expect round_of(tab, "Mint") == []
}

// ## A round that's drawn is all still to do

// Plays until Strawberry has turned for home, and returns each drive and visit on the way.
fn errands_until_home(tab: BrowserTab) -> List<Text> {
  var errands = List<Text>()
  tab.click("Play")
  while errands.last() != "heading home" {
    wait(500ms)
    latest = errand(tab, "Strawberry")
    if errands.last() != latest { errands.push(latest) }
  }

  errands
}

fn free_the_lido(tab: BrowserTab) {
  tab.click("The Lido")
  tab.click("only those present on arrival")
}

// Draws a round for Strawberry, and leaves its card open.
fn draw_for_strawberry(tab: BrowserTab, parks: [Vec2]) {
  tab.click("Strawberry van")
  tab.click("Draw its round")
  draw_through(tab, parks)
  tab.click("Strawberry van")
}

test "an automatic driver serves each park on a round that's just been drawn, and then goes home" {
  set_time_limit(5m)
  tab = open_paused_island()
  for control in ["Strawberry van", "Automatic driver"] { tab.click(control) }
  free_the_lido(tab)
  draw_for_strawberry(tab, [duck_pond, bandstand])
  expect tab.texts(css(".call b")) == ["Duck Pond", "Bandstand"]
  expect tab.count(css(".call"), showing: "per minute") == 2
  expect errands_until_home(tab)
    == ["off to Bandstand", "at Bandstand", "off to Duck Pond", "at Duck Pond", "heading home"]
}

test "the ordinary driver goes straight to the first park on a round that's just been drawn" {
  set_time_limit(5m)
  tab = open_paused_island()
  free_the_lido(tab)
  draw_for_strawberry(tab, [duck_pond, bandstand])
  expect tab.texts(css(".call")) == ["Duck Pond 39 waiting", "Bandstand 56 waiting"]
  expect errands_until_home(tab)
    == ["off to Duck Pond", "at Duck Pond", "off to Bandstand", "at Bandstand", "heading home"]
}

test "drawing the same round again loads no cones, and the visit that's going on counts" {
  set_time_limit(5m)
  tab = open_paused_island()
  tab.click("Strawberry van")
  cones = tab.texts(css(".facts dd"))
  draw_for_strawberry(tab, [duck_pond, lido, bandstand])
  expect tab.texts(css(".facts dd")) == cones
  expect tab.texts(css(".call"))
    == ["Duck Pond 39 waiting", "The Lido serving", "Bandstand 56 waiting"]

  free_the_lido(tab)
  expect errands_until_home(tab)
    == ["off to Duck Pond", "at Duck Pond", "off to Bandstand", "at Bandstand", "heading home"]
}
