// Where the trees, cottages, flowers and parasols stand. They take no part in the rules, and they
// shrink out of the way of a new park or road.
import shading { Vec2, noise, random, saturate, vec2 }
import ./draw/ground
import ./draw/paint { line }
import ./road { Road }

pub type Sort = tree | blossom | cottage | flowers | parasol

// `growth` runs from 0 to 1, and heads for 1 while the prop has room.
pub data Prop { sort: Sort, at: Vec2, seed: F32, has_room: Bool = true, growth: F32 = 1 }

// There's at most one prop in each cell of a grid, a little off its middle.
const cell: F32 = 34

pub fn scatter() -> List<Prop> {
  var props = List<Prop>()
  for row in -18..=18 {
    for column in -29..=29 {
      seed = 4 * (row * 100 + column) + 9000
      jitter = vec2(random(seed), random(seed + 1)) * 0.6
      at = (vec2(F32(column) + F32(row % 2) / 2, F32(row)) + jitter) * cell
      if sort_at(at, random(seed + 2)) is some(sort) {
        props.push(Prop { sort, at, seed: random(seed + 3) })
      }
    }
  }

  props
}

// Trees grow in groves, mostly near the coast, and cottages stand in hamlets.
fn sort_at(at: Vec2, luck: F32) -> Sort? {
  inland = -ground.beyond_grass(at)
  if inland < 12 {
    is_on_sand = inland < -14 and ground.beyond_beach(at) < -8
    return if is_on_sand and luck < 0.75 { :parasol } else { none }
  }

  grove = noise(at * 0.008 + vec2(12, 3)) + saturate(1 - inland / 170) * 0.2
  if grove > 0.72 and luck < 0.8 {
    return if luck < 0.14 { :blossom } else { :tree }
  }

  if grove < 0.3 and luck < 0.42 { return :cottage }
  if luck < 0.025 { return :tree }
  if luck > 0.8 { :flowers } else { none }
}

// Each park is its middle and its radius.
pub fn make_room(edit props: [Prop], parks: [(Vec2, F32)], roads: [Road]) {
  paths = roads.map(road => road.points())
  for edit prop in props {
    // A prop stands up from its feet, so its middle is what has to be clear.
    (middle, reach) = if prop.sort == :flowers {
      (prop.at, F32(4))
    } else {
      (prop.at - vec2(0, 14), F32(18))
    }

    prop.has_room = parks.all(((at, radius)) => (at - middle).length() > radius + reach)
      and paths.all(path => is_clear_of(path, middle, reach + 12))
  }
}

fn is_clear_of(path: [Vec2], at: Vec2, margin: F32) -> Bool {
  for k in 1..path.size {
    if line(at, path[k - 1], path[k]) < margin { return false }
  }

  true
}

pub fn grow(edit props: [Prop], seconds: F32) {
  for edit prop in props {
    change = if prop.has_room { 0.4 + prop.seed } else { -4 }
    prop.growth = saturate(prop.growth + change * seconds)
  }
}
