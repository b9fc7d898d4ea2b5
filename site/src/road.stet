// The curve that a van follows between two places. It's only for show: how long a drive takes
// depends on the straight distance.
import shading { Vec2 }
import ./draw/ground
import ./draw/paint { place_of }
import ./rules/island
import ./rules/point { Point }
import ./rules/town { Flavor, Town }

// How far a road may bend, as a share of its length, from the most pleasing to the least. A
// positive bend is away from the middle of the round, which makes each round a petal.
const bends: [F32; _] = [0.22, 0.05, 0.4, -0.2, 0.6, -0.4, -0.6]

pub data Road { from: Vec2, handle: Vec2, to: Vec2 }

// `along` runs from 0 to 1.
pub fn Road.at(self, along: F32) -> Vec2 {
  @from.mix(@handle, along).mix(@handle.mix(@to, along), along)
}

pub fn Road.heading(self, along: F32) -> Vec2 {
  (@handle - @from).mix(@to - @handle, along).normalize_or_zero()
}

// Bends it to be more like another road with the same ends, moving no part by more than `meters`.
pub fn Road.bent_toward(self, other: Road, meters: F32) -> Road {
  // A road's middle moves half as far as its handle.
  pull = other.handle - @handle
  if pull.length() <= 2 * meters { return other }
  Road { ..self, handle: @handle + pull.normalize_or_zero() * (2 * meters) }
}

// Points along it, including both ends.
pub fn Road.points(self) -> List<Vec2> { List.filled_by(21, k => @at(F32(k) / 20)) }

// A van's road is the same in both directions, and goes around other parks if it can. It also keeps
// off the middle of any road that's already `laid` between the same two places.
pub fn Road.new(town: Town, flavor: Flavor, from: Point, to: Point, laid: [Road] = []) -> Road {
  (start, end) = (place_of(from), place_of(to))
  (middle, across) = (start.mix(end, 0.5), (end - start).perpendicular())

  // The nudge settles which way is outward when the round's middle is on the road itself.
  away = middle - middle_of_round(town, flavor) + shading.vec2(0.37, 0.61)
  outward = if across.dot(away) < 0 { across * -1 } else { across }

  // Each van has its own lane, so that two rounds can share a leg and both be seen.
  lane = outward.normalize_or_zero() * (F32(Int(flavor)) * 30 - 45)
  roads = bends.map(bend => Road { from: start, handle: middle + outward * bend + lane, to: end })
  others = obstacles(town).filter(((at, _)) => at != start and at != end)
  twins = laid.filter(road => road.joins(start, end)).map(road => (road.at(0.5), F32(16)))
  in_the_way = others + twins
  roads.min_by(road => road.trespass(in_the_way)) else panic("there are always some bends")
}

fn Road.joins(self, a: Vec2, b: Vec2) -> Bool { (@from, @to) == (a, b) or (@from, @to) == (b, a) }

fn middle_of_round(town: Town, flavor: Flavor) -> Vec2 {
  places = town.places_on(town.van(flavor).round)
  var sum = Vec2.zero()
  for place in places { sum += place_of(place) }

  sum / F32(places.size + 1)
}

// The middle and the radius of each park, and of the dairy.
pub fn obstacles(town: Town) -> List<(Vec2, F32)> {
  var found: List<(Vec2, F32)> = [(place_of(point.dairy), island.dairy_radius)]
  for _, stop in town.stops { found.push((place_of(stop.at), island.park_radius)) }

  found
}

// How far it cuts into these parks or runs off the grass, in whole meters.
fn Road.trespass(self, parks: [(Vec2, F32)]) -> Int {
  var deepest: F32 = 0
  for place in @points() {
    deepest = max(deepest, (ground.beyond_grass(place) + 20) * 5)
    for (at, radius) in parks { deepest = max(deepest, radius + 8 - (place - at).length()) }
  }

  deepest.to_int_clamped()
}
