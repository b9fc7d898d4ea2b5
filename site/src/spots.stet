// Where there's room for another park.
import ./rules/island { half_height, half_width }
import ./rules/point { Point }
import ./rules/town { Town }

const grid_meters = 14

// A tap this near to a free spot is taken to mean it, since the gaps between parks are tight.
const reach = 170

pub fn free_spots(town: Town) -> List<Point> {
  var spots = List<Point>()
  for y in -half_height..half_height by grid_meters {
    for x in -half_width..half_width by grid_meters {
      if town.refusal_at(Point { x, y }) is none { spots.push(Point { x, y }) }
    }
  }

  spots
}

pub fn nearest(spots: [Point], to: Point) -> Point? {
  spot = try spots.min_by(spot => spot.distance_to(to))
  if spot.distance_to(to) <= reach { spot } else { none }
}

pub table Way | east: Int | south: Int {
  left        | -1        | 0
  right       | 1         | 0
  up          | 0         | -1
  down        | 0         | 1
}

// The nearest spot that lies this way, or no more than 45 degrees off it.
pub fn next(spots: [Point], from: Point, way: Way) -> Point? {
  spots.filter(spot => lies_toward(spot, from, way)).min_by(spot => spot.distance_to(from))
}

fn lies_toward(spot: Point, from: Point, way: Way) -> Bool {
  (east, south) = (spot.x - from.x, spot.y - from.y)
  spot != from and east * way.east + south * way.south >= max(east.abs(), south.abs())
}
