// Where there's room for another park.
import ./rules/island { half_height, half_width }
import ./rules/point { Point }
import ./rules/town { Town }

const grid_meters = 14

// A tap this near to a free plot is taken to mean it, since the gaps between parks are tight.
const reach = 170

pub fn free_plots(town: Town) -> List<Point> {
  var plots = List<Point>()
  for y in -half_height..half_height by grid_meters {
    for x in -half_width..half_width by grid_meters {
      if town.refusal_at(Point { x, y }) is none { plots.push(Point { x, y }) }
    }
  }

  plots
}

pub fn nearest(plots: [Point], to: Point) -> Point? {
  plot = try plots.min_by(plot => plot.distance_to(to))
  if plot.distance_to(to) <= reach { plot } else { none }
}

pub table Way | east: Int | south: Int {
  left        | -1        | 0
  right       | 1         | 0
  up          | 0         | -1
  down        | 0         | 1
}

// The nearest plot that lies this way, or no more than 45 degrees off it.
pub fn next(plots: [Point], from: Point, way: Way) -> Point? {
  plots.filter(plot => lies_toward(plot, from, way)).min_by(plot => plot.distance_to(from))
}

fn lies_toward(plot: Point, from: Point, way: Way) -> Bool {
  (east, south) = (plot.x - from.x, plot.y - from.y)
  plot != from and east * way.east + south * way.south >= max(east.abs(), south.abs())
}
