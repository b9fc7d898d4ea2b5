// Where there's room for another park.
import ./rules/island { half_height, half_width }
import ./rules/point { Point }
import ./rules/town { Town }

const grid_meters = 14

// A tap this near to a free plot is taken to mean it, since the gaps between parks are tight.
const reach = 170

pub fn free_plots(town: Town) -> List<Point> {
  var plots = List<Point>()
  for y in -half_height..half_height by grid_meters {
    for x in -half_width..half_width by grid_meters {
      if town.refusal_at(Point { x, y }) is none { plots.push(Point { x, y }) }
    }
  }

  plots
}

pub fn nearest(plots: [Point], to: Point) -> Point? {
  plot = try plots.min_by(plot => plot.distance_to(to))
  if plot.distance_to(to) <= reach { plot } else { none }
}
