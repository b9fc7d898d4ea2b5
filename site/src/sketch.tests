import shading { vec2 }
import ./rules/point { Point }

test "a sketch calls once at each lawn that it crosses, in the order that it does" {
  var town = Town(), sketch = Sketch()
  west = town.place_stop(Point { x: -300, y: 300 })
  east = town.place_stop(Point { x: 300, y: 300 })
  _ = town.place_stop(Point { x: 0, y: -300 })
  for place in [vec2(0, 0), vec2(600, 250), vec2(-600, 300), vec2(300, 300), vec2(110, -300)] {
    sketch.extend(town, place)
  }

  expect sketch.stops == [east, west]
}
