// Lines with round ends, which roads and the ribbons under the queues are made of.
import gpu
import graphics { RenderPass }
import shading { Quad, Rgb, Rgba, Vec2, fract, vec2 }
import ./paint { Ink, View, cream, line }

// A striped stroke has chevrons that march from its start to its end. `stripes_from` is the length
// of the path before it, so that they run on from the stroke before.
pub data Stroke {
  from: Vec2,
  to: Vec2,
  radius: F32,
  color: Rgb,
  is_striped: Bool = false,
  stripes_from: F32 = 0,
}

pub fn along(points: [Vec2], radius: F32, color: Rgb, is_striped: Bool = false) -> List<Stroke> {
  var strokes = List<Stroke>(), length: F32 = 0
  for k in 1..points.size {
    (from, to) = (points[k - 1], points[k])
    strokes.push(Stroke { from, to, radius, color, is_striped, stripes_from: length })
    length += (to - from).length()
  }

  strokes
}

pub fn dot(at: Vec2, radius: F32, color: Rgb) -> Stroke {
  Stroke { from: at, to: at + vec2(0.01, 0), radius, color }
}

fn Stroke.color_at(self, place: Vec2, view: View) -> Rgba {
  var color = Ink { softness: view.pixel, color: @color.opaque() }
  if @is_striped {
    heading = (@to - @from).normalize_or_zero()
    ahead = @stripes_from + (place - @from).dot(heading) + (place - @from).cross(heading).abs()
    color.lay((fract(ahead / 30 - view.time * 0.5) - 0.5).abs() * 30 - 3, cream, 0.7)
  }

  var ink = Ink { softness: view.pixel }
  ink.lay(line(place, @from, @to) - @radius, color.color.rgb())
  ink.color
}

pub fn draw(edit pass: RenderPass, strokes: [Stroke], view: View) {
  pass.draw_quads(
    gpu.Buffer.of(strokes),
    :premultiplied,
    stroke => Quad.stroke(stroke.from, stroke.to, stroke.radius + view.pixel),
    (pixel, stroke) => stroke.color_at(pixel.position_2d(), view),
  )
}
