// Everything that stands on the island. They're all drawn together, from north to south, so that
// the nearer hide the farther.
import gpu
import graphics { RenderPass }
import shading { Quad, Rgb, Rgba, Vec2, direction, vec2 }
import ./balloons
import ./dairy
import ./flags
import ./paint { Ink, View, cream }
import ./people
import ./props
import ./vans

// How far each kind reaches to either side of its feet, and above them.
pub table Kind | half_width: F32 | height: F32 {
  customer     | 8               | 15
  stroller     | 11              | 18
  flag         | 28              | 48
  balloon      | 26              | 80
  van          | 36              | 62
  tree         | 22              | 43
  cottage      | 22              | 36
  flowers      | 11              | 15
  parasol      | 18              | 26
  boat         | 28              | 45
  dairy        | 62              | 136
}

// How far its shadow reaches below its feet.
const foot_room: F32 = 0.14

// `at` is where its feet are. `facing` is -1 to mirror it, `seed` sets it apart from others of its
// kind, and `mood` is a number from 0 to 1 that each kind reads in its own way. One that
// `is_in_front` is drawn over the rest, wherever it stands.
pub data Figure {
  kind: Kind,
  at: Vec2,
  color: Rgb = cream,
  size: F32 = 1,
  facing: F32 = 1,
  tilt: F32 = 0,
  seed: F32 = 0,
  mood: F32 = 0,
  opacity: F32 = 1,
  is_in_front: Bool = false,
}

// The part of a figure's own picture that its quad shows.
fn Kind.half_size(self) -> Vec2 { vec2(@half_width, @height * (1 + foot_room) / 2) }
fn Kind.middle(self) -> Vec2 { vec2(0, @height * (foot_room - 1) / 2) }

fn Figure.quad(self) -> Quad {
  turn = direction(@tilt) * @size
  Quad {
    center: @at + @kind.middle().rotate(turn),
    across: vec2(@kind.half_size().x * @facing, 0).rotate(turn),
    down: vec2(0, @kind.half_size().y).rotate(turn),
  }
}

// Each kind is painted with its feet at the origin, facing east.
fn Figure.color_at(self, uv: Vec2, view: View) -> Rgba {
  at = @kind.middle() + (uv * 2 - 1) * @kind.half_size()
  var ink = Ink { softness: view.pixel / max(@size, 0.01) }
  match @kind {
    :customer => people.paint_customer(edit ink, at, self)
    :stroller => people.paint_stroller(edit ink, at, self)
    :flag => flags.paint(edit ink, at, self, view.time)
    :balloon => balloons.paint(edit ink, at, self)
    :van => vans.paint_van(edit ink, at, self, view.time)
    :dairy => dairy.paint(edit ink, at, view.time)
    :tree => props.paint_tree(edit ink, at, self, view.time)
    :cottage => props.paint_cottage(edit ink, at, self)
    :flowers => props.paint_flowers(edit ink, at, self)
    :parasol => props.paint_parasol(edit ink, at, self)
    :boat => props.paint_boat(edit ink, at, self)
  }

  ink.color * @opacity
}

fn sort_back_to_front(edit figures: List<Figure>) {
  figures.sort_by(figure => (figure.is_in_front, figure.at.y))
}

pub fn draw(edit pass: RenderPass, take figures: List<Figure>, view: View) {
  sort_back_to_front(edit figures)
  pass.draw_quads(
    gpu.Buffer.of(figures),
    :premultiplied,
    figure => figure.quad(),
    (pixel, figure) => figure.color_at(pixel.uv, view),
  )
}
