// The scenery, and the boats that sail around the island.
import math { tau }
import shading { Rgb, Vec2, abs, direction, fract, sin, smoothstep, srgb, vec2 }
import ../scenery { Prop }
import ../world { World }
import ./figures { Figure }
import ./paint { Ink, box, circle, cocoa, cream, line, oval, peak }
import ./people { color_of_ticket }

const leaves = srgb(0x74bd92)
const young_leaves = srgb(0x9ad18e)
const petals = srgb(0xffc9da)
const bark = srgb(0xb58a72)
const window_color = srgb(0xfff0b8)

const boat_count = 7

pub fn figures_of(world: World) -> List<Figure> {
  standing = world.layout.props.filter(prop => prop.growth > 0).map(prop => figure_of(prop))
  standing + List.filled_by(boat_count, k => boat(k, F32(world.time)))
}

fn figure_of(prop: Prop) -> Figure {
  pastel = color_of_ticket((prop.seed * 500).to_int_clamped(0, 500))
  (kind, color): (figures.Kind, Rgb) = match prop.sort {
    :tree => (:tree, leaves.mix(young_leaves, fract(prop.seed * 7)))
    :blossom => (:tree, petals)
    :cottage => (:cottage, pastel)
    :flowers => (:flowers, pastel.mix(cream, 0.3))
    :parasol => (:parasol, pastel)
  }

  size = (0.8 + prop.seed * 0.35) * smoothstep(0, 1, prop.growth)
  Figure { kind, at: prop.at, color, size, seed: prop.seed }
}

// Each boat keeps to its own distance from the shore.
fn boat(k: Int, time: F32) -> Figure {
  toward = direction(F32(k) * tau / boat_count + time * (0.011 + F32(k % 3) * 0.003))
  squareness = (abs(toward.x).powi(3) + abs(toward.y).powi(3)).pow(1.0 / 3.0)
  Figure {
    kind: :boat,
    at: toward / squareness * (vec2(985, 625) + F32(k % 3) * 18),
    color: color_of_ticket(k * 6),
    facing: (toward.y * -12).clamp(-1, 1),
    tilt: sin(time * 1.3 + F32(k)) * 0.07,
  }
}

pub fn paint_tree(edit ink: Ink, at: Vec2, tree: Figure, time: F32) {
  ink.lay(oval(at - vec2(2, 0), 15, 4.5), cocoa, 0.12)
  ink.lay(box(at - vec2(0, -7), 2, 7.5, 1), bark)
  swayed = at - vec2(sin(time * 1.1 + tree.at.x * 0.012) * 1.3, -25)
  crown = min(circle(swayed - vec2(0, -3), 13), circle(vec2(abs(swayed.x) - 8, swayed.y - 6), 10))
  ink.lay(crown, tree.color * srgb(0xdde4e6))
  ink.lay(max(crown, circle(swayed - vec2(-4, -5), 17)), tree.color)
  ink.lay(oval(swayed - vec2(-5, -8), 4, 3), cream, 0.25)
}

pub fn paint_cottage(edit ink: Ink, at: Vec2, cottage: Figure) {
  ink.lay(oval(at - vec2(2, 0), 18, 4), cocoa, 0.12)
  ink.lay(box(at - vec2(7, -26), 2, 5, 0.5), bark)
  ink.lay(box(at - vec2(0, -9), 12, 9, 1), cream)
  ink.lay(box(at - vec2(0, -16), 12, 2, 0), cocoa, 0.12)
  ink.lay(peak(at - vec2(0, -17.5), 14, 14) - 1.5, cottage.color)
  ink.lay(max(box(at - vec2(-5, -3), 2.8, 7.5, 2.8), at.y), cottage.color * 0.75)
  ink.lay_outlined(box(at - vec2(5, -8), 2.6, 2.6, 0.6), window_color, 0.5)
}

pub fn paint_flowers(edit ink: Ink, at: Vec2, flowers: Figure) {
  for k in 0..3 {
    bloom = at - vec2(0, -7) - direction(F32(k) * 2.1 + flowers.seed * 40) * vec2(7, 4)
    ink.lay(circle(bloom.abs() - 1.1, 1.3), flowers.color)
    ink.lay(circle(bloom, 0.8), cream)
  }
}

pub fn paint_parasol(edit ink: Ink, at: Vec2, parasol: Figure) {
  ink.lay(oval(at - vec2(2, 0), 12, 3), cocoa, 0.12)
  leaning = at.rotate(direction(parasol.seed * 0.5 - 0.25))
  ink.lay(line(leaning, Vec2.zero(), vec2(0, -22)) - 0.7, bark)
  canopy = max(circle(leaning - vec2(0, -9), 14), leaning.y + 13)
  ink.lay_outlined(canopy, parasol.color, 0.5)
  ink.lay(max(canopy, (abs(fract(leaning.x / (leaning.y + 27) + 0.5) - 0.5) - 0.22) * 8), cream)
}

pub fn paint_boat(edit ink: Ink, at: Vec2, boat_figure: Figure) {
  ink.lay(oval(at - vec2(-4, 0), 23, 3), cream, 0.6)
  ink.lay(max(peak(at - vec2(2, -11), 19, 33), at.x - 2), cream)
  ink.lay(max(peak(at - vec2(4, -11), 12, 26), 4 - at.x), boat_figure.color)
  ink.lay(max(max(circle(at - vec2(0, -19), 22), -8 - at.y), at.y), boat_figure.color * 0.8)
}
