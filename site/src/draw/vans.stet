// The vans, seen from the side.
import shading { Vec2, abs, direction, fract, sin, srgb, vec2 }
import ../rules/town { Flavor }
import ../world { World }
import ./figures { Figure }
import ./paint { Ink, box, circle, cocoa, color_of, cream, oval, paint_cone }

const glass = srgb(0xbfe9f5)
const hatch = srgb(0x7a5468)
const skin = srgb(0xf7c9a3)
const headlamp = srgb(0xfff0a0)

// A van's wheels are this far south of its road's middle, so that its body is over the road.
const wheel_drop = vec2(0, 9)

// A van's mood is how fast it's going.
pub fn figures_of(world: World) -> List<Figure> {
  Flavor.all.map(flavor => {
    pose = world.poses[Int(flavor)]
    Figure {
      kind: :van,
      at: pose.at() + wheel_drop,
      color: color_of(flavor),
      facing: pose.facing,
      tilt: pose.tilt,
      mood: pose.motion,
    }
  })
}

pub fn paint_van(edit ink: Ink, at: Vec2, van: Figure, time: F32) {
  ink.lay_shadow(oval(at, 33, 5.5))
  sprung = at + vec2(0, abs(sin(time * 11)) * van.mood * 1.6)
  paint_cone(edit ink, (sprung - vec2(-5, -33)).rotate(direction(0.14)), 2.1, van.color)
  paint_body(edit ink, sprung, van)
  paint_hatch(edit ink, sprung - vec2(-8, -21), van)
  wheel = vec2(abs(at.x) - 17, at.y + 5)
  ink.lay(circle(wheel, 6), cocoa)
  ink.lay(circle(wheel, 2.6), cream)
}

fn paint_body(edit ink: Ink, at: Vec2, van: Figure) {
  body = min(box(at - vec2(-4, -20), 24, 15, 7), box(at - vec2(3, -12), 27, 7, 5))
  ink.lay_outlined(body, cream, 1.2)
  ink.lay(max(body, -at.y - 15 + sin(at.x * 0.5) * 0.8), van.color)
  ink.lay_outlined(box(at - vec2(13, -24), 4, 5.5, 2.5), glass)
  ink.lay(circle(at - vec2(27.5, -13), 2.3), headlamp)
}

// The serving hatch has the driver in it, under a striped awning.
fn paint_hatch(edit ink: Ink, at: Vec2, van: Figure) {
  opening = box(at, 13, 6, 2)
  ink.lay(opening, hatch)
  ink.lay(max(opening, circle(at - vec2(0, 7.5), 5)), cream)
  ink.lay(circle(at - vec2(0, 0.3), 3.2), skin)
  ink.lay(circle(vec2(abs(at.x) - 1.2, at.y - 0.3), 0.42), cocoa)
  ink.lay(max(circle(at - vec2(0, 1.2), 1.1), 1.3 - at.y), cocoa)

  scallop = vec2((fract(at.x / 6 + 0.5) - 0.5) * 6, at.y + 6)
  awning = max(min(box(at - vec2(0, -8.5), 15, 2.5, 1), circle(scallop, 3)), abs(at.x) - 15)
  ink.lay_outlined(awning, van.color, 0.6)
  ink.lay(max(awning, abs(fract(at.x / 12) - 0.5) * 12 - 3), cream)
}
