// The dairy, where every lap begins: a kiosk with a great cone on its roof, on a round forecourt.
import shading { Vec2, abs, fract, sin, srgb, vec2 }
import ../rules/island
import ./figures { Figure }
import ./paint { Ink, box, circle, cocoa, cream, oval, paint_cone }
import ./strokes { Stroke }

const forecourt_color = srgb(0xfbe9c3)
const pink = srgb(0xffb3c7)
const raspberry = srgb(0xf5749b)
const window_color = srgb(0xbfe9f5)

pub const figure = Figure { kind: :dairy, at: vec2(0, -8) }

pub fn forecourt() -> List<Stroke> {
  radius = F32(island.dairy_radius)
  [strokes.dot(Vec2.zero(), radius, cream), strokes.dot(Vec2.zero(), radius - 4, forecourt_color)]
}

pub fn paint(edit ink: Ink, at: Vec2, time: F32) {
  ink.lay_shadow(oval(at, 56, 9))
  paint_cone(edit ink, at - vec2(sin(time) * 0.5, -46), 6, pink)
  ink.lay_outlined(box(at - vec2(0, -20), 44, 20, 3), cream, 1.2)
  ink.lay_outlined(max(box(at - vec2(0, -4), 8, 20, 8), at.y), raspberry)
  ink.lay(circle(at - vec2(4, -10), 1), cocoa)
  ink.lay_outlined(box(vec2(abs(at.x) - 26, at.y + 16), 10, 7, 3), window_color)

  // The roof's stripes fan out from above it.
  fan = at.x / (1 + (at.y + 34) * 0.018)
  scallop = vec2((fract(fan / 11 + 0.5) - 0.5) * 11, at.y + 34)
  roof = max(min(abs(at.y + 45) - 11, circle(scallop, 5.5)), abs(fan) - 49.5)
  ink.lay_outlined(roof, raspberry, 1.2)
  ink.lay(max(roof, abs(fract(fan / 22) - 0.5) * 22 - 5.5), cream)
}
