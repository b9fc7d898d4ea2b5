// What every shader paints with. A shape is a function that gives the distance to its edge, which
// is negative inside it, and an Ink lays such shapes one over another.
import shading { Rgb, Rgba, Vec2, abs, fract, saturate, srgb, transparent, vec2 }
import ../rules/point { Point }
import ../rules/town { Flavor }

pub const cream = srgb(0xfffaf0)
pub const cocoa = srgb(0x5a3d52)
const wafer = srgb(0xeab676)
const cherry = srgb(0xe8455f)

pub table color_of(flavor: Flavor) -> Rgb {
  :strawberry => srgb(0xff8fab)
  :blueberry  => srgb(0x8fa2f5)
  :mango      => srgb(0xffb552)
  :mint       => srgb(0x45cdb4)
}

// `pixel` is the width of one of the screen's pixels, in meters. `time` is in real seconds, for
// what moves whether or not the town does. `sunset` runs from 0 to 1.
pub data View { pixel: F32, time: F32, sunset: F32 }

pub fn place_of(point: Point) -> Vec2 { vec2(F32(point.x), F32(point.y)) }

pub fn point_of(place: Vec2) -> Point {
  Point { x: place.x.round().to_int_clamped(), y: place.y.round().to_int_clamped() }
}

// Blends between colors that are each given for one value. The values are in rising order.
pub fn ramp(colors: [(F32, Rgb)], value: F32) -> Rgb {
  var color = colors[0].1
  for k in 1..colors.size {
    (from, to) = (colors[k - 1].0, colors[k].0)
    color = color.mix(colors[k].1, saturate((value - from) / (to - from)))
  }

  color
}

// The color is premultiplied. Edges fade over `softness`, which is usually one pixel.
pub data Ink { softness: F32, color: Rgba = transparent }

pub fn Ink.lay(edit self, distance: F32, color: Rgb, opacity: F32 = 1) {
  @color = @color.mix(color.opaque(), saturate(0.5 - distance / @softness) * opacity)
}

// Lays a shape with a thin, darker line around it.
pub fn Ink.lay_outlined(edit self, distance: F32, color: Rgb, width: F32 = 0.8) {
  @lay(distance - width, color.mix(cocoa, 0.8))
  @lay(distance, color)
}

pub fn Ink.lay_shadow(edit self, distance: F32) { @lay(distance, cocoa, 0.22) }

pub fn circle(at: Vec2, radius: F32) -> F32 { at.length() - radius }

// This is only close to the true distance, which is enough for a smooth edge.
pub fn oval(at: Vec2, half_width: F32, half_height: F32) -> F32 {
  ((at / vec2(half_width, half_height)).length() - 1) * min(half_width, half_height)
}

pub fn box(at: Vec2, half_width: F32, half_height: F32, rounding: F32) -> F32 {
  beyond = at.abs() - vec2(half_width - rounding, half_height - rounding)
  beyond.max(Vec2.zero()).length() + min(max(beyond.x, beyond.y), 0) - rounding
}

pub fn line(at: Vec2, from: Vec2, to: Vec2) -> F32 {
  along = saturate((at - from).dot(to - from) / max((to - from).length_squared(), 0.0001))
  (at - from.mix(to, along)).length()
}

// A triangle whose base is centered on the origin, and whose tip is `height` above it.
pub fn peak(at: Vec2, half_width: F32, height: F32) -> F32 {
  max(at.y, vec2(at.x.abs() - half_width, at.y).dot(vec2(height, -half_width).normalize_or_zero()))
}

// An ice cream that stands on its tip at the origin, and is about 13 times `size` tall.
pub fn paint_cone(edit ink: Ink, place: Vec2, size: F32, flavor: Rgb) {
  (at, outline) = (place / size, size.sqrt() * 0.55)
  cone = peak(vec2(at.x, -7 - at.y), 2.8, 7.5) * size
  weave = (vec2(at.x + at.y, at.x - at.y) * 0.55).map(x => abs(fract(x) - 0.5))
  ink.lay_outlined(cone, wafer, outline)
  ink.lay(max(cone, (min(weave.x, weave.y) - 0.07) * size), cocoa, 0.25)

  dome = max(circle(at - vec2(0, -9), 3.2), at.y + 7)
  drips = circle(vec2(abs(abs(at.x) - 1.7) - 0.85, at.y + 7.1), 1.1)
  ink.lay_outlined(min(dome, drips) * size, flavor, outline)
  ink.lay(oval(at - vec2(-1.2, -10.3), 0.9, 0.7) * size, cream, 0.7)
  ink.lay_outlined(circle(at - vec2(0.3, -12.5), 0.9) * size, cherry, outline * 0.7)
}
