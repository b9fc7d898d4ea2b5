// The balloons that carry cones from the dairy to a van that's running low.
import shading { Vec2, abs, fract, sin, smoothstep, sqrt, srgb, vec2 }
import ../rules/town { Flavor }
import ../rules/van { balloon_seconds }
import ../world { World }
import ./figures { Figure }
import ./paint { Ink, box, circle, cocoa, color_of, cream, line, paint_cone, peak }

const wicker = srgb(0xd9a066)

pub fn figures_of(world: World) -> List<Figure> {
  Flavor.all.filter_map(flavor => balloon_of(world, flavor))
}

// It fills behind the dairy's roof, drifts over, comes down on the van and floats away empty. Its
// mood is how much of its load it still has.
fn balloon_of(world: World, flavor: Flavor) -> Figure? {
  left = F32(try world.town.van(flavor).balloon_in) - F32(world.unspent)
  progress = 1 - left / balloon_seconds
  below = world.poses[Int(flavor)].at() * smoothstep(0.05, 0.78, progress)
  altitude = 40
    + smoothstep(0, 0.25, progress) * smoothstep(0.84, 0.6, progress) * 70
    + smoothstep(0.86, 1.1, progress) * 110
  Figure {
    kind: :balloon,
    at: below - vec2(0, altitude),
    color: color_of(flavor),
    size: smoothstep(0, 0.1, progress),
    tilt: sin(progress * 20) * 0.07,
    mood: smoothstep(0.87, 0.82, progress),
    opacity: smoothstep(1, 0.92, progress),
  }
}

pub fn paint(edit ink: Ink, at: Vec2, balloon: Figure) {
  ink.lay(line(vec2(abs(at.x), at.y), vec2(6, -9), vec2(8, -27)) - 0.5, cocoa)
  paint_cone(edit ink, at - vec2(0, -3), 0.01 + balloon.mood * 1.3, balloon.color)
  ink.lay_outlined(box(at - vec2(0, -5), 8, 5, 2), wicker)

  // The stripes follow the curve of the canopy.
  middle = at - vec2(0, -54)
  canopy = min(circle(middle, 23), max(peak(vec2(at.x, -38 - at.y), 17, 19), at.y + 25))
  across = at.x / sqrt(max(900 - middle.y * middle.y * 1.1, 30))
  ink.lay_outlined(canopy, balloon.color, 1.2)
  ink.lay(max(canopy, (abs(fract(across * 1.9 + 0.5) - 0.5) - 0.22) * 14), cream)
}
