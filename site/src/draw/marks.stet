// What's drawn over the island to show what the viewer is doing.
import math { tau }
import shading { Rgb, Vec2, direction }
import ../rules/island
import ./paint { cream }
import ./strokes { Stroke }

const halo_dots = 44

// A turning ring of dots around a park.
pub fn halo(center: Vec2, color: Rgb, time: F32) -> List<Stroke> {
  List
    .filled_by(halo_dots, k => {
      center + direction(F32(k) * tau / halo_dots + time * 0.15) * (island.park_radius + 8)
    })
    .flat_map(at => [strokes.dot(at, 5.5, cream), strokes.dot(at, 3.5, color)])
}
