// Each park's lawn, and the rings that grow around it as a tree's do. A longer wait makes a wider
// and darker ring.
import gpu
import graphics { RenderPass }
import shading { Quad, Rgb, Rgba, Vec2, fract, noise, saturate, smoothstep, srgb, vec2 }
import ../rules/island
import ../rules/stop { Ring, Stop, rings_kept }
import ../rules/town { Town }
import ../rules/visit { Visit }
import ./paint { Ink, View, cream, place_of }

pub const lawn_radius: F32 = 90
const widest_band: F32 = 45

const lawn = srgb(0xe4f4cd)
const mown_lawn = srgb(0xd9efc0)
const paving = srgb(0xfdf1d8)
const ring_line = srgb(0xe8c2bd)

// The color of a ring for a mean wait of this many minutes. ui/panels.css has the same in its
// legend.
const scale: [(F32, Rgb); _] = [
  (0, srgb(0xd2fff0)),
  (10, srgb(0xfff3b4)),
  (20, srgb(0xffc59c)),
  (30, srgb(0xff9cb0)),
  (60, srgb(0xde6bb0)),
  (120, srgb(0x9c5cc0)),
  (240, srgb(0x5f4aa0)),
]

pub fn wait_color(minutes: F32) -> Rgb { paint.ramp(scale, minutes) }

// `edge` is how far a ring reaches beyond the lawn.
data Band { edge: F32, color: Rgb }

// The last band is the ring that's still growing.
data Park { at: Vec2, bands: [Band; rings_kept + 1] }

fn park_of(stop: Stop, visits: [Visit], now: Int) -> Park {
  // After a van leaves, the next ring swells from nothing while the oldest one shrinks away.
  settled = smoothstep(0, 120, F32(now - stop.last_left_at))
  unused = rings_kept - stop.rings.size
  var bands = [Band { edge: 0, color: cream }; rings_kept + 1], edge: F32 = 0
  for k, ring in stop.rings + [stop.ring_so_far(visits, now)] {
    minutes = F32(ring.mean_wait()) / 60
    share: F32 = if k == stop.rings.size {
      settled
    } else if k + unused == 0 {
      1 - settled
    } else {
      1
    }

    edge += min(2.2 + minutes * 0.1, 17) * share
    bands[unused + k] = Band { edge, color: wait_color(minutes) }
  }

  for edit band in bands { band.edge *= widest_band / max(edge, widest_band) }

  Park { at: place_of(stop.at), bands }
}

fn Park.color_at(self, place: Vec2, view: View) -> Rgba {
  var ink = Ink { softness: view.pixel }
  radius = (place - @at).length()
  if radius > lawn_radius - view.pixel { @paint_rings(edit ink, place, view) }

  stripe = (fract((place.x + place.y) / 36) - 0.5).abs() * 25 - 6.25
  ink.lay(radius - lawn_radius - 1.2, cream)
  ink.lay(radius - lawn_radius, lawn)
  ink.lay(max(stripe, radius - lawn_radius), mown_lawn)
  ink.lay(radius - 27, cream)
  ink.lay(radius - 25, paving)
  ink.color
}

fn Park.paint_rings(self, edit ink: Ink, place: Vec2, view: View) {
  // Rings are thicker on some sides than on others.
  outward = (place - @at).normalize_or_zero()
  unevenness = 0.88 + noise(outward * 1.6 + @at * 0.1) * 0.42
  depth = ((place - @at).length() - lawn_radius - 1.2) * unevenness
  growing = @bands[rings_kept]
  ink.lay_shadow(depth - growing.edge - 2.2 - outward.y * 2.5)
  ink.lay(depth - growing.edge - 1.6, cream)

  // The growing ring has turning stripes, to show that it isn't finished.
  turn = (fract(outward.y.atan2(outward.x) * 7.0028 + depth * 0.06 - view.time * 0.3) - 0.5).abs()
  ink.lay(depth - growing.edge, growing.color)
  ink.lay(max(depth - growing.edge, (turn - 0.17) * 14), cream, 0.28)
  for k in reverse 0..rings_kept {
    band = @bands[k]
    ink.lay(depth - band.edge, band.color * ring_line, saturate(band.edge))
    ink.lay(depth - band.edge + 0.9, band.color)
  }
}

pub fn draw(edit pass: RenderPass, town: Town, view: View) {
  var parks = List<Park>()
  for id, stop in town.stops { parks.push(park_of(stop, town.visits_at(id), town.now)) }

  pass.draw_quads(
    gpu.Buffer.of(parks),
    :premultiplied,
    park => Quad.square(park.at, island.park_radius + 10),
    (pixel, park) => park.color_at(pixel.position_2d(), view),
  )
}
