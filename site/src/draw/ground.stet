// The sea, the beach and the grass.
import shading { Rgb, Vec2, fract, noise, sin, smoothstep, srgb, vec2 }
import ../rules/island
import ./paint { Ink, View, cream }

const deep_sea = srgb(0x86cfdd)
const shallows = srgb(0xbdeee4)
const peach_sea = srgb(0xffd9b8)
const rose_sea = srgb(0xffa6b8)
const lilac_sea = srgb(0xc0a8ee)
const sand = srgb(0xfbe9c3)
const wet_sand = srgb(0xf1d7ab)
const grass = srgb(0xb9dfa5)
const sunny_grass = srgb(0xcbe8ae)
const verge = srgb(0x9fcf98)

// How far a place is beyond the edge of the grass, which is negative inland.
pub fn beyond_grass(at: Vec2) -> F32 {
  reach = at.abs() / vec2(island.half_width, island.half_height)
  share = max(reach.x.powi(3) + reach.y.powi(3), 0.001).pow(1.0 / 3.0)
  (share - 1) / share * at.length() - noise(at * 0.007 + vec2(31, 17)) * 52
}

// How far a place is out to sea.
pub fn beyond_beach(at: Vec2) -> F32 {
  beyond_grass(at) - 12 - noise(at * 0.004 + vec2(5, 40)).powi(2) * 70
}

pub fn color_at(at: Vec2, view: View) -> Rgb {
  var ink = Ink { softness: view.pixel }
  inland = beyond_grass(at)
  if inland > -view.pixel { paint_coast(edit ink, at, view) }
  if inland < 6 { paint_grass(edit ink, at, inland) }
  ink.color.rgb()
}

fn paint_coast(edit ink: Ink, at: Vec2, view: View) {
  (offshore, time) = (beyond_beach(at), view.time)
  depth = smoothstep(0, 170, offshore)
  evening = peach_sea.mix(rose_sea, depth).mix(lilac_sea, smoothstep(-700, 1100, at.x + at.y))
  ink.color = shallows.mix(deep_sea, depth).mix(evening, view.sunset).opaque()

  // Lines of foam roll in, and are broken into dashes.
  roll = (fract(offshore / 34 + time * 0.11) - 0.5).abs() * 34
  swell = noise(at * 0.022 + vec2(time * 0.05, 0)) * 5 - 2.2
  ink.lay(roll - swell, cream, smoothstep(260, 0, offshore) * 0.7)

  lap = sin(time * 0.7 + at.x * 0.012 + at.y * 0.017) * 3
  ink.lay(offshore - 8 - lap * 1.5, cream)
  ink.lay(offshore - 2 - lap, wet_sand)
  ink.lay(offshore + 7, sand)
}

fn paint_grass(edit ink: Ink, at: Vec2, inland: F32) {
  meadow =
    noise(at.rotate(vec2(0.005, 0.003))) * 0.75 + noise(at.rotate(vec2(0.009, -0.014))) * 0.25
  ink.lay(inland - 4, verge)
  ink.lay(inland, grass)
  ink.lay(max((0.52 - meadow) * 250, inland + 10), sunny_grass, 0.8)
}
