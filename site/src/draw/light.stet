// The light: cloud shadows by day, a golden evening, and lanterns after dark. It's all drawn on a
// small texture, which then tints the picture.
import gpu
import graphics { Frame, RenderPass, Texture }
import math { tau }
import shading { Camera2d, Quad, Rgb, Vec2, direction, noise, rgb, sin, smoothstep, vec2, white }
import ../day
import ../world { World }
import ./paint { View, place_of, ramp }
import ./people { color_of_ticket }
import ./rings { lawn_radius }
import ./strokes { Stroke }

const sunrise = rgb(0.85, 0.85, 1)
const moonlight = rgb(0.09, 0.14, 0.52)
const lamplight = rgb(1, 0.86, 0.72)

// The color of the sky's light at each hour. The day ends as it begins.
const sky: [(F32, Rgb); _] = [
  (13, sunrise),
  (13.3, white),
  (17.3, white),
  (18.8, rgb(1, 0.95, 0.8)),
  (19.7, rgb(0.52, 0.56, 0.92)),
  (20.3, moonlight),
  (21.6, moonlight),
  (22, sunrise),
]

fn daylight(world: World) -> Rgb { ramp(sky, F32(day.hour_at(world.town.now))) }

// How much of a low sun there is on the sea, from 0 to 1.
pub fn sunset(world: World) -> F32 {
  hour = F32(day.hour_at(world.town.now))
  smoothstep(18.2, 18.9, hour) * smoothstep(20.3, 19.6, hour)
}

// How brightly the lamps are lit, from 0 to 1.
fn darkness(world: World) -> F32 { smoothstep(0.9, 0.45, daylight(world).g) }

data Lamp { at: Vec2, radius: F32, color: Rgb }

fn Lamp.quad(self) -> Quad { Quad.square(@at, @radius) }

// The pools of light on the ground.
fn pools(world: World) -> List<Lamp> {
  var lamps: List<Lamp> = [Lamp { at: vec2(0, -25), radius: 135, color: lamplight }]
  for _, stop in world.town.stops {
    lamps.push(Lamp { at: place_of(stop.at), radius: 185, color: lamplight * 0.95 })
  }

  for pose in world.poses {
    beam = vec2(pose.facing * 55, 0).rotate(direction(pose.tilt))
    lamps.push(Lamp { at: pose.at(), radius: 65, color: lamplight * 0.5 })
    lamps.push(Lamp { at: pose.at() + beam, radius: 55, color: lamplight * pose.motion })
  }

  for prop in world.layout.props {
    if prop.sort != :cottage { continue }
    lamps.push(Lamp { at: prop.at - vec2(0, 12), radius: 26, color: lamplight * prop.growth * 0.5 })
  }

  lamps
}

// The roads are lit too, so that the rounds can still be read at night.
fn road_lights(roads: [Stroke], color: Rgb) -> List<Stroke> {
  roads.map(road => Stroke { ..road, color, is_striped: false })
}

const bulbs_per_park = 24

// The fairy lights around each lawn.
fn bulbs(world: World) -> List<Lamp> {
  var lamps = List<Lamp>()
  for _, stop in world.town.stops {
    for k in 0..bulbs_per_park {
      angle = F32(k) * tau / bulbs_per_park
      twinkle = 0.9 + sin(angle * 4 - F32(world.time) * 2) * 0.4
      at = place_of(stop.at) + direction(angle) * lawn_radius
      lamps.push(Lamp { at, radius: 9, color: color_of_ticket(k * 6) * twinkle })
    }
  }

  lamps
}

pub fn render(
  edit frame: Frame,
  world: World,
  roads: [Stroke],
  camera: Camera2d,
  view: View,
) -> Texture {
  (ambient, dark) = (daylight(world), darkness(world))
  frame.render_to_texture(640, 400, ambient.opaque(), (edit pass) => {
    pass.camera = camera
    pass.fill(pixel => ambient * cloud_shade(pixel.position_2d(), view.time))
    if dark > 0 {
      strokes.draw(edit pass, road_lights(roads, ambient.mix(white, dark * 0.5)), view)
    }

    pass.draw_quads(
      gpu.Buffer.of(pools(world)),
      :max,
      lamp => lamp.quad(),
      (pixel, lamp) => lamp.color.opaque()
        * (dark * smoothstep(0.52, 0.24, (pixel.uv - 0.5).length()).powi(2)),
    )
  })
}

fn cloud_shade(at: Vec2, time: F32) -> Rgb {
  drifted = at - vec2(9, 3) * time
  cloud = noise(drifted * 0.0028) * 0.75 + noise(drifted.rotate(vec2(0.006, 0.007))) * 0.25
  white.mix(rgb(0.86, 0.88, 0.95), smoothstep(0.64, 0.72, cloud))
}

pub fn shine(edit pass: RenderPass, lighting: Texture, world: World) {
  pass.fill_with_alpha(:multiply, pixel => pixel.sample(lighting, pixel.uv))
  dark = darkness(world)
  pass.draw_quads(
    gpu.Buffer.of(bulbs(world)),
    :add,
    lamp => lamp.quad(),
    (pixel, lamp) => lamp.color.with_alpha(
      dark * smoothstep(0.5, 0, (pixel.uv - 0.5).length()).powi(3) * 1.5
    ),
  )
}
