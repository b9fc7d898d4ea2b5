// The shape of a line, which starts at the van's hatch and curls out across the lawn.
import math { pi, tau }
import shading { Vec2, direction, mix, saturate, smoothstep, sqrt, vec2 }
import ../rules/queue { Customer }
import ../rules/stop { Stop, StopId }
import ../rules/van { seconds_per_cone }
import ../world { World }
import ./paint { place_of }

// A full line makes three turns, and just fits on the lawn.
const first_radius: F32 = 27
const turn_gap: F32 = 19
const spacing: F32 = 10.2

// Where the first in line stands, from the middle of the park.
pub const front = vec2(0, first_radius)

// A short line is loose, and it winds tighter as it grows, which `size` says. When someone is
// served, the rest move up for as long as it takes to make the cone, and have `shuffle` places to
// go.
pub data Spiral { center: Vec2, size: F32, shuffle: F32 = 0 }

pub fn Spiral.new(world: World, id: StopId, stop: Stop) -> Spiral {
  var shuffle: F32 = 0, length: F32 = 0
  for stroller in world.strollers {
    if stroller.stop != id { continue }
    shuffle += saturate(1 - world.since(stroller.served_at) / seconds_per_cone)
  }

  for customer in stop.line.waiting { length += arrival(world, customer) }

  Spiral { center: place_of(stop.at), size: size_for(length + shuffle), shuffle }
}

fn size_for(length: F32) -> F32 { mix(1.5, 1, saturate(length / queue.capacity)) }

// How far someone has got in walking up to their place, from 0 to 1.
pub fn arrival(world: World, customer: Customer) -> F32 {
  smoothstep(0, 90, world.since(customer.came_at))
}

// Where someone stands who has this many people ahead of them.
pub fn Spiral.at(self, place: F32) -> Vec2 {
  (gap, walked) = (turn_gap * @size, (place + @shuffle) * spacing * @size)
  radius = sqrt(first_radius * first_radius + walked * gap / pi)
  @center + direction(tau / 4 + (radius - first_radius) / gap * tau) * radius
}
