// The people in each line, the ribbon that they stand on, and those who have just been served.
import shading { Vec2, abs, direction, random, saturate, sign, sin, smoothstep, sqrt, vec2 }
import ../rules/queue { Customer }
import ../world { Stroller, World, stroll_seconds }
import ./figures { Figure }
import ./paint { cream, place_of }
import ./people { color_of_ticket }
import ./spiral { Spiral }
import ./strokes { Stroke }

const weary_after: F32 = 3600

// The ribbon that each line stands on. It grows to meet a newcomer.
pub fn ribbons(world: World) -> List<Stroke> {
  var edges = List<Stroke>(), middles = List<Stroke>()
  for id, stop in world.town.stops {
    coil = Spiral(world, id, stop)
    for place, customer in stop.line.waiting {
      grown = spiral.arrival(world, customer)
      (from, to) = (coil.at(max(F32(place) - grown, 0)), coil.at(F32(place)))
      radius = 6.4 * coil.size * grown
      edges.push(Stroke { from, to, radius: radius * 1.22, color: cream })
      middles.push(Stroke { from, to, radius, color: color_of_ticket(customer.ticket) })
    }
  }

  edges + middles
}

pub fn figures_of(world: World) -> List<Figure> {
  var found = world.strollers.map(stroller => stroller_figure(world, stroller))
  for id, stop in world.town.stops {
    coil = Spiral(world, id, stop)
    for place, customer in stop.line.waiting {
      found.push(customer_figure(world, coil, customer, F32(place)))
    }
  }

  found
}

fn customer_figure(world: World, coil: Spiral, customer: Customer, place: F32) -> Figure {
  (slot, to_go) = (coil.at(place), 1 - spiral.arrival(world, customer))
  outward = (slot - coil.center).normalize_or_zero()

  // A wave of hops runs down the line, until people are too weary for it.
  weariness = saturate(world.since(customer.came_at) / weary_after)
  hop = saturate(sin(F32(world.time) * 2.2 - place * 0.22)).powi(12) * 4 * (1 - weariness)
  Figure {
    kind: :customer,
    at: make_way(world, slot + outward * (to_go * 60)) + vec2(0, 5 * coil.size - hop),
    color: color_of_ticket(customer.ticket),
    size: coil.size * 0.95,
    facing: if outward.y > 0 { 1 } else { -1 },
    seed: seed_of(customer),
    mood: weariness,
    opacity: smoothstep(1, 0.6, to_go),
  }
}

// People skip off with their cones, and slow down once they're out of the park.
fn stroller_figure(world: World, stroller: Stroller) -> Figure {
  (customer, progress) = (stroller.customer, world.since(stroller.served_at) / stroll_seconds)
  heading = direction(F32(customer.ticket % 1000) * 2.4)
  path = spiral.front.mix(heading * (160 + seed_of(customer) * 50), 1 - (1 - progress).powi(3))
  Figure {
    kind: :stroller,
    at: place_of(stroller.from) + path - vec2(0, abs(sin(progress * 32)) * 3),
    color: color_of_ticket(customer.ticket),
    size: 1.25,
    facing: if heading.x > 0 { 1 } else { -1 },
    seed: seed_of(customer),
    opacity: smoothstep(1, 0.8, progress),
  }
}

fn seed_of(customer: Customer) -> F32 { random(customer.ticket * 977 + customer.came_at) }

// People step aside for a van that's driving through.
fn make_way(world: World, place: Vec2) -> Vec2 {
  var moved = place
  for pose in world.poses {
    away = place - pose.at()
    moved += away.normalize_or_zero() * (smoothstep(48, 0, away.length()) * 24 * pose.motion)
  }

  moved
}
