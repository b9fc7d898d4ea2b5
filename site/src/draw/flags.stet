// A van that's serving plants its flag behind the last person that its rule allows. Under "until
// it's empty", the flag keeps moving back, and under a fixed number it counts every van that's
// there.
import shading { Vec2, sin, vec2 }
import ../rules/town { Flavor }
import ../world { World }
import ./figures { Figure }
import ./paint { Ink, circle, cocoa, color_of, cream, line, oval, peak }
import ./spiral { Spiral }

// The angle between one flag and the next in a fan, in radians.
const fan_angle: F32 = 0.6

pub fn figures_of(world: World) -> List<Figure> {
  world.town.stops.keys().flat_map(id => {
    here = Flavor.all.filter(flavor => world.town.van(flavor).stop() == id)
    fanned_out(here.filter_map(flavor => flag_of(world, flavor)))
  })
}

// Flags that stand on one spot lean apart and fly outward, in front of the vans, so that each color
// shows. Two pairs make one fan from west to east, so that they lean away from each other too.
fn fanned_out(flags: [Figure]) -> List<Figure> {
  var fan = flags.filter(flag => shares_spot(flag, flags)).sorted_by(flag => flag.at.x)
  middle = F32(fan.size - 1) / 2
  for k, edit flag in fan {
    flag.tilt = (F32(k) - middle) * fan_angle
    flag.facing = if flag.tilt < 0 { -1 } else { 1 }
    flag.is_in_front = true
  }

  flags.filter(flag => not shares_spot(flag, flags)) + fan
}

fn shares_spot(flag: Figure, flags: [Figure]) -> Bool {
  flags.count(other => other.at == flag.at) > 1
}

fn flag_of(world: World, flavor: Flavor) -> Figure? {
  :serving(visit) = world.town.van(flavor).activity else return none
  stop = try world.town.stops.get(visit.stop)
  flagged = visit.people_flagged(world.town.visits_at(visit.stop), stop.rule, stop.line)
  if flagged == 0 { return none }

  // Someone who's still walking up counts only in part, so that the flag moves smoothly.
  var places: F32 = 0
  for customer in stop.line.waiting[..flagged] { places += spiral.arrival(world, customer) }

  at = Spiral(world, visit.stop, stop).at(max(places - 0.4, 0)) + vec2(0, 8)
  Figure {
    kind: :flag,
    at,
    color: color_of(flavor),
    size: shading.smoothstep(0, 20, world.since(visit.since)),
  }
}

pub fn paint(edit ink: Ink, at: Vec2, flag: Figure, time: F32) {
  ink.lay_shadow(oval(at, 5, 1.8))
  flutter = sin(at.x * 0.3 - time * 7) * at.x * 0.08
  pennant = peak(vec2(at.y + 33 + flutter, -at.x), 8, 23)
  ink.lay(pennant - 2.4, cocoa, 0.8)
  ink.lay(pennant - 1.6, cream)
  ink.lay(pennant, flag.color)
  ink.lay(line(at, Vec2.zero(), vec2(0, -42)) - 1.2, cocoa)
  ink.lay_outlined(circle(at - vec2(0, -44), 2), cream)
}
