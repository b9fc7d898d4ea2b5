import ../rules/helpers { Event, apply, bring, busy_town, one_stop_town, run_until, send }
import ../rules/town { Flavor, Town }
import ../rules/visit { Rule }
import ../world { World }
import ./queues

// These tests run the figures' shader on the CPU.
const sharp = View { pixel: 0.1, time: 0, sunset: 0 }

fn covers(figure: Figure, place: Vec2) -> Bool {
  (quad, away) = (figure.quad(), place - figure.quad().center)
  within = vec2(
    away.dot(quad.across) / quad.across.length_squared(),
    away.dot(quad.down) / quad.down.length_squared(),
  )
  within.x.abs() < 1
    and within.y.abs() < 1
    and figure.color_at((within + vec2(1, 1)) / 2, sharp).a > 0.5
}

// The places, a few meters apart, where a flag has its van's color.
fn colored_places(flag: Figure) -> List<Vec2> {
  var places = List<Vec2>()
  quad = flag.quad()
  for row in 0..20 {
    for column in 0..20 {
      uv = vec2(F32(column), F32(row)) / 20
      (color, wanted) = (flag.color_at(uv, sharp), flag.color)
      if (color.r - wanted.r).abs() + (color.g - wanted.g).abs() + (color.b - wanted.b).abs()
          > 0.01 {
        continue
      }

      places.push(quad.center + quad.across * (uv.x * 2 - 1) + quad.down * (uv.y * 2 - 1))
    }
  }

  places
}

// For each flag that has risen and marks the same person as another, how much of its color shows
// past the flags, vans and people in front of it, from 0 to 1.
fn shares_seen(town: Town) -> List<F32> {
  var world = World.empty()
  world.town = town

  // In these 24 seconds, vans that have just come can park, raise their flags and sell two cones.
  world.advance(0.3, 1)
  var drawn = queues.figures_of(world) + flags.figures_of(world) + vans.figures_of(world)
  sort_back_to_front(edit drawn)

  var shares = List<F32>()
  for k, flag in drawn {
    if flag.kind != :flag or flag.size < 1 { continue }
    if drawn.count(other => other.kind == :flag and other.at == flag.at) == 1 { continue }
    places = colored_places(flag)
    seen = places.count(place => not drawn[k + 1..].any(nearer => covers(nearer, place)))
    shares.push(F32(seen) / F32(places.size))
  }

  shares
}

test "flags that mark the same person all show, wherever in the line that is" {
  vans = each(2..=4)
  for people in 2 * vans + 1..=100 {
    var town = one_stop_town(:until_empty, people)
    for flavor in Flavor.all[..vans] { send(edit town, flavor, 0) }
    run_until(edit town, 202)
    shares = shares_seen(town)
    expect shares.size == vans and shares.all(share => share > 0.9)
  }
}

test "two pairs of flags all show, however near they stand" {
  for people in 20..40 {
    for latecomers in 1..=12 {
      var town = one_stop_town(:those_present, people)
      for flavor in [Flavor.strawberry, Flavor.mango] { send(edit town, flavor, 0) }
      for flavor in [Flavor.blueberry, Flavor.mint] { send(edit town, flavor, 20) }
      run_until(edit town, 205)
      bring(edit town, latecomers)
      run_until(edit town, 222)
      shares = shares_seen(town)
      expect shares.size == 4 and shares.all(share => share > 0.9)
    }
  }
}

test "flags that mark the same person all show, whatever has happened at their stop" (
  rule: Rule,
  people: u8,
  gaps: [u8; 4],
  events: [(Event, u8)],
) {
  var town = busy_town(rule, people, gaps)
  for (event, seconds) in events {
    apply(edit town, event)
    run_until(edit town, town.now + Int(seconds))
    expect shares_seen(town).all(share => share > 0.9)
  }
}
