// Where each van is shown. The rules only say what a van is doing and for how much longer, and this
// turns that into a smooth drive.
import shading { Vec2, exp, mix, sign, smoothstep, vec2 }
import ./draw/paint { place_of }
import ./layout { Layout }
import ./road { Road }
import ./rules/town { Flavor, Town }

// An edit can bend a road under its van, which then veers over at this many meters a second.
const veering_speed: F32 = 2

// `road` is the curve that the van is driving on. `bay` moves it aside from there, to park.
// `facing` is 1 for east and -1 for west, and passes through 0 as it turns. `tilt` is in radians,
// and `motion` runs from 0 to 1.
pub data Pose {
  road: Road? = none,
  on_road: Vec2 = Vec2.zero(),
  bay: Vec2 = Vec2.zero(),
  facing: F32 = 1,
  tilt: F32 = 0,
  motion: F32 = 0,
}

// A van starts out settled, since nothing eases while the town is paused.
pub fn Pose.new(town: Town, layout: Layout, flavor: Flavor) -> Pose {
  Pose {}.goal(town, layout, flavor, 0, 0)
}

pub fn Pose.at(self) -> Vec2 { @on_road + @bay }

// `fraction` is the part of a second that has passed since the town ticked, and `elapsed` is how
// many of the town's seconds have passed since the last call.
pub fn Pose.follow(
  edit self,
  town: Town,
  layout: Layout,
  flavor: Flavor,
  fraction: F32,
  elapsed: F32,
) {
  goal = @goal(town, layout, flavor, fraction, elapsed)
  ease = 1 - exp(elapsed / -9)
  @road = goal.road
  @on_road = goal.on_road
  @bay = @bay.mix(goal.bay, ease)
  @facing = mix(@facing, goal.facing, ease)
  @tilt = mix(@tilt, goal.tilt, ease)
  @motion = mix(@motion, goal.motion, ease)
}

// The pose that it's easing toward.
fn Pose.goal(
  self,
  town: Town,
  layout: Layout,
  flavor: Flavor,
  fraction: F32,
  elapsed: F32,
) -> Pose {
  (van, was_facing) = (town.van(flavor), sign(@facing + 0.001))
  :driving(trip) = van.activity
    else return Pose { on_road: place_of(van.at), bay: bay_for(town, flavor), facing: was_facing }

  var road = layout.road(town, flavor, trip.from, trip.to)
  if @road is some(last) and (last.from, last.to) == (road.from, road.to) {
    road = last.bent_toward(road, elapsed * veering_speed)
  }

  progress = 1 - (F32(van.busy_for) - fraction) / F32(trip.from.seconds_to(trip.to))
  along = mix(progress, smoothstep(0, 1, progress), 0.6)
  heading = road.heading(along)
  facing = sign(heading.x + was_facing * 0.1)
  Pose { road, on_road: road.at(along), facing, tilt: heading.y * facing * 0.4, motion: 1 }
}

// Each van has its own bay at the dairy. Vans that share a stop park one behind another.
fn bay_for(town: Town, flavor: Flavor) -> Vec2 {
  id = town.van(flavor).stop()
    else return vec2(F32(Int(flavor) % 2) * 68 - 34, F32(Int(flavor) / 2) * 26 + 22)
  here = Flavor.all.filter(other => town.van(other).stop() == id)
  rank = F32(here.count(other => Int(other) < Int(flavor))) - F32(here.size - 1) / 2
  vec2(14, 16) * rank
}
