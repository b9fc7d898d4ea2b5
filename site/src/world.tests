import shading { vec2 }
import ./opening { Park }
import ./rules/helpers { busy_town, only_stop, run_until }

test "a van never jumps, and is at its stop while it serves" {
  var world = World()
  world.advance(1.0, 1)
  for _ in 0..3000 {
    before = world.poses.map(pose => pose.at())
    world.advance(1.0 / 60.0, 1)
    for k, van in world.town.vans {
      expect (world.poses[k].at() - before[k]).length() < 12
      if van.stop() is some(id) { expect world.town.stops.get(id)?.at == van.at }
      if van.stop() is not none { expect world.poses[k].on_road.x == F32(van.at.x) }
    }
  }
}

test "a van stays where it is when a new round bends its road the other way" {
  var world = World()
  world.town.set_round(:mint, [Int(Park.old_fort)])
  world.advance(2.0, 1)
  before = copy world.poses[Int(Flavor.mint)]
  for other in Park.all {
    world.town.set_round(:mint, [Int(Park.old_fort), Int(other)])
    world.advance(0.1, 0)
    expect world.poses[Int(Flavor.mint)].at() == before.at()
  }
}

test "a van veers over to a road that has been bent under it" {
  var world = World()
  world.town.set_round(:mint, [Int(Park.old_fort)])
  world.advance(1.0, 1)
  :driving(trip) = world.town.van(:mint).activity else panic("it's on its way")
  old_road = world.layout.road(world.town, :mint, trip.from, trip.to)
  world.town.set_round(:mint, [Int(Park.old_fort), Int(Park.bowling_green)])
  for _ in 0..120 { world.advance(1.0 / 60.0, 1) }

  new_road = world.layout.road(world.town, :mint, trip.from, trip.to)
  expect new_road != old_road and world.poses[Int(Flavor.mint)].road == new_road
}

type Change = round(Flavor, List<Park>) | automatic(Flavor, Bool) | remove(Park) | place(i8, i8)

fn apply(edit town: Town, change: Change) {
  match change {
    :round(flavor, parks) => town.set_round(flavor, parks.map(park => Int(park)))
    :automatic(flavor, is_automatic) => town.set_automatic(flavor, is_automatic)
    :remove(park) => town.remove_stop(Int(park))
    :place(x, y) => _ = town.place_stop(Point { x: Int(x) * 6, y: Int(y) * 3 }) catch _ { return }
  }
}

// How far the van that moves most is carried by one frame.
fn longest_move(edit world: World, speed: Int) -> F32 {
  before = world.poses.map(pose => pose.at())
  world.advance(1.0 / 60.0, speed)
  List.filled_by(4, k => (world.poses[k].at() - before[k]).length()).max() else panic("no vans")
}

test "whatever is changed, no van moves while the town is paused, or jumps while it runs" (
  changes: [(Change, u8); 6],
) {
  var world = World()
  world.town.set_round(:mint, [Int(Park.old_fort)])
  world.advance(2.0, 1)
  for (change, frames) in changes {
    apply(edit world.town, change)
    expect longest_move(edit world, 0) == 0
    for _ in 0..frames { expect longest_move(edit world, 1) < 12 }
  }
}

test "on an island that's cleared while paused, each van is in its own bay" {
  var world = World.empty()
  world.advance(1.0, 0)
  expect world.poses.map(pose => pose.at())
    == [vec2(-34, 22), vec2(34, 22), vec2(-34, 48), vec2(34, 48)]
}

// This is long enough for a whole lap.
type Seconds = Int where 0 <= it < 900

test "whatever town a world begins with, no parked van hides another before time has passed" (
  gaps: [u8; 4],
  seconds: Seconds,
) {
  var town = busy_town(:fixed(9), 80, gaps)
  run_until(edit town, town.now + seconds)
  var world = World.around(town, Crowds(1))
  world.advance(1.0, 0)
  parked = Flavor.all
    .filter(flavor => town.van(flavor).activity is not :driving(_))
    .map(flavor => world.poses[Int(flavor)].at())
  for k, place in parked {
    expect parked[..k].all(other => (other - place).length() > 20)
  }
}

test "speed sets how fast the town's clock runs" {
  var world = World()
  start = world.town.now
  world.advance(2.0, 0)
  expect world.town.now == start

  world.advance(2.0, 3)
  expect world.town.now == start + 480
}

// A frame lasts this many 256ths of a second, which floats add up exactly.
type Frame = Int where 0 <= it <= 64
type Speed = Int where 0 <= it <= 5

fn busy_world() -> World {
  var world = World.around(busy_town(:fixed(9), 80, [0, 40, 80, 120]), Crowds(1))
  world.town.set_popularity(only_stop, 300)
  world.crowds.send_party(only_stop)
  world
}

test "however the frames fall, no second of the town is lost, repeated or left without people" (
  frames: [(Frame, Speed)],
) {
  var world = busy_world()
  var town = copy world.town, crowds = copy world.crowds
  for (frame, speed) in frames { world.advance(F64(frame) / 256.0, speed) }

  for _ in 0..frames.sum(((frame, speed)) => frame * speed) * 80 / 256 {
    crowds.arrive(edit town)
    _ = town.tick()
  }

  expect world.town == town
}
