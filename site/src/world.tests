test "a van never jumps, and is at its stop while it serves" {
  var world = World()
  world.advance(1.0, 1)
  for _ in 0..3000 {
    before = world.poses.map(pose => pose.at())
    world.advance(1.0 / 60.0, 1)
    for k, van in world.town.vans {
      expect (world.poses[k].at() - before[k]).length() < 12
      if van.stop() is some(id) { expect world.town.stops.get(id)?.at == van.at }
      if van.stop() is not none { expect world.poses[k].on_road.x == F32(van.at.x) }
    }
  }
}

test "speed sets how fast the town's clock runs" {
  var world = World()
  start = world.town.now
  world.advance(2.0, 0)
  expect world.town.now == start

  world.advance(2.0, 3)
  expect world.town.now == start + 480
}
