test "props shrink out of the way of a park, and grow back when it has gone" {
  var props = scatter()
  park = vec2(600, -250)
  make_room(edit props, [(park, 140)], [])
  grow(edit props, 1)
  expect props.any(prop => prop.growth == 0) and props.any(prop => prop.growth == 1)
  expect props.all(prop => prop.growth == 0 or (prop.at - park).length() > 140)

  make_room(edit props, [], [])
  grow(edit props, 3)
  expect props.all(prop => prop.growth == 1)
}

test "nothing stands on a road or in the sea" {
  var props = scatter()
  make_room(edit props, [], [Road { from: vec2(-800, 0), handle: Vec2.zero(), to: vec2(800, 0) }])
  expect props.all(prop => not prop.has_room or prop.at.y.abs() > 14 or prop.at.x.abs() > 800)
  expect props.all(prop => ground.beyond_beach(prop.at) < 0)
}
