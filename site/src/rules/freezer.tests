test "a freezer is loaded with only what it has room for" {
  var cones = Freezer()
  cones.fill()
  for _ in 0..7 { cones.sell() }
  expect (cones.loaded, cones.sold, cones.aboard) == (240, 7, 233)

  cones.fill()
  expect (cones.loaded, cones.sold, cones.aboard) == (247, 7, 240)
}
