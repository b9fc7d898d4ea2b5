test "a wait is rounded down to a tenth of a minute, and counts those who are still waiting" {
  park = Figures([60, 120], [197], 4)
  expect (park.came, park.served, park.found_full, park.waiting) == (7, 2, 4, 1)

  // These are 2.094 and 3.283 minutes.
  expect park.mean() == 20 and park.longest() == 32
}

test "with nobody to count there's no wait, which isn't the same as a short one" {
  for nobody in [Figures([], [], 0), total([])] {
    expect nobody.came == 0 and nobody.mean() is none and nobody.longest() is none
  }

  expect Figures([5], [], 0).mean() == 0
}

test "the island's mean is over people, and not parks" {
  island = total([Figures([60, 60], [60], 2), Figures([], [], 0), Figures([], [660], 1)])
  expect (island.came, island.served, island.found_full, island.waiting) == (7, 2, 3, 2)
  expect island.mean() == 35 and island.longest() == 110
}
