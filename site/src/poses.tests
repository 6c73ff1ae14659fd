test "a bed that has climbed a ramp leans along it, and flat sand doesn't lean" {
  var sand = Sand.new(12)
  for _ in 0..4 {
    sand.slide(List<Size>.filled(20 - sand.wall(), 0) + [0, 2, 4, 6, 8, 10])
  }

  poses = of_all(sand)
  expect poses[5 * length + 18] == Pose { at: places.middle(22, 9), left: -2, right: 2 }
  expect poses[5 * length + 90] == Pose { at: places.middle(90, 5) }
}
