test "the tour traces each bed of a finished range, rewinds it, and pushes the next recipe" {
  var world = World.new(Recipe.thin_skin.beds(), travel: 147), tour = Tour.new(:thin_skin)
  var traced = Set<Size>()
  for _ in 0..260 {
    tour.step(edit world, 0.1)
    world.step(0.1)
    if world.trace() is some(trace) {
      expect world.timeline.travel == 150
      _ = traced.add(trace.bed)
    }
  }

  expect traced == Set<Size>.of([0, 1, 2, 3, 4])
  expect world.timeline.box().beds == Recipe.layer_cake.beds()
  expect world.drive is :motor and world.timeline.travel > 1
}
