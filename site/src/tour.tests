import test_tabs { css, wait }
import ./pages { open_page }

test "the tour traces each bed of a finished range, rewinds it, and pushes the next recipe" {
  var world = World.new(Recipe.thin_skin.beds(), travel: 147), tour = Tour.new(:thin_skin)
  var traced = Set<Size>()
  for _ in 0..260 {
    tour.step(edit world, 0.1)
    world.step(0.1)
    if world.trace() is some(trace) {
      expect world.timeline.travel == 150
      _ = traced.add(trace.bed)
    }
  }

  expect traced == Set<Size>.of([0, 1, 2, 3, 4])
  expect world.timeline.box().beds == Recipe.layer_cake.beds()
  expect world.drive is :motor and world.timeline.travel > 1
}

test "left alone, the page goes on to another experiment" with test_tabs {
  set_time_limit(8m)
  tab = open_page()
  wait(47s)
  expect tab.has_text(css(".legend li"), "Ice slippery")
}

test "after a touch, the page stops at the end of the experiment" with test_tabs {
  set_time_limit(8m)
  tab = open_page()
  tab.click("Trace")
  wait(47s)
  expect tab.is_disabled("Push") and tab.has_text(css(".hint"), "The wall is all the way in.")
}
