import test_tabs { css, wait }
import ./pages { header_figures, open_page }

test "the tour traces each bed of a finished range, rewinds it, and pushes the next recipe" {
  var world = World.new(Recipe.thin_skin.beds(), travel: 147), tour = Tour.new(:thin_skin)
  var traced = Set<Size>()
  for _ in 0..260 {
    tour.step(edit world, 0.1)
    world.step(0.1)
    if world.trace() is some(trace) {
      expect world.live.timeline.travel == 150
      _ = traced.add(trace.bed)
    }
  }

  expect traced == Set<Size>.of([0, 1, 2, 3, 4])
  expect world.live.timeline.box().beds == Recipe.layer_cake.beds()
  expect world.drive is :motor and world.live.timeline.travel > 1
}

test "left alone, the page goes on to another experiment" with test_tabs {
  set_time_limit(8m)
  tab = open_page()
  wait(47s)
  expect tab.has_text(css(".legend li"), "Ice slippery")
}

test "after a touch, the page stops at the end of the experiment" with test_tabs {
  set_time_limit(8m)
  tab = open_page()
  tab.click("Trace")
  wait(47s)
  expect tab.is_disabled("Push") and tab.has_text(css(".hint"), "The wall is all the way in.")
}

test "left alone, the page pushes each recipe all the way in, and then the first again"
    with test_tabs {
  set_time_limit(16m)
  tab = open_page(width: 1280, height: 720)
  for (recipe, peak, width) in [
    (Recipe.thrust_belt, "13.7 cm", "47.4 cm"),
    (Recipe.salt_floor, "14.7 cm", "51.0 cm"),
    (Recipe.two_stories, "18.0 cm", "51.0 cm"),
    (Recipe.thin_skin, "9.3 cm", "42.3 cm"),
    (Recipe.layer_cake, "15.1 cm", "51.0 cm"),
    (Recipe.thrust_belt, "13.7 cm", "47.7 cm"),
  ] {
    // The wall rests at the end for over 10 seconds, and has left it after 20.
    for _ in 0..12 {
      if header_figures(tab)[0] != "45.0 cm 47%" { wait(5s) }
    }

    expect header_figures(tab) == ["45.0 cm 47%", peak, width]
    expect tab.texts(css(".legend span"))
      == recipe.beds().reversed().map(bed => "{bed.dye.label} {bed.kind.name}")
    wait(20s)
  }
}
