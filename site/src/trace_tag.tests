import ./beds { Recipe }
import ./camera { Projection }
import ./stacks { two_beds }
import ./worlds { beside_the_plain_run, flat_world, kept_of, push_to, wetted_after }

// The pixel at which a cell is shown in a box.
fn pixel_of(timeline: Timeline, view: Projection, cell: Cell) -> Vec2 {
  view.to_window(timeline.place_of(cell) else panic("it isn't shaved"))
}

test "a cell is traced in both runs, from either box or the strip, unless it has been shaved off" {
  set_time_limit(4m)
  var world = beside_the_plain_run()
  world.toggle_wind()
  push_to(edit world, 100)
  (teal, coral) = (sand.cell_from(100, 25), sand.cell_from(30, 55))
  in_live = pixel_of(world.live.timeline, world.camera.on_box(), teal)
  in_kept = pixel_of(kept_of(world).exhibit.timeline, world.camera.on_kept(), teal)
  for at in [in_live, in_kept, world.camera.on_strip().to_window(places.home(teal))] {
    world.point(at)
    expect world.rings() == [in_live, in_kept]
    expect trace_stories(world) == [
      ("Kept: Teal, a weak bed", "Carried 15.9 cm, and raised 1.6 cm"),
      ("Live: Teal, a weak bed", "Carried 9.9 cm, and raised 0.4 cm"),
    ]
  }

  survivor = pixel_of(kept_of(world).exhibit.timeline, world.camera.on_kept(), coral)
  for at in [survivor, world.camera.on_strip().to_window(places.home(coral))] {
    world.point(at)
    expect world.rings() == [survivor]
    expect trace_stories(world) == [
      ("Kept: Coral, a strong bed", "Carried 30.0 cm, and raised 6.2 cm"),
      ("Live: Coral, a strong bed", "This cell was shaved off"),
    ]
  }
}

test "a cell that only one run laid is traced in that one, whichever it is" {
  set_time_limit(4m)
  var world = beside_the_plain_run()
  world.lay(Recipe.thrust_belt.beds()[..5])
  push_to(edit world, 100)
  cell = sand.cell_from(150, 55)
  at = pixel_of(kept_of(world).exhibit.timeline, world.camera.on_kept(), cell)
  world.point(at)
  world.step(0)
  expect world.rings() == [at] and world.trace() is none
  expect trace_stories(world) == [
    ("Kept: Coral, a strong bed", "Carried 8.7 cm, and raised 2.2 cm"),
    ("Live: no bed", "This run laid no cell there"),
  ]

  world.swap()
  world.point(pixel_of(world.live.timeline, world.camera.on_box(), cell))
  expect world.rings().size == 1
  expect trace_stories(world).map(told => told.0) == ["Kept: no bed", "Live: Coral, a strong bed"]
}

test "each run gives the bed that it laid at the traced place" {
  var world = flat_world(two_beds(14))
  push_to(edit world, 1)
  world.keep()
  world.lay(two_beds(14).reversed())
  world.step(60)
  world.point(world.camera.on_kept().to_window(places.middle(200, 3)))
  expect trace_stories(world).map(told => told.0)
    == ["Kept: Brick, a weak bed", "Live: Teal, a strong bed"]
}

test "a wet bed is traced as wet, in just the run where it is" {
  set_time_limit(4m)
  var world = wetted_after(75, [:teal])
  push_to(edit world, 100)
  world.point(pixel_of(world.live.timeline, world.camera.on_box(), sand.cell_from(100, 25)))
  expect trace_stories(world) == [
    ("Kept: Teal, a weak bed", "Carried 15.9 cm, and raised 1.6 cm"),
    ("Live: Teal, a wet bed", "Carried 14.4 cm, and raised 1.6 cm"),
  ]
}
