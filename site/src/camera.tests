import ./beds { Bed, Recipe }
import ./stacks { thickest_beds }
import ./timeline { Timeline }
import ./world { World }
import ./worlds { flat_world, kept_of, push_to }

// Each column is in the window, under `ceiling`, and clear of the header and the legend.
fn expect_in_view(camera: Camera, view: Projection, timeline: Timeline, ceiling: F32) {
  sand = timeline.box().sand
  for x, column in sand.columns {
    top = view.to_window(places.middle(sand.wall() + x, column.size))
    expect 0 < top.x < camera.window.x and ceiling < top.y
    for part in [
      camera.header(:everything),
      camera.legend(:everything) else panic("there's a legend"),
    ] {
      expect not (part.from.x < top.x < part.to.x and top.y < part.to.y)
    }
  }
}

fn expect_ranges_in_view(world: World) {
  (camera, live, kept) = (world.camera, world.camera.on_box(), world.camera.on_kept())
  if world.kept is none { return expect_in_view(camera, live, world.live.timeline, 0) }
  expect live.scale == kept.scale and live.origin.x == kept.origin.x
  expect_in_view(camera, kept, kept_of(world).exhibit.timeline, 0)
  expect_in_view(camera, live, world.live.timeline, kept.origin.y + nameplate_height)
}

fn expect_both_in_view(edit world: World) {
  for window in [vec2(1280, 720), vec2(390, 800)] {
    world.resize(window)
    expect_ranges_in_view(world)
  }
}

test "alone or beside any other, a range is wholly in view, even if the other has ended" {
  set_time_limit(4m)
  stacks = [
    Recipe.two_stories.beds(),
    Recipe.salt_floor.beds(),
    thickest_beds(:strong),
    thickest_beds(:slippery),
    [Bed { dye: :ice, kind: :slippery, thickness: 3 }],
  ]

  first = each(0..stacks.size)
  var world = flat_world(stacks[first])
  for pushes in [0, 40, 150] {
    push_to(edit world, pushes)
    expect_both_in_view(edit world)
  }

  push_to(edit world, each(20, 150))
  world.keep()
  world.lay(stacks[(first + 1) % stacks.size])
  for pushes in [0, 40, 150] {
    push_to(edit world, pushes)
    expect_both_in_view(edit world)
  }

  world.swap()
  expect_both_in_view(edit world)
}

// Their peak ends up far above the glass.
const towering_beds = [
  Bed { dye: :brick, kind: :strong, thickness: 16 },
  Bed { dye: :cream, kind: :strong, thickness: 3 },
  Bed { dye: :teal, kind: :strong, thickness: 15 },
  Bed { dye: :ochre, kind: :strong, thickness: 6 },
  Bed { dye: :plum, kind: :weak, thickness: 14 },
  Bed { dye: :coral, kind: :weak, thickness: 11 },
  Bed { dye: :moss, kind: :slippery, thickness: 16 },
  Bed { dye: :ice, kind: :strong, thickness: 9 },
]

test "a range stays in view while it's raised by one long drag, for which the camera keeps still" {
  set_time_limit(4m)
  var world = flat_world(towering_beds)
  world.resize(each(vec2(1280, 720), vec2(390, 800)))
  push_to(edit world, 0)
  if each(false, true) {
    push_to(edit world, 150)
    world.keep()
    push_to(edit world, 0)
  }

  world.press(world.rig().knob())
  world.point(world.camera.window)
  while world.live.timeline.travel < 150 {
    world.step(0.1)
    expect_ranges_in_view(world)
  }
}
