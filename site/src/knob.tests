// Takes hold of the wall, after shaving and wetting that a pull would undo.
import shading { Vec2, vec2 }
import test_tabs { css, wait }
import ./beds { Recipe }
import ./pages { header_figures, nudge, open_flat_page }
import ./world { World }
import ./worlds { flat_world, push_to }

fn shaved_and_wet(window: Vec2) -> World {
  var world = flat_world(Recipe.thrust_belt.beds())
  world.resize(window)
  push_to(edit world, 40)
  world.shave(List.filled(100, 85))
  world.set_wet(0, true)
  world.step(60)
  world
}

// Holds the pointer at a pixel for half a second, and gives the fewest pushes that were shown.
fn hold_at(edit world: World, pixel: Vec2) -> Int {
  world.point(pixel)
  var fewest = world.timeline.pushes()
  for _ in 0..5 {
    world.step(0.1)
    fewest = min(fewest, world.timeline.pushes())
  }

  fewest
}

test "a wobble on the knob leaves the shaving and the wetting" {
  (window, wobble) = each<(Vec2, List<F32>)>(
    (vec2(1280, 720), [-10, 0]),
    (vec2(390, 800), [-1, 0]),
    (vec2(390, 800), [-10, 0]),
    (vec2(390, 800), [5, -10, 0]),
  )

  var world = shaved_and_wet(window)
  (before, knob) = (world.run(), world.rig().knob())
  world.press(knob)
  for offset in wobble { expect hold_at(edit world, knob + vec2(offset, 0)) >= 40 }
  world.release()
  world.step(60)
  expect world.run() == before and world.timeline.travel == 40
}

fn is_whole_and_dry(world: World) -> Bool {
  box = world.timeline.box()
  box.sand.peak() == 115 and box.sand.shaved.is_empty() and not box.wet.has(true)
}

test "a pull undoes them, and after that the wall follows the least move" {
  var world = shaved_and_wet(vec2(1280, 720))
  knob = world.rig().knob()
  world.press(knob)
  _ = hold_at(edit world, knob - vec2(20, 0))
  expect world.timeline.travel == 35 and world.timeline.box().sand.peak() == 105
  _ = hold_at(edit world, knob)
  expect world.timeline.travel == 40 and is_whole_and_dry(world)
  _ = hold_at(edit world, knob - vec2(5, 0))
  expect world.timeline.travel == 39
}

test "Left and then Right undo them too" {
  var world = shaved_and_wet(vec2(1280, 720))
  for columns in [-1, 1] {
    world.nudge(columns)
    world.step(1)
  }

  expect world.timeline.travel == 40 and is_whole_and_dry(world)
}

test "on a phone, a finger that slips 10 pixels on the knob dries no bed, and 11 is a pull"
    with test_tabs {
  set_time_limit(8m)
  tab = open_flat_page(width: 390, height: 800, has_touch: true)
  nudge(tab, 40)
  for button in ["Beds", "Wet Brick", "Done"] { tab.click(button) }
  wait(3s)
  for (slip, shortened, wet_beds) in [(10.0, "12.0 cm 13%", 1), (11.0, "9.3 cm 10%", 0)] {
    tab.finger_down(css("canvas"), 33.3, 470.0)
    tab.finger_move(css("canvas"), 33.3 - slip, 470.0)
    wait(1s)
    expect header_figures(tab)[0] == shortened
    tab.finger_move(css("canvas"), 33.3, 470.0)
    tab.finger_up()
    wait(3s)
    expect header_figures(tab)[0] == "12.0 cm 13%" and tab.count(css(".legend .wet")) == wet_beds
  }
}
