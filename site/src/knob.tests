// Takes hold of the wall by its knob, in a world and on the page.
import shading { Vec2, vec2 }
import test_tabs { css, wait }
import ./beds { Recipe }
import ./drawn { Gesture, make }
import ./looking { color, dye_at, dyes_up, floor_y, look_after, thrust_belt_dyes }
import ./pages { drag, header_figures, nudge, open_flat_page, open_page }
import ./places { column_mm }
import ./stacks { two_beds }
import ./world { World }
import ./worlds { flat_world, flip_wet, push_to, run_for, still_world }

// ## Dragging

test "a dragged wall stays with the pointer, and the camera closes in when it's let go" {
  var world = still_world(0)
  (knob, face) = (world.rig().knob(), world.rig().face())
  world.press(knob)
  world.point(knob + vec2(200, 0))
  run_for(edit world, 3)
  expect (world.rig().face() - face - 200).abs() < 2

  travel = world.live.timeline.travel
  world.release()
  run_for(edit world, 5)
  expect world.live.timeline.travel == travel and (world.rig().face() - face).abs() < 1
}

test "a held wall goes as far as the pointer has, however the box was moving when it was grabbed" (
  gestures: [Gesture; 4],
  drags: [i8; 2],
) {
  set_time_limit(4m)
  var world = World.new(two_beds(10)[..1], travel: 12)
  for gesture in gestures[..] + [Gesture.release] {
    make(edit world, gesture)
    world.step(0.1)
  }

  (knob, travel) = (world.rig().knob(), world.live.timeline.travel)
  column_pixels = column_mm * world.camera.on_box().scale.x
  var least = travel.ceil()
  world.press(knob)
  for drag in drags {
    // The pointer keeps clear of the window's edge, where it would pull the wall all the way out.
    x = max(knob.x + F32(drag) / 10 * column_pixels, 15)
    world.point(vec2(x, knob.y))
    run_for(edit world, 2)
    if x < knob.x - 10 { least = 0 }
    expect (world.live.timeline.travel - max(travel + (x - knob.x) / column_pixels, least)).abs()
      < 0.55
  }
}

test "a press on the sand doesn't move the wall" {
  var world = still_world(10)
  world.press(world.camera.on_box().to_window(vec2(300, 10)))
  world.point(vec2(900, 400))
  run_for(edit world, 1)
  expect world.live.timeline.travel == 10
}

test "a wall that's pulled back by two columns stays there, and keeps the shaving before that" {
  var world = still_world(30)
  world.shave(List.filled(40, 25))
  world.nudge(10)
  run_for(edit world, 5)
  (knob, shaved) = (world.rig().knob(), copy world.live.timeline.box().sand.shaved)
  world.press(knob)
  world.point(knob - vec2(11, 0))
  world.point(knob - world.camera.on_box().stretch(vec2(2 * column_mm, 0)))
  run_for(edit world, 3)
  expect world.live.timeline.travel == 38
  expect not shaved.is_empty() and world.live.timeline.box().sand.shaved == shaved
}

test "holding the wall at the window's edge pulls it all the way out" {
  var world = still_world(40)
  world.press(world.rig().knob())
  world.point(vec2(0, 300))
  run_for(edit world, 6)
  expect world.live.timeline.travel == 0
}

test "a wall that's taken too near a phone's edge to be pulled 10 pixels still runs out there" {
  var world = still_world(40)
  world.resize(vec2(390, 800))
  (taken, held) = each<(F32, F32)>((20, 11), (10, 0), (4, 1))
  world.press(vec2(taken, world.rig().knob().y))
  world.point(vec2(held, 300))
  run_for(edit world, 6)
  expect world.live.timeline.travel == 0
}

// ## Wobbles, after shaving and wetting that a pull would undo

fn shaved_and_wet(window: Vec2) -> World {
  var world = flat_world(Recipe.thrust_belt.beds())
  world.resize(window)
  push_to(edit world, 40)
  world.shave(List.filled(100, 85))
  world.set_wet(0, true)
  world.step(60)
  world
}

// Holds the pointer at a pixel for half a second, and gives the fewest pushes that were shown.
fn hold_at(edit world: World, pixel: Vec2) -> Int {
  world.point(pixel)
  var fewest = world.live.timeline.pushes()
  for _ in 0..5 {
    world.step(0.1)
    fewest = min(fewest, world.live.timeline.pushes())
  }

  fewest
}

test "a wobble on the knob leaves the shaving and the wetting" {
  (window, wobble) = each<(Vec2, List<F32>)>(
    (vec2(1280, 720), [-10, 0]),
    (vec2(390, 800), [-1, 0]),
    (vec2(390, 800), [-10, 0]),
    (vec2(390, 800), [5, -10, 0]),
  )

  var world = shaved_and_wet(window)
  (before, knob) = (world.live.run(), world.rig().knob())
  world.press(knob)
  for offset in wobble { expect hold_at(edit world, knob + vec2(offset, 0)) >= 40 }
  world.release()
  world.step(60)
  expect world.live.run() == before and world.live.timeline.travel == 40
}

fn is_whole_and_dry(world: World) -> Bool {
  box = world.live.timeline.box()
  box.sand.peak() == 115 and box.sand.shaved.is_empty() and not box.wet.has(true)
}

test "a pull undoes them, and after that the wall follows the least move" {
  var world = shaved_and_wet(vec2(1280, 720))
  knob = world.rig().knob()
  world.press(knob)
  _ = hold_at(edit world, knob - vec2(20, 0))
  expect world.live.timeline.travel == 35 and world.live.timeline.box().sand.peak() == 105
  _ = hold_at(edit world, knob)
  expect world.live.timeline.travel == 40 and is_whole_and_dry(world)
  _ = hold_at(edit world, knob - vec2(5, 0))
  expect world.live.timeline.travel == 39
}

test "Left and then Right undo them too" {
  var world = shaved_and_wet(vec2(1280, 720))
  for columns in [-1, 1] {
    world.nudge(columns)
    world.step(1)
  }

  expect world.live.timeline.travel == 40 and is_whole_and_dry(world)
}

type WobblePixels = i8 where it >= -10

test "wherever and whenever the wall is taken, no wobble of up to 10 pixels left undoes anything" (
  gestures: [Gesture; 4],
  beside_knob: u8,
  wobbles: [WobblePixels; 6],
) {
  set_time_limit(4m)
  var world = World.new(two_beds(10)[..1], travel: 12)
  world.resize(vec2(390, 800))
  for gesture in gestures[..] + [Gesture.release] {
    make(edit world, gesture)
    world.step(0.1)
  }

  world.shave(List.filled(9, 2))
  flip_wet(edit world, 0)
  (before, start) =
    (copy world.live.timeline.history, world.rig().knob() - vec2(F32(beside_knob % 29), 0))
  world.press(start)
  for wobble in wobbles {
    world.point(start + vec2(F32(wobble), 0))
    world.step(0.1)
    expect world.live.timeline.history.stages.get(before.pushes())?.box == before.box()
  }

  world.release()
  run_for(edit world, 1)
  expect world.live.timeline.history.stages.get(before.pushes())?.box == before.box()
}

// ## On the page

test "rewinding lays the beds flat, and dragging the wall crumples them again" with test_tabs {
  set_time_limit(8m)
  tab = open_page()
  tab.click("Rewind")
  look_after(tab, 4s)
  expect header_figures(tab) == ["0.0 cm 0%", "6.0 cm", "0.0 cm"]
  expect dyes_up(tab, 250, floor_y, 300) == thrust_belt_dyes
  expect dye_at(tab, 190, 305) is none

  // The mountains behind have sunk too, which leaves bright sky where they stood.
  expect color(tab, 440, 235).b > 130

  // The box is 724 pixels long, so this is a tenth of it.
  drag(tab, (30, 320), (102, 320))
  look_after(tab, 0s)
  expect header_figures(tab)[0] == "9.6 cm 10%"
  expect dye_at(tab, 190, 305) is not none
}

test "a second finger on the glass doesn't move a wall that the first is holding" with test_tabs {
  set_time_limit(8m)
  tab = open_page()
  tab.click("Pause")
  wait(2s)
  tab.finger_down(css("canvas"), 36.0, 288.0)
  tab.finger_down(css("canvas"), 600.0, 430.0, finger: 2)
  tab.finger_move(css("canvas"), 36.0, 290.0)
  wait(1s)
  expect header_figures(tab)[0] == "22.8 cm 24%"

  // Nor does lifting it let go of the wall. A column is three pixels wide here.
  tab.finger_up(finger: 2)
  tab.finger_move(css("canvas"), 66.0, 290.0)
  wait(2s)
  expect header_figures(tab)[0] == "25.8 cm 27%"
}

test "on a phone, a finger that slips 10 pixels on the knob dries no bed, and 11 is a pull"
    with test_tabs {
  set_time_limit(8m)
  tab = open_flat_page(width: 390, height: 800, has_touch: true)
  nudge(tab, 40)
  for button in ["Beds", "Wet Brick", "Done"] { tab.click(button) }
  wait(3s)
  for (slip, shortened, wet_beds) in [(10.0, "12.0 cm 13%", 1), (11.0, "9.3 cm 10%", 0)] {
    tab.finger_down(css("canvas"), 33.3, 470.0)
    tab.finger_move(css("canvas"), 33.3 - slip, 470.0)
    wait(1s)
    expect header_figures(tab)[0] == shortened
    tab.finger_move(css("canvas"), 33.3, 470.0)
    tab.finger_up()
    wait(3s)
    expect header_figures(tab)[0] == "12.0 cm 13%" and tab.count(css(".legend .wet")) == wet_beds
  }
}
