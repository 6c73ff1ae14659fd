import ./drawn { Gesture, make }
import ./stacks { thickest_beds, two_beds }
import ./worlds { run_for, still_world }

test "the motor pushes steadily, and stops at the end of a push" {
  var world = World.new(two_beds(10))
  world.step(0.5)
  expect world.live.timeline.travel == 1.5
  world.toggle_motor()
  run_for(edit world, 2)
  expect world.live.timeline.travel == 2
}

fn notched_world() -> World {
  var world = World.new(beds.Recipe.thrust_belt.beds())
  world.toggle_motor()
  world.shave(cut_by_blade(world.live.timeline.box().sand, places.middle(100, 40), 999))
  world
}

fn shaved_counts(world: World) -> List<Int> {
  world.live.timeline.tallies.map(tally => tally.shaved)
}

test "the arrow keys keep a notch that was cut before the first push, and Rewind fills it" {
  var world = notched_world()
  for columns in [1, -1] {
    for _ in 0..10 { world.nudge(columns) }
    run_for(edit world, 2)
  }

  expect world.live.timeline.travel == 0 and shaved_counts(world) == [0, 0, 0, 0, 174, 240]
  world.nudge(10)
  run_for(edit world, 2)
  world.rewind()
  run_for(edit world, 2)
  expect shaved_counts(world) == [0, 0, 0, 0, 0, 0]
  expect world.live.timeline.box() == Sandbox.new(beds.Recipe.thrust_belt.beds(), 1)
}

type Interruption = arrow | motor | hand

test "a Rewind that's interrupted keeps the first notch, and so does pulling the wall out by hand" {
  var world = notched_world()
  notched = copy world.live.timeline.box()
  world.nudge(10)
  run_for(edit world, 2)
  world.rewind()
  world.step(0.1)
  expect 0 < world.live.timeline.travel < 10
  match each(Interruption.all) {
    :arrow => world.nudge(-1)
    :motor => world.toggle_motor()
    :hand => world.press(world.rig().knob())
  }

  world.step(0.1)
  world.press(world.rig().knob())
  world.point(vec2(0, 300))
  run_for(edit world, 6)
  expect world.live.timeline.travel == 0
    and world.live.timeline.box() == notched
    and world.can_rewind()
}

test "there's something to rewind as soon as the wall moves, and until it's all the way out" {
  var world = still_world(0)
  var seen: List<Bool> = [world.can_rewind()]
  for goal in [F32(0.01), 3, 0] {
    world.live.timeline.move_to(goal)
    seen.push(world.can_rewind())
  }

  expect seen == [false, true, true, false]
}

test "the blade only cuts while it's pressed" {
  var world = still_world(0)
  world.pick(:shave)
  at = world.camera.on_box().to_window(places.middle(100, 15))
  world.point(at)
  run_for(edit world, 1)
  expect world.live.timeline.box().sand.shaved.is_empty()

  // It takes 5 cells from each of 15 columns, and 2 from the column on each side.
  world.press(at)
  run_for(edit world, 1)
  expect world.live.timeline.tallies.map(tally => tally.shaved) == [0, 79]
}

test "a blade that's put away in the middle of a drag stops cutting" {
  var world = still_world(0)
  world.pick(:shave)
  world.press(world.camera.on_box().to_window(places.middle(100, 40)))
  world.pick(:trace)
  world.point(world.camera.on_box().to_window(places.middle(100, 15)))
  run_for(edit world, 1)
  expect world.blade() is none and world.live.timeline.box().sand.shaved.size == 0
}

test "a click in the empty space behind the wall shaves nothing" {
  var world = World.new(beds.Recipe.thrust_belt.beds(), travel: 20)
  world.toggle_motor()
  world.pick(:shave)
  world.press(vec2(20, world.camera.on_box().origin.y - 8))
  expect world.grip is some(:blade)
  world.step(0.02)
  expect world.live.timeline.box().sand.shaved.size == 0
}

test "the wind keeps a range lower" {
  var calm = World.new(two_beds(10)), windy = World.new(two_beds(10))
  windy.toggle_wind()
  run_for(edit calm, 30)
  run_for(edit windy, 30)
  expect windy.live.timeline.box().sand.peak() < calm.live.timeline.box().sand.peak() - 5
}

test "laying new beds forgets the old experiment, even one that's in the middle of a trace" {
  var world = World.new(two_beds(10), travel: 20)
  world.single_out(1)
  edition = world.live.edition()
  world.lay(two_beds(10)[..1])
  run_for(edit world, 1)
  expect world.live.timeline.travel == 0
    and world.trace() is none
    and world.live.edition() != edition
}

test "the wind keeps blowing when new beds are laid" {
  var world = World.new(two_beds(10))
  world.toggle_wind()
  world.lay(two_beds(10))
  expect world.live.timeline.is_windy
}

// Paints an upright stroke by the pointer, this many millimeters along the box.
fn stroke_at(edit world: World, x: F32) {
  world.pick(:paint)
  world.press(world.camera.on_box().to_window(vec2(x, 1)))
  world.point(world.camera.on_box().to_window(vec2(x, 19)))
  world.release()
}

test "each stroke is a marker of its own, and paint stays on its cells through a rewind" {
  var world = still_world(20)
  stroke_at(edit world, 120)
  stroke_at(edit world, 600)
  painted = copy world.live.paintwork.markers
  expect painted.map(marker => marker.paint) == [:magenta, :cyan, :lime]
  world.rewind()
  run_for(edit world, 3)
  expect world.live.timeline.travel == 0 and world.live.paintwork.markers == painted
}

type Change = push | pull | rewind | shave | paint | wipe | lay | swap_beds

// The picture is only worked out again when the edition changes, and a survey when its own does.
test "after any two changes, neither the picture nor a survey is left as it was before" {
  var world = still_world(0)
  for change in [each(Change.all), each(Change.all)] {
    (edition, poses) = (world.live.edition(), copy world.live.timeline.after)
    colors = world.live.paintwork.cell_colors(world.live.timeline)
    match change {
      :push => world.nudge(1)
      :pull => world.nudge(-1)
      :rewind => world.rewind()
      :shave => world.shave(List.filled(200, 15))
      :paint => stroke_at(edit world, 300)
      :wipe => world.wipe()
      :lay => world.lay(two_beds(10))
      :swap_beds => world.lay(two_beds(10).reversed())
    }

    world.step(1)
    looks_the_same = world.live.timeline.after == poses
      and world.live.paintwork.cell_colors(world.live.timeline) == colors
    expect looks_the_same or world.live.edition() != edition
    expect world.live.paintwork.surveys
      == world.live.paintwork.markers.map(marker => marker.survey(world.live.timeline.after))
  }
}

test "whatever a person does, each cell is shown in one place or counted as shaved" (
  gestures: [Gesture; 12],
) {
  set_time_limit(4m)
  var world = World.new(two_beds(10), travel: 3)
  for gesture in gestures {
    make(edit world, gesture)
    world.step(0.1)
    _ = (world.trace(), world.blade(), world.rings())
  }

  shown =
    world.live.timeline.after.filter_map(pose => pose.map(found => places.column_and_row(found.at)))
  expect Set.of(shown).size == shown.size
  expect shown.size == world.live.timeline.tallies.sum(tally => tally.in_box)
}

// All that the kept box's picture is worked out from.
fn kept_look(world: World) -> (Frozen<Poses>, List<shading.Rgb>)? {
  kept = try world.kept
  (kept.exhibit.timeline.after, kept.exhibit.paintwork.cell_colors(kept.exhibit.timeline))
}

test "whatever a person does, the kept box's picture is never left as it was before" (
  gestures: [Gesture; 12],
) {
  set_time_limit(4m)
  var world = World.new(two_beds(10), travel: 3)
  world.keep()
  for gesture in gestures {
    (edition, look) = (world.kept?.exhibit.edition(), kept_look(world))
    make(edit world, gesture)
    world.step(0.3)
    expect kept_look(world) == look or world.kept?.exhibit.edition() != edition
  }
}

test "whatever a person has done, Rewind gives back the box as it was laid, and keeps the paint" (
  gestures: [Gesture; 8],
  heights: [u8; 4],
) {
  set_time_limit(4m)
  var world = World.new(two_beds(10)), laying: u32 = 1
  world.shave(heights.map(height => Size(height % 24)))
  for gesture in gestures[..] + [Gesture.release] {
    if gesture is :lay(_) and world.kept is none { laying += 1 }
    make(edit world, gesture)
    world.step(0.3)
  }

  (laid, painted) =
    (Sandbox.new(world.live.timeline.box().beds, laying), copy world.live.paintwork.markers)
  world.rewind()
  run_for(edit world, 2)
  expect world.live.timeline.box() == laid and world.live.paintwork.markers == painted
  expect world.live.timeline.active_slip() == laid.next_slip()
}

type StrayEvent = down | move | up | leave

test "while one finger holds the wall, the blade or the brush, no other changes anything" (
  strays: [(StrayEvent, u8, u8); 4],
) {
  set_time_limit(4m)
  var alone = still_world(3)
  alone.pick(each(Tool.all))
  in_sand = alone.camera.on_box().to_window(vec2(100, 10))
  start = if alone.tool is :trace { alone.rig().knob() } else { in_sand }
  alone.press(start, id: 1)

  var crowded = copy alone
  for k, (touch, x, y) in strays {
    (own, stray) = (start + vec2(F32(k) * 4, 0), vec2(F32(x), F32(y)) / 255 * alone.camera.window)
    alone.point(own, id: 1)
    crowded.point(own, id: 1)
    match touch {
      :down => crowded.press(stray, id: 2)
      :move => crowded.point(stray, id: 2)
      :up => crowded.release(id: 2)
      :leave => crowded.point(none, id: 2)
    }

    alone.step(0.1)
    crowded.step(0.1)
    expect crowded.pointer == alone.pointer and crowded.grip == alone.grip
    expect crowded == alone
  }

  // Once it has let go, another can take over.
  crowded.release(id: 1)
  crowded.press(crowded.rig().knob(), id: 2)
  expect crowded.grip is some(:wall(_, _))
}

test "the thickest and strongest beds can be pushed all the way" {
  set_time_limit(4m)
  world = World.new(thickest_beds(:strong), travel: 150)
  expect world.live.timeline.tallies.all(tally => tally.in_box == 16 * 320)
  peak = vec2(0, F32(world.live.timeline.box().sand.peak()))
  expect world.camera.on_box().to_window(peak).y > 100
}
