import random
import shading { vec2 }
import ./beds { Recipe }
import ./drawn { disturb, drawn_world }
import ./effort { Footing }
import ./stacks { thickest_beds, two_beds }
import ./tools { Tool }
import ./world { World }
import ./worlds { beside_a_notched_run, flat_world, flip_wet, kept_of, notch, push_to, rewind }

test "whatever is done to the live run, the kept box shows what pulling its wall back would have" (
  seed: u32,
) {
  set_time_limit(4m)
  var rng = random.new(seed)
  var world = drawn_world(edit rng)
  was = copy world
  world.keep()
  for _ in 0..8 {
    disturb(edit world, edit rng)
    world.nudge(rng.between(-1, 1))
    world.step(0.05)

    var (pulled, painted) = (copy was.live.timeline, copy was.live.paintwork)
    pulled.move_to(min(world.live.timeline.travel, pulled.travel))
    painted.survey(pulled)
    shown = kept_of(world).exhibit.timeline
    expect shown.travel == pulled.travel and shown.box() == pulled.box()
    expect every cell in 0..pulled.after.size { shown.place_of(cell) == pulled.place_of(cell) }
    expect shown.active_slip() == pulled.active_slip() and shown.works == pulled.works
    expect kept_of(world).exhibit.paintwork.surveys == painted.surveys
    expect kept_of(world).run.value == was.live.run()
  }
}

test "Keep needs a first push, and counts one that's under way as made" {
  var world = flat_world(two_beds(7))
  notch(edit world, 10, 5)
  world.keep()
  expect not world.can_keep() and world.kept is none
  world.step(0.1)
  world.keep()
  expect world.live.timeline.travel < 1 and kept_of(world).last_push() == 1
  expect kept_of(world).exhibit.timeline.travel == world.live.timeline.travel
    and world.drive is :motor
}

test "keeping again replaces the kept run, and Forget drops it" {
  var world = flat_world(two_beds(7))
  for pushes in [9, 4] {
    push_to(edit world, pushes)
    world.keep()
    expect kept_of(world).last_push() == pushes
  }

  world.forget()
  expect world.kept is none and world.live.timeline.pushes() == 4
}

test "Rewind leaves the kept run its notch, and past its last push it stands still" {
  var world = beside_a_notched_run()
  (live_sand, kept_sand) =
    (world.live.timeline.box().sand, kept_of(world).exhibit.timeline.box().sand)
  expect live_sand.shaved.is_empty() and live_sand.peak() == 60
  expect kept_sand.shaved.size == 414 and kept_sand.range_width() == 0
  expect kept_sand.columns[100].size == 40

  push_to(edit world, 40)
  at_its_end = copy kept_of(world)
  push_to(edit world, 60)
  expect kept_of(world) == at_its_end and at_its_end.exhibit.timeline.travel == 40
}

test "while a run is kept, the same beds with the same pushes, shaving and water give one box" (
  seed: u32,
) {
  set_time_limit(4m)
  var rng = random.new(seed), world = flat_world(two_beds(7))
  for _ in 0..rng.below(3) { world.lay(two_beds(7)) }
  moves = List.filled_by(4, _ => (rng.below(40), rng.between(3, 16), rng.between(1, 14)))
  switches = List.filled_by(4, _ => rng.below(4))
  for is_first in [true, false] {
    for k, (column, height, pushes) in moves {
      notch(edit world, column, height)
      if switches[k] < 2 { flip_wet(edit world, switches[k]) }
      push_to(edit world, pushes)
    }

    if not is_first { break }
    world.keep()
    for _ in 0..4 { disturb(edit world, edit rng) }
    if world.live.timeline.is_windy { world.toggle_wind() }
    world.pour(two_beds(7))
  }

  expect world.live.timeline.history == kept_of(world).run.history
}

test "before Keep and after Forget, no laying comes again" {
  var world = flat_world(two_beds(7)), seen = List<List<List<Footing>>>()
  for round in 0..6 {
    ground = world.live.timeline.box().ground()
    expect not seen.has(ground)
    seen.push(ground)
    if round % 2 == 1 {
      push_to(edit world, 1)
      world.keep()
      world.lay(two_beds(7))
      world.forget()
    }

    world.lay(two_beds(7))
  }
}

test "Swap carries on with the kept run from its last push, and swapping again undoes that" {
  var world = beside_a_notched_run()
  push_to(edit world, 60)
  before = copy world
  world.toggle_motor()
  world.swap()
  world.step(1)
  expect world.live.timeline.travel == 40 and world.drive is :hand(40)
  expect world.live.timeline.tallies.map(tally => tally.shaved) == [0, 0, 0, 0, 174, 240]
  other = kept_of(world).exhibit.timeline.box().sand
  expect kept_of(world).last_push() == 60 and other.wall() == 40
  expect other.peak() == 115 and other.range_width() == 71

  world.swap()
  expect world.live.run() == before.live.run() and world.live.timeline.travel == 60
  expect kept_of(world).run == kept_of(before).run and kept_of(world).exhibit.timeline.travel == 40

  rewind(edit world)
  world.swap()
  expect world.live.timeline.box().sand.shaved.size == 414 and world.live.timeline.travel == 40
  expect kept_of(world).last_push() == 0 and kept_of(world).exhibit.timeline.box().sand.peak() == 60
}

test "a run that's swapped back in goes on just as if it had never been kept" (seed: u32) {
  set_time_limit(4m)
  var rng = random.new(seed)
  var world = drawn_world(edit rng)
  var never_kept = copy world
  world.keep()
  for _ in 0..4 { disturb(edit world, edit rng) }
  (outgoing, edition) = (world.live.run(), world.live.edition())
  world.swap()
  expect world.live.edition() != edition

  goal = rng.below(20)
  push_to(edit world, goal)
  push_to(edit never_kept, goal)
  expect world.live.run() == never_kept.live.run() and kept_of(world).run.value == outgoing
  expect world.live.paintwork.surveys == never_kept.live.paintwork.surveys
  expect world.live.paintwork.next_paint() == never_kept.live.paintwork.next_paint()
}

test "Swap ends a Rewind, a drag of any kind, and the trace of a bed that may not be there" {
  var world = flat_world(two_beds(7)[..1])
  push_to(edit world, 5)
  world.keep()
  kept = world.live.run()
  world.lay(two_beds(7))
  push_to(edit world, 9)
  world.single_out(1)
  world.pick(each(Tool.all))
  in_sand = world.camera.on_box().to_window(vec2(100, 5))
  world.press(if world.tool is :trace { world.rig().knob() } else { in_sand })
  world.rewind()
  expect world.grip is not none

  world.swap()
  world.point(in_sand + vec2(50, 0))
  world.step(1)
  world.point(none)
  expect world.grip is none and world.live.run() == kept and world.trace() is none
}

test "Swap and Forget need a kept run" {
  var world = World.new(two_beds(7), travel: 3)
  before = copy world
  world.swap()
  world.forget()
  expect world == before
}

test "dragging the blade or the brush over the kept box changes neither run" {
  var world = beside_a_notched_run()
  if each(false, true) {
    // The camera has yet to make room for these, so at first they reach up behind the kept box.
    world = flat_world(two_beds(7)[..1])
    push_to(edit world, 1)
    world.keep()
    world.lay(thickest_beds(:weak))
  }

  (live, kept) = (world.live.run(), copy kept_of(world))
  world.pick(each(Tool.shave, :paint))
  world.press(world.camera.on_kept().to_window(vec2(each(-20, 100), 1)))
  for x in [F32(300), 500] {
    world.point(world.camera.on_kept().to_window(vec2(x, 30)))
    world.step(0.1)
    expect world.blade() is none
  }

  world.release()
  world.step(1)
  expect world.live.run() == live and kept_of(world) == kept
}

test "a second box that comes or goes doesn't move a held wall, or drag a tool through the sand" {
  var world = flat_world(Recipe.thrust_belt.beds())
  push_to(edit world, 40)
  if each(false, true) { world.keep() }
  world.pick(each(Tool.all))
  in_sand = world.camera.on_box().to_window(vec2(700, 30))
  world.press(if world.tool is :trace { world.rig().knob() } else { in_sand })
  world.step(1)
  before = world.live.run()
  if world.kept is none { world.keep() } else { world.forget() }
  world.step(1)
  expect world.live.run() == before and (world.grip is some(:wall(_, _))) == (world.tool is :trace)
}
