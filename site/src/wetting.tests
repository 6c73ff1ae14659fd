// Wets beds partway through a run.
import ./beds { Recipe }
import ./stacks { thrust_belt_with, two_beds }
import ./world { World }
import ./worlds { compare, flat_world, kept_of, push_to, rewind, set_wet, sizes, wetted_after }

// In millimeters from the wall.
fn end_of_glow(world: World) -> Int {
  (world.live.timeline.active_slip() else panic("a slip is coming")).cuts().size * 3
}

test "a floor that's wetted after 40 pushes moves the next fault out, and makes a wider range" {
  set_time_limit(4m)
  var world = wetted_after(40, [])
  reach = end_of_glow(world)
  set_wet(edit world, :brick, true)
  expect sizes(world)[0] == (115, 213) and compare(world) == (none, 100)
  expect end_of_glow(world) == reach + 102
  push_to(edit world, 41)
  expect compare(world) == (41, 66) and sizes(world)[0].1 == 309
  push_to(edit world, 100)
  expect sizes(world) == [(115, 627), (129, 435)]
  push_to(edit world, 150)
  expect sizes(world)[0].0 == 149
}

test "a floor that's dried after 80 pushes is harder to push again" {
  set_time_limit(4m)
  var world = wetted_after(40, [:brick])
  push_to(edit world, 80)
  set_wet(edit world, :brick, false)
  expect compare(world).1 == 67
  push_to(edit world, 81)
  expect compare(world).1 == 95
  push_to(edit world, 100)
  expect sizes(world)[0] == (135, 417) and compare(world).1 == 116
  push_to(edit world, 150)
  expect sizes(world)[0] == (159, 450)
}

test "a wet bed that's partway up eases the same slips for a while before it changes one" {
  set_time_limit(4m)
  var world = wetted_after(75, [:teal])
  push_to(edit world, 80)
  expect compare(world) == (none, 96)
  push_to(edit world, 90)
  expect compare(world).0 is none
  push_to(edit world, 91)
  expect compare(world).0 == 91
}

test "a bed that's wetted before the first push goes just as one that's laid slippery" {
  set_time_limit(4m)
  var (wet, slick) = (wetted_after(0, [:teal]), flat_world(thrust_belt_with(teal: :slippery)))
  push_to(edit wet, 150)
  push_to(edit slick, 150)
  expect compare(wet).0 == 23 and sizes(wet)[0].0 == 176
  expect wet.live.timeline.box().sand == slick.live.timeline.box().sand
  expect wet.live.timeline.works == slick.live.timeline.works
}

test "a bed that's wetted and dried between two pushes leaves no trace" {
  set_time_limit(4m)
  var world = wetted_after(40, [:brick])
  set_wet(edit world, :brick, false)
  for pushes in 40..=150 {
    push_to(edit world, pushes)
    expect compare(world) == (none, 100)
  }

  expect world.live.timeline.history == kept_of(world).run.history
}

test "two beds can be wet at once" {
  set_time_limit(4m)
  var world = wetted_after(40, [:brick, :ochre])
  push_to(edit world, 41)
  expect compare(world).1 == 61 and sizes(world)[0].1 == 315
  push_to(edit world, 100)
  expect sizes(world)[0] == (115, 561)
}

test "the wind goes on blowing over a wet bed" {
  set_time_limit(4m)
  var world = wetted_after(0, [])
  world.toggle_wind()
  push_to(edit world, 40)
  set_wet(edit world, :brick, true)
  push_to(edit world, 150)
  shaved = world.live.timeline.tallies.map(tally => tally.shaved)
  expect sizes(world)[0] == (109, 426) and [shaved[5], shaved[1], shaved[0]] == [1_779, 36, 0]
}

test "a push that's under way finishes as it began, and the motor goes on to a wet one" {
  var wet = World.new(Recipe.thrust_belt.beds(), travel: 39.5)
  var dry = copy wet
  set_wet(edit wet, :brick, true)
  for _ in 0..2 {
    expect wet.live.timeline.travel == dry.live.timeline.travel < 40 and wet.drive is :motor
    expect wet.live.timeline.active_slip() == dry.live.timeline.active_slip()
    expect every cell in 0..60 * 320 {
      wet.live.timeline.place_of(cell) == dry.live.timeline.place_of(cell)
    }

    wet.step(0.1)
    dry.step(0.1)
  }

  expect wet.live.timeline.pushes() == 41
    and wet.live.timeline.works[..40] == dry.live.timeline.works[..40]
  expect wet.live.timeline.works[40] < dry.live.timeline.works[40]
}

test "pulling the wall back undoes the wetting and drying since, and a kept run shows each as it was" {
  var world = flat_world(two_beds(7))
  for (pushes, is_wet) in [(4, true), (8, false)] {
    push_to(edit world, pushes)
    set_wet(edit world, :brick, is_wet)
  }

  world.keep()
  var live = List<Bool>(), kept = List<Bool>()
  for pushes in [8, 7, 4, 3, 4, 7, 8] {
    push_to(edit world, pushes)
    live.push(world.live.timeline.box().wet[0])
    kept.push(kept_of(world).exhibit.timeline.box().wet[0])
  }

  expect live == [false, true, true, false, false, false, false]
  expect kept == [false, true, true, false, true, true, false]
}

test "a bed that's wetted before the first push stays wet at the wall's start, until a Rewind" {
  var world = flat_world(two_beds(7))
  laid = copy world.live.timeline.box()
  set_wet(edit world, :teal, true)
  for pushes in [5, 0] { push_to(edit world, pushes) }
  expect world.live.timeline.box().wet == [false, true] and world.can_rewind()
  rewind(edit world)
  expect world.live.timeline.box() == laid and not world.can_rewind()
}

test "Swap takes each run's water with it, and new beds are dry" {
  var world = flat_world(two_beds(7))
  push_to(edit world, 5)
  world.keep()
  set_wet(edit world, :teal, true)
  expect kept_of(world).exhibit.timeline.box().wet == [false, false]
  world.swap()
  set_wet(edit world, :brick, true)
  expect world.live.timeline.box().wet == [true, false]
  expect kept_of(world).exhibit.timeline.box().wet == [false, true]
  world.lay(two_beds(7))
  expect world.live.timeline.box().wet == [false, false]
}
