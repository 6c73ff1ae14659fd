import ./stacks { thrust_belt_with, two_beds }
import ./worlds {
  beside_a_notched_run, beside_the_plain_run, compare, flat_world, kept_of, notch, push_to, sizes,
}

test "the wind takes cells for three pushes before a slip differs, and leaves a smaller range" {
  set_time_limit(4m)
  var world = beside_the_plain_run()
  world.toggle_wind()
  expect compare(world) == (none, none)
  push_to(edit world, 13)
  expect not world.live.timeline.box().sand.shaved.is_empty()
  push_to(edit world, 15)
  expect compare(world).0 is none
  push_to(edit world, 16)
  expect compare(world).0 == 16
  push_to(edit world, 150)
  expect compare(world) == (16, 60) and sizes(world) == [(126, 390), (137, 474)]
  expect kept_of(world).exhibit.timeline.box().sand.shaved.is_empty()
  push_to(edit world, 15)
  expect compare(world).0 is none
}

test "a slippery bed changes the slips, and making it weak again gives the kept run's back" {
  set_time_limit(4m)
  var world = beside_the_plain_run()
  world.lay(thrust_belt_with(teal: :slippery))
  push_to(edit world, 150)
  expect compare(world).0 == 23 and sizes(world).map(size => size.0) == [176, 137]
  world.lay(thrust_belt_with(teal: :weak))
  for pushes in 1..=150 {
    push_to(edit world, pushes)
    expect compare(world) == (none, 100)
  }
}

test "a slippery floor differs from the first push, and makes a wider and lower range" {
  set_time_limit(4m)
  var world = beside_the_plain_run()
  world.lay(thrust_belt_with(brick: :slippery))
  push_to(edit world, 60)
  expect compare(world) == (1, 68) and sizes(world) == [(102, 420), (129, 285)]
}

test "there's no percentage past the kept run's last push" {
  var world = beside_a_notched_run()
  push_to(edit world, 40)
  (first, percent) = compare(world)
  expect first is not none and percent is not none
  push_to(edit world, 41)
  expect compare(world) == (first, none)
}

test "a push that only the live run has made is no difference" {
  var world = flat_world(two_beds(7))
  push_to(edit world, 5)
  world.keep()
  notch(edit world, 12, 3)
  push_to(edit world, 12)
  expect compare(world) == (none, none)
}
