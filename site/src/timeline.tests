import ./beds { Bed }
import ./places

fn start() -> Timeline {
  Timeline.new(Sandbox.new([Bed { dye: :teal, kind: :weak, thickness: 9 }], 1))
}

test "sand at the wall glides with it between pushes, and far sand stays still" {
  var timeline = start()
  timeline.move_to(0.5)
  expect timeline.place_of(0)?.x == 3
  expect timeline.place_of(300) == places.home(300)
}

test "the wall stops at each end of its travel" {
  var timeline = start()
  timeline.move_to(999)
  expect timeline.travel == 150 and timeline.box().sand.wall() == 150
  timeline.move_to(-3)
  expect timeline.travel == 0
  expect every cell in 0..9 * sand.length { timeline.place_of(cell) == places.home(cell) }
}

test "the sand is the same however the wall got there" (stops: [u8; 4]) {
  var wandering = start(), direct = start()
  for stop in stops { wandering.move_to(F32(stop) / 32) }
  direct.move_to(wandering.travel)
  expect wandering.box() == direct.box()
  expect wandering.before == direct.before and wandering.after == direct.after
}

test "between pushes, the active slip is the one that the next push makes" {
  var timeline = start()
  timeline.move_to(7)
  foretold = copy timeline.active_slip()
  timeline.move_to(7.5)
  expect foretold is not none and timeline.active_slip() == foretold
}

test "going back past a shave brings its cells back" {
  var timeline = start()
  timeline.move_to(5)
  timeline.shave([2, 2])
  timeline.move_to(6)
  expect timeline.tallies[0].shaved > 10
  timeline.move_to(4)
  expect timeline.tallies[0] == Tally { in_box: 2880, shaved: 0 }
}
