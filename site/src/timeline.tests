import shading
import ./beds { Bed }
import ./places

fn start() -> Timeline {
  Timeline.new(Sandbox.new([Bed { dye: :teal, kind: :weak, thickness: 9 }], 1))
}

test "sand at the wall glides with it between pushes, and far sand stays still" {
  var timeline = start()
  timeline.move_to(0.5)
  expect timeline.place_of(0)?.x == 3
  expect timeline.place_of(300) == places.home(300)
}

test "the wall stops at each end of its travel" {
  var timeline = start()
  timeline.move_to(999)
  expect timeline.travel == 150 and timeline.box().sand.wall() == 150
  timeline.move_to(-3)
  expect timeline.travel == 0
  expect every cell in 0..9 * sand.length { timeline.place_of(cell) == places.home(cell) }
}

test "the sand is the same however the wall got there" (stops: [u8; 4]) {
  var wandering = start(), direct = start()
  for stop in stops { wandering.move_to(F32(stop) / 32) }
  direct.move_to(wandering.travel)
  expect wandering.box() == direct.box()
  expect wandering.before == direct.before and wandering.after == direct.after
}

test "between pushes, the active slip is the one that the next push makes" {
  var timeline = start()
  timeline.move_to(7)
  foretold = copy timeline.active_slip()
  timeline.move_to(7.5)
  expect foretold is not none and timeline.active_slip() == foretold
}

test "going back past a shave brings its cells back" {
  var timeline = start()
  timeline.move_to(5)
  timeline.shave([2, 2])
  timeline.move_to(6)
  expect timeline.tallies[0].shaved > 10
  timeline.move_to(4)
  expect timeline.tallies[0] == Tally { in_box: 2880, shaved: 0 }
}

test "after a push, a shave or a rewind, each cell is shown at its own place to the millimeter" {
  var timeline = start()
  timeline.is_windy = true
  for goal in [F32(12), 13, 7, 0] {
    timeline.move_to(goal)
    timeline.shave([9, 9, 2])
    for x, column in timeline.box().sand.columns {
      for y, cell in column {
        expect timeline.place_of(cell) == shading.vec2((goal + F32(x)) * 3 + 1.5, F32(y) + 0.5)
      }
    }
  }
}

test "the wall makes a push as soon as it's past a column, and undoes it only when it's back" {
  var timeline = start(), counts = List<Int>()
  for goal in [F32(0.001), 1, 1.001, 3.5, 3.001, 3, 0.001, 0] {
    timeline.move_to(goal)
    counts.push(timeline.pushes())
  }

  expect counts == [1, 1, 2, 4, 4, 3, 1, 0]
}
