const view = Projection { origin: vec2(0, 100), scale: vec2(2, 2) }
const landed = Pour { seconds: 60, depth: 10 }

// It starts level, and ends a column along on a ramp.
const climber = Grain {
  before: Pose { at: vec2(30, 10) },
  after: Pose { at: vec2(33, 12), left: -2, right: 2 },
  home: vec2(30, 10),
  color: rgb(1, 1, 1),
  cover: 0,
}

test "a grain glides from where it was to where it's going" {
  centers = [F32(0), 0.5, 1].map(progress => climber.quad_in_box(view, progress, landed).center)
  expect centers == [vec2(60, 83), vec2(63, 81), vec2(66, 79)]
}

test "a grain on a ramp leans up it" {
  expect climber.quad_in_box(view, 0, landed).across.y == 0
  expect -2.1 < climber.quad_in_box(view, 1, landed).across.y < -1.9
}
