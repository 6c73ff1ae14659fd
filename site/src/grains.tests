import ./beds { row_colors }
import ./sand { length }
import ./sandbox { Sandbox }
import ./stacks { two_beds }

const view = Projection { origin: vec2(0, 100), scale: vec2(2, 2) }
const landed = Pour { seconds: 60, depth: 10 }

// It starts level, and ends a column along on a ramp.
const climber = Grain {
  before: Pose { at: vec2(30, 10) },
  after: Pose { at: vec2(33, 12), left: -2, right: 2 },
  home: vec2(30, 10),
  color: rgb(1, 1, 1),
  cover: 0,
}

test "a grain glides from where it was to where it's going" {
  centers = [F32(0), 0.5, 1].map(progress => climber.quad_in_box(view, progress, landed).center)
  expect centers == [vec2(60, 83), vec2(63, 81), vec2(66, 79)]
}

test "a grain on a ramp leans up it" {
  expect climber.quad_in_box(view, 0, landed).across.y == 0
  expect -2.1 < climber.quad_in_box(view, 1, landed).across.y < -1.9
}

test "each cell has one grain, which has its bed's color, its home and its place" {
  beds = two_beds(5, teal: 4)
  var timeline = Timeline.new(Sandbox.new(beds, 1))
  timeline.move_to(12)
  timeline.shave([9, 9, 2])
  rows = row_colors(beds)
  colors = List.filled_by(9 * length, cell => rows[cell / length])
  (in_box, shavings) = (list_grains(timeline, colors), list_shavings(timeline, colors))
  all = (in_box + shavings).sorted_by(grain => (grain.home.y, grain.home.x))
  expect all.size == 9 * length
  expect shavings.map(grain => grain.home) == timeline.box().sand.shaved.map(places.home)
  for cell, grain in all {
    expect grain.home == vec2(F32(cell % length) * 3 + 1.5, F32(cell / length) + 0.5)
    expect grain.color == shading.srgb(if cell < 5 * length { 0xb8432f } else { 0x23808c })
    expect grain.after.at == (timeline.place_of(cell) else grain.home)
  }
}

test "a wet bed's grains are wet wherever they've got to, and no others are" {
  beds = two_beds(5, teal: 4)
  var timeline = Timeline.new(Sandbox.new(beds, 1))
  timeline.move_to(12)
  timeline.set_wet(0, true)
  grains = list_grains(timeline, List.filled(9 * length, rgb(1, 1, 1)))
  expect grains.all(grain => grain.is_wet == (grain.home.y < 5))
  expect grains.any(grain => grain.is_wet and grain.after.at.y > 9)
}
