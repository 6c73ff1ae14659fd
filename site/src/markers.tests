import random
import ./panels { Panel }
import ./plain_marker { PlainMarker }
import ./poses { Pose }
import ./sand { Sand, cell_from }

// Surveys a line of 21 painted cells, which now lie at these distances along the floor.
fn survey_line(place: fn(Int) -> Int) -> Survey {
  var marker = Marker.new(:lime)
  for cell in 0..21 { _ = marker.add(cell, [max(cell - 1, 0)]) }
  marker.survey(Poses.filled_by(21, cell => Pose { at: shading.vec2(F32(place(cell)), 0) }))
}

test "a tear is measured between the cells that touched" {
  survey = survey_line(cell => if cell < 10 { cell } else { cell + 40 })
  expect survey.pieces == 2 and survey.tears == [Tear { from: 9, to: 10, width: 41 }]
}

test "a crumb between two pieces is no piece itself, and doesn't hide their tear" {
  survey = survey_line(cell => if cell < 10 { cell } else if cell == 10 { 500 } else { cell + 40 })
  expect survey.pieces == 2 and survey.tears == [Tear { from: 9, to: 11, width: 42 }]
}

test "stretching isn't tearing" { expect survey_line(cell => cell * 8).pieces == 1 }

// Surveys a line of painted cells, with ten in a piece at each end and this many crumbs between.
fn survey_across(crumbs: Size) -> Survey {
  var marker = Marker.new(:lime)
  for cell in 0..20 + crumbs { _ = marker.add(cell, [max(cell - 1, 0)]) }
  marker.survey(Poses.filled_by(20 + crumbs, cell => {
    Pose { at: shading.vec2(F32(cell), if 10 <= cell < 10 + crumbs { F32(cell * 20) } else { 0 }) }
  }))
}

test "a tear is measured across as many as eight crumbs, and no more" {
  expect survey_across(8).tears == [Tear { from: 9, to: 18, width: 9 }]
  expect survey_across(9)
    == Survey { paint: :lime, pieces: 2, tears: [], gap: Tear { from: 9, to: 19, width: 10 } }
}

// These faults aren't the easiest ones, or even smooth, so they make many more crumbs and pieces.
test "any patch of paint has the slow model's tears, however it's cut up" (seed: u32) {
  set_time_limit(4m)
  var rng = random.new(seed), sand = Sand.new(12), marker = Marker.new(:lime)
  var patch = List.filled_by(16 * 12, k => (k / 12, k % 12))
  rng.shuffle(edit patch)
  for (x, y) in patch[..rng.between(130, 192)] {
    beside = [(x - 1, y), (x + 1, y), (x, y - 1), (x, y + 1)]
    neighbors = beside.filter_map(((column, row)) => Panel.box.cell_at(sand, column, row))
    _ = marker.add(cell_from(x, y), neighbors)
  }

  plain = PlainMarker.new(marker.cells, sand, :box)
  for _ in 0..3 {
    cuts: List<Size> = [0] + List.filled_by(rng.between(8, 24), x => Size(x / 2 + rng.below(3)))
    for _ in 0..rng.between(1, 5) { sand.slide(cuts) }
    sand.slump()
    for _ in 0..rng.below(4) { sand.shave(rng.below(16), rng.below(14)) }
    plain.expect_survey(marker.survey(poses.of_all(sand)), sand)
  }
}
