import ./poses { Pose }

// Surveys a line of 21 painted cells, which now lie at these distances along the floor.
fn survey_line(place: fn(Int) -> Int) -> Survey {
  var marker = Marker.new(:lime)
  for cell in 0..21 { _ = marker.add(cell, [max(cell - 1, 0)]) }
  marker.survey(Poses.filled_by(21, cell => Pose { at: shading.vec2(F32(place(cell)), 0) }))
}

test "a tear is measured between the cells that touched" {
  survey = survey_line(cell => if cell < 10 { cell } else { cell + 40 })
  expect survey.pieces == 2 and survey.tears == [Tear { from: 9, to: 10, width: 41 }]
}

test "a crumb between two pieces is no piece itself, and doesn't hide their tear" {
  survey = survey_line(cell => if cell < 10 { cell } else if cell == 10 { 500 } else { cell + 40 })
  expect survey.pieces == 2 and survey.tears == [Tear { from: 9, to: 11, width: 42 }]
}

test "stretching isn't tearing" { expect survey_line(cell => cell * 8).pieces == 1 }
