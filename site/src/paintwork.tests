import shading { vec2 }
import ./beds { Recipe }
import ./sandbox { Sandbox }

// The first fault crosses the middle of these beds about 10 cm from the wall.
fn with_stripe(x: F32) -> (Timeline, Paintwork) {
  timeline = Timeline.new(Sandbox.new(Recipe.thrust_belt.beds(), 1))
  var paintwork = Paintwork.new()
  paintwork.brush(timeline.box().sand, :box, vec2(x, 0), vec2(x, 70))
  paintwork.lift_brush()
  (timeline, paintwork)
}

fn survey_at(edit timeline: Timeline, edit paintwork: Paintwork, travel: F32) -> Survey {
  timeline.move_to(travel)
  paintwork.survey(timeline)
  paintwork.surveys[0]
}

test "a stripe is torn by as much as its fault has slipped, and a rewind mends it" {
  var (timeline, paintwork) = with_stripe(105)
  expect paintwork.markers[0].cells.size == 4 * 60

  // Eight pushes go 24 mm along and 16 mm up, which is 29 mm. The two ends can be a cell nearer.
  torn = survey_at(edit timeline, edit paintwork, 8)
  expect torn.pieces == 2 and torn.tears.size == 1
  expect 25 < torn.tears[0].width < 30
  expect survey_at(edit timeline, edit paintwork, 0)
    == Survey { paint: :magenta, pieces: 1, tears: [] }
}

test "a stripe that no fault has reached stays whole" {
  var (timeline, paintwork) = with_stripe(600)
  expect survey_at(edit timeline, edit paintwork, 8)
    == Survey { paint: :magenta, pieces: 1, tears: [] }
}

test "a marker that's shaved away has no pieces" {
  var (timeline, paintwork) = with_stripe(6)
  timeline.shave(List.filled(9, 0))
  expect survey_at(edit timeline, edit paintwork, 0).pieces == 0
}

test "a fifth marker replaces the first, but a stroke in the air doesn't count" {
  var (timeline, paintwork) = with_stripe(105)
  for y in [F32(10), 20, 500, 30, 40] {
    paintwork.brush(timeline.box().sand, :box, vec2(300, y), vec2(300, y))
    paintwork.lift_brush()
  }

  expect paintwork.markers.map(marker => marker.paint) == [:cyan, :lime, :blue, :magenta]
}
