import ./sandbox { Sandbox }
import ./stacks { two_beds }

fn pushed_box() -> (Timeline, Camera) {
  beds = two_beds(10, teal: 6)
  var timeline = Timeline.new(Sandbox.new(beds, 1)), camera = Camera.new()
  timeline.move_to(30)
  camera.follow(90, 60, 16, 60)
  (timeline, camera)
}

test "pointing at a cell, or at its old place, traces that cell and its bed" {
  (timeline, camera) = pushed_box()
  for cell in 0..16 * sand.length by 37 {
    wanted = Trace { bed: if cell < 10 * sand.length { 0 } else { 1 }, cell }
    points = thread(timeline, camera, cell) else panic("nothing was shaved")
    expect trace_at(timeline, camera, points[0]) == wanted
    expect trace_at(timeline, camera, points[thread_pieces]) == wanted
  }
}

test "there's nothing to trace in the air, behind the wall or beside the strip" {
  (timeline, camera) = pushed_box()
  for place in [vec2(800, 17), vec2(80, 5), vec2(961, 5), vec2(400, -1)] {
    expect trace_at(timeline, camera, camera.on_box().to_window(place)) is none
  }

  expect trace_at(timeline, camera, camera.on_strip().to_window(vec2(-1, 5))) is none
}

test "a traced bed is lit from its first row to its last, and its threads lead back to those rows" {
  (timeline, camera) = pushed_box()
  expect Trace { bed: 0 }.rows(timeline) == (0, 10) and Trace { bed: 1 }.rows(timeline) == (10, 16)

  var strokes = List<Stroke>()
  Trace { bed: 1 }.add_threads(edit strokes, timeline, camera, 0)
  for column in 5..sand.length by 10 {
    cell = cell_from(column, 13)
    now = camera.on_box().to_window(timeline.place_of(cell) else panic("nothing was shaved"))
    laid = camera.on_strip().to_window(places.middle(column, 13))
    expect strokes.any(stroke => (stroke.from - now).length() < 0.01)
    expect strokes.any(stroke => (stroke.to - laid).length() < 0.01)
  }
}
