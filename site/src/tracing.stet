// Follows a bed back to where it lay, by threads from the box down to the strip.
import shading { Vec2, fract, smoothstep, vec2, white }
import ./beds { bed_of_each_row, first_row, is_row_of }
import ./camera { Camera }
import ./panels { panel_at }
import ./places
import ./sand { Cell, cell_from, home_row }
import ./shapes { Stroke, add_line, add_ring, dot }
import ./timeline { Timeline }

// The bed that's traced, and the cell of it that's pointed at, if any.
pub data Trace { bed: Size, cell: Cell? = none }

// Traces the cell that was laid at a place, if this run laid one there. A cell is the number of its
// place, so it means the same in every run.
pub fn trace_of(timeline: Timeline, cell: Cell) -> Trace? {
  claim (result is none) == (home_row(cell) >= timeline.box().sand.depth)

  // The bed that's traced is the one in which that cell was laid.
  claim if result is some(trace) {
    trace.cell == cell and is_row_of(timeline.box().beds, trace.bed, home_row(cell))
  }

  Trace { bed: try bed_of_each_row(timeline.box().beds).get(home_row(cell)), cell }
}

// Traces the cell at a pixel, in the strip or in the box that's there. That one's run is
// `timeline`.
pub fn trace_at(timeline: Timeline, camera: Camera, pixel: Vec2) -> Trace? {
  claim if result is some(trace) {
    trace.cell is some(cell) and is_row_of(timeline.box().beds, trace.bed, home_row(cell))
  }

  panel = panel_at(camera, pixel)
  view = if camera.is_over_kept(pixel) { camera.on_kept() } else { panel.view(camera) }
  (column, row) = places.column_and_row(view.to_box(pixel))
  trace_of(timeline, try panel.cell_at(timeline.box().sand, column, row))
}

// The heights between which the bed was laid.
pub fn Trace.rows(self, timeline: Timeline) -> (Size, Size) {
  (first_row(timeline.box().beds, @bed), first_row(timeline.box().beds, @bed + 1))
}

const thread_spacing = 10

// In pixels.
pub const ring_radius: F32 = 6

// Faint threads leave the whole bed, and a bright one leaves the cell that's pointed at.
pub fn Trace.add_threads(
  self,
  edit strokes: List<Stroke>,
  timeline: Timeline,
  camera: Camera,
  time: F32,
) {
  (bottom, top) = @rows(timeline)
  tint = shading.srgb(timeline.box().beds[@bed].dye.hex).mix(white, 0.35)
  for column in thread_spacing / 2..sand.length by thread_spacing {
    points = thread(timeline, camera, cell_from(column, (bottom + top) / 2)) else continue
    add_line(edit strokes, points, 0.45, tint.with_alpha(0.4))
    strokes.push(dot(points[0], 1.8, white.opaque()))
    strokes.push(
      dot(
        point_along(points, fract(time * 0.35 + F32(column) * 0.004)),
        2,
        tint.opaque(),
        blur: 1.5,
      )
    )
  }

  cell = @cell else return
  add_ring(
    edit strokes,
    camera.on_strip().to_window(places.home(cell)),
    ring_radius,
    white.opaque(),
  )
  points = thread(timeline, camera, cell) else return
  add_line(edit strokes, points, 1.1, white.opaque())
}

const thread_pieces = 20

// A curve that hangs from a cell and comes down on its old place, unless it has been shaved off.
fn thread(timeline: Timeline, camera: Camera, cell: Cell) -> List<Vec2>? {
  from = camera.on_box().to_window(try timeline.place_of(cell))
  to = camera.on_strip().to_window(places.home(cell))
  List.filled_by(thread_pieces + 1, k => {
    along = F32(k) / thread_pieces
    from + (to - from) * vec2(smoothstep(0, 1, along), along)
  })
}

fn point_along(points: [Vec2], share: F32) -> Vec2 {
  piece = (share * thread_pieces).to_int_clamped(0, thread_pieces - 1)
  points[piece].mix(points[piece + 1], share * thread_pieces - F32(piece))
}
