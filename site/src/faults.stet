// Draws the faults: a dark scar wherever sand has slipped, and a bright line along the active one.
import shading { Rgba, Vec2, fract, saturate, srgb, vec2 }
import ./camera { Projection }
import ./places { column_mm }
import ./sand { Cell }
import ./sandbox { Sandbox }
import ./shapes { Stroke, add_line, dot }
import ./timeline { Timeline }

const soot = srgb(0x1c0f18)
const ember = srgb(0xffb347)
const flame = srgb(0xff6a1a)
const spark = srgb(0xfffbe8)

// A piece of fault, which runs under two cells in neighboring columns.
pub data Scar { from: Cell, to: Cell, slips: Size }

// Joins each cell that has slipped to the nearest such cell in the next column. The floor is left
// out, as the whole range slides on that.
pub fn find_scars(box: Sandbox) -> List<Scar> {
  var scars = List<Scar>(), behind = List<Size>()
  for x, column in box.sand.columns {
    ahead = slipped_rows(box, column)
    for y in behind {
      next =
        ahead.filter(row => -4 <= row - y <= 8).min_by(row => (row - y - 2).abs()) else continue
      (from, to) = (box.sand.columns[x - 1][y], column[next])
      scars.push(Scar { from, to, slips: min(box.slips[from], box.slips[to]) })
    }

    behind = ahead
  }

  scars
}

fn slipped_rows(box: Sandbox, column: [Cell]) -> List<Size> {
  var rows = List<Size>()
  for y, cell in column {
    is_rubble = column.get(y + 1) != cell + sand.length
    if box.slips[cell] > 0 and y > 0 and not is_rubble { rows.push(y) }
  }

  rows
}

const underside = vec2(0, -0.5)

fn Scar.weight(self) -> F32 { saturate(F32(@slips) / 6) }
fn Scar.color(self) -> Rgba { soot.with_alpha(0.25 + 0.7 * @weight()) }

pub fn Scar.add_to_box(self, edit strokes: List<Stroke>, timeline: Timeline, box: Projection) {
  if timeline.place_of(@from) is some(from) and timeline.place_of(@to) is some(to) {
    ends = [from, to].map(end => box.to_window(end + underside))
    add_line(edit strokes, ends, box.scale.x * (0.25 + 0.45 * @weight()), @color())
  }
}

// In the strip, a scar shows where its fault cut the beds as they were laid.
pub fn Scar.add_to_strip(self, edit strokes: List<Stroke>, strip: Projection) {
  (from_home, to_home) = (places.home(@from), places.home(@to))
  if (to_home - from_home).length() < 3 * column_mm {
    add_line(
      edit strokes,
      [from_home, to_home].map(end => strip.to_window(end + underside)),
      0.4 + 0.4 * @weight(),
      @color(),
    )
  }
}

// The easiest path glows, and sparks run along it the way that the sand moves.
pub fn add_active_fault(
  edit strokes: List<Stroke>,
  timeline: Timeline,
  view: Projection,
  time: F32,
) {
  active = timeline.active_slip() else return
  first_column = timeline.travel.to_int_clamped(0, sand.length)
  points = List.filled_by(active.path.size, x => {
    place = places.middle(first_column + x, active.path[x]) + underside
    view.to_window(vec2(max(place.x, timeline.travel * column_mm), place.y))
  })

  add_line(edit strokes, points, 4, ember.with_alpha(0.1), blur: 9)
  add_line(edit strokes, points, 2.6, flame.opaque())
  add_line(edit strokes, points, 1.2, spark.opaque())
  for x in 0..points.size - 1 {
    along = fract((time * 9 - F32(first_column + x)) / 7) * 7
    if along < 1 {
      strokes.push(dot(points[x].mix(points[x + 1], along), 2.8, spark.opaque(), blur: 1.6))
    }
  }
}
