// All the markers. Paint belongs to the cells, so it stays on them through a rewind.
import shading { Rgb, Vec2, srgb }
import ./beds { row_colors }
import ./camera { Projection }
import ./markers { Marker, Paint, Survey }
import ./panels { Panel }
import ./places
import ./sand { Sand, home_row }
import ./shapes { Stroke, add_line, dot }
import ./timeline { Timeline }

// In millimeters.
pub const brush_radius: F32 = 5

// `edition` changes whenever the paint does, and `surveyed` has the paint's and the timeline's
// editions at the last survey. `is_mid_stroke` says that the brush is still adding to the last
// marker.
pub type Paintwork {
  pub readonly markers: List<Marker> = [],
  pub readonly surveys: List<Survey> = [],
  pub readonly edition: Int = 0,
  is_mid_stroke: Bool = false,
  surveyed: (Int, Int) = (0, 0),
}

pub fn Paintwork.new() -> Paintwork { Paintwork {} }

// Markers that are finished, and have yet to be surveyed.
pub fn Paintwork.of(markers: [Marker]) -> Paintwork { Paintwork { markers, edition: 1 } }

// The paints are used in turn, and using one again wipes off its old marker.
pub fn Paintwork.next_paint(self) -> Paint {
  latest = @markers.last() else return Paint.all[0]
  if @is_mid_stroke { return latest.paint }
  Paint.all[(Int(latest.paint) + 1) % Paint.all.size]
}

// The marker that's being painted. A stroke only starts one when it meets some sand.
fn Paintwork.marker_in_hand(edit self) -> edit Marker {
  if not @is_mid_stroke {
    paint = @next_paint()
    @markers.retain(marker => marker.paint != paint)
    @markers.push(Marker.new(paint))
    @is_mid_stroke = true
  }

  @markers[@markers.size - 1]
}

pub fn Paintwork.lift_brush(edit self) { @is_mid_stroke = false }

pub fn Paintwork.wipe(edit self) {
  @markers.clear()
  @lift_brush()
  @edition += 1
}

// Paints a line, whose ends are in millimeters. It's all one marker until the brush is lifted.
pub fn Paintwork.brush(edit self, sand: Sand, panel: Panel, from: Vec2, to: Vec2) {
  dabs = ((to - from).length() / 2).to_int_clamped(0, 999) + 1
  for k in 0..=dabs { @dab(sand, panel, from.mix(to, F32(k) / F32(dabs))) }
}

fn Paintwork.dab(edit self, sand: Sand, panel: Panel, center: Vec2) {
  (left, bottom) = places.column_and_row(center - brush_radius)
  (right, top) = places.column_and_row(center + brush_radius)
  for x in left..=right {
    for y in bottom..=top {
      if (places.middle(x, y) - center).length() > brush_radius { continue }
      cell = panel.cell_at(sand, x, y) else continue
      beside = [(x - 1, y), (x + 1, y), (x, y - 1), (x, y + 1)]
      neighbors = beside.filter_map(((column, row)) => panel.cell_at(sand, column, row))
      if @marker_in_hand().add(cell, neighbors) { @edition += 1 }
    }
  }
}

pub fn Paintwork.survey(edit self, timeline: Timeline) {
  if @surveyed == (@edition, timeline.edition) { return }
  @surveyed = (@edition, timeline.edition)
  @surveys = @markers.map(marker => marker.survey(timeline.after))
}

// Each cell has its bed's color, unless it's painted.
pub fn Paintwork.cell_colors(self, timeline: Timeline) -> List<Rgb> {
  rows = row_colors(timeline.box().beds)
  var colors = List.filled_by(timeline.box().sand.cell_count(), cell => rows[home_row(cell)])
  for marker in @markers {
    color = srgb(marker.paint.hex)
    for cell in marker.cells { colors[cell] = color }
  }

  colors
}

// Ties the two ends of each tear or gap together.
pub fn Paintwork.add_ties(self, edit strokes: List<Stroke>, timeline: Timeline, view: Projection) {
  for survey in @surveys {
    color = srgb(survey.paint.hex).opaque()
    for tie in survey.ties() {
      ends = [tie.from, tie.to]
        .filter_map(cell => timeline.place_of(cell))
        .map(end => view.to_window(end))
      add_line(edit strokes, ends, 2.4, shading.black.with_alpha(0.8))
      add_line(edit strokes, ends, 1.1, color)
      for end in ends {
        strokes.extend([dot(end, 4.5, shading.black.opaque()), dot(end, 3, shading.white.opaque())])
      }
    }
  }
}
