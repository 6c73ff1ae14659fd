// Two ways to shave the peaks. Each says how many cells every column keeps.
import shading { Vec2 }
import ./places
import ./sand { Sand, steepest_step }

// The blade reaches this many columns to each side.
pub const blade_reach = 7

// The blade leaves at least this much sand on the floor.
const lowest_cut = 3

// The height of the highest sand under a blade that's held at this place.
pub fn surface_under(sand: Sand, blade: Vec2) -> Size {
  middle = places.column_and_row(blade).0 - sand.wall()
  var highest: Size = 0
  for x in middle - blade_reach..=middle + blade_reach {
    highest = max(highest, sand.columns.get(x)?.size else 0)
  }

  highest
}

// The blade sinks toward where it's held, by at most `bite` cells. Beside it, the sand falls away
// to a slope that can stand.
pub fn cut_by_blade(sand: Sand, blade: Vec2, bite: Size) -> List<Size> {
  (column, row) = places.column_and_row(blade)
  edge = max(max(row, lowest_cut), surface_under(sand, blade) - bite)
  List.filled_by(sand.columns.size, x => {
    beside = max((sand.wall() + x - column).abs() - blade_reach, 0)
    min(sand.columns[x].size, edge + beside * steepest_step)
  })
}

// At each push, a gust takes one cell off all that stands above it. The gusts come at many heights,
// so the higher a peak is, the faster it wears.
pub fn cut_by_wind(sand: Sand) -> List<Size> {
  gust = sand.depth + sand.depth / 5 + sand.wall() * 13 % 21 * sand.depth / 16
  sand.columns.map(column => if column.size > gust { column.size - 1 } else { column.size })
}
