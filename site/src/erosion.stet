// Two ways to shave the peaks. Each says how many cells high it leaves every column.
import shading { Vec2 }
import ./places
import ./sand { Sand, steepest_step }

// The blade reaches this many columns to each side.
pub const blade_reach = 7

// The blade leaves at least this much sand on the floor.
const lowest_cut = 3

// How far column x is beyond the nearer end of the blade, which is 0 for those under it.
spec fn columns_beside(sand: Sand, blade: Vec2, x: Int) -> Int {
  max((sand.wall() + x - places.column_and_row(blade).0).abs() - blade_reach, 0)
}

// The height of the highest sand under a blade that's held at this place.
pub fn surface_under(sand: Sand, blade: Vec2) -> Size {
  claim every x, column in sand.columns {
    if columns_beside(sand, blade, x) == 0 { column.size <= result }
  }

  claim result == 0 or any x, column in sand.columns {
    columns_beside(sand, blade, x) == 0 and column.size == result
  }

  middle = places.column_and_row(blade).0 - sand.wall()
  var highest: Size = 0
  for x in middle - blade_reach..=middle + blade_reach {
    highest = max(highest, sand.columns.get(x)?.size else 0)
  }

  highest
}

// The blade sinks toward where it's held, by at most `bite` cells. Beside it, the sand falls away
// to a slope that can stand. A blade that has nothing to sink into cuts no slope either.
pub fn cut_by_blade(sand: Sand, blade: Vec2, bite: Size) -> List<Size> {
  spec held = places.column_and_row(blade).1
  spec sunk = max(max(held, lowest_cut), surface_under(sand, blade) - bite)
  claim result.size == sand.columns.size
  claim if sunk < surface_under(sand, blade) {
    every x, height in result {
      height == min(sand.columns[x].size, sunk + columns_beside(sand, blade, x) * steepest_step)
    }
  } else {
    every x, height in result { height == sand.columns[x].size }
  }

  // It never bares the floor, or takes a cell that's lower than it's held.
  claim every x, height in result { height >= min(sand.columns[x].size, max(held, 3)) }

  // It only takes sand, from anywhere, if some of the sand that's under it reaches its edge.
  claim if any x, height in result { height < sand.columns[x].size } {
    any x, column in sand.columns { columns_beside(sand, blade, x) == 0 and column.size > held }
  }

  // No column that's under it loses more than one bite.
  claim every x, height in result {
    if columns_beside(sand, blade, x) == 0 { height >= sand.columns[x].size - bite }
  }

  (column, row) = places.column_and_row(blade)
  surface = surface_under(sand, blade)
  edge = max(max(row, lowest_cut), surface - bite)
  if edge >= surface { return sand.columns.map(untouched => untouched.size) }
  List.filled_by(sand.columns.size, x => {
    beside = max((sand.wall() + x - column).abs() - blade_reach, 0)
    min(sand.columns[x].size, edge + beside * steepest_step)
  })
}

// The gusts come at many heights, so the higher a peak is, the faster it wears.
pub fn gust_height(sand: Sand) -> Int {
  // No gust is as low as the plain.
  claim result >= sand.depth + sand.depth / 5

  sand.depth + sand.depth / 5 + sand.wall() * 13 % 21 * sand.depth / 16
}

// At each push, a gust takes one cell off all that stands above it.
pub fn cut_by_wind(sand: Sand) -> List<Size> {
  claim result.size == sand.columns.size and every x, column in sand.columns {
    result[x] == if column.size > gust_height(sand) { column.size - 1 } else { column.size }
  }

  gust = gust_height(sand)
  sand.columns.map(column => if column.size > gust { column.size - 1 } else { column.size })
}
