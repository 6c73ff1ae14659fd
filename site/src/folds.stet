// Finds how much farther the sand can be bent. It bends by sliding up or down past the column
// behind it, so sand that was bent in one place again and again would show an upright seam.
import ./effort { Slack }
import ./sand { Cell, Sand, home_column, home_row }

// Going away from the wall, a bed can climb or drop this many cells from one column to the next.
const steepest_climb = 6
const steepest_drop = 3

// It takes this many cells in a row to make a step. Any fewer are rubble, which can't jam.
const step_cells = 10

// For each cell of column x, the least slack of any step from that cell up, if there is one.
pub fn slacks(sand: Sand, x: Size) -> List<Slack?> {
  require x < sand.columns.size
  claim result.size == sand.columns[x].size

  column = sand.columns[x]
  var found = List<Slack?>.filled(column.size, none)
  var least: Slack? = none, climb: Int? = none, in_a_row = 0
  for y, cell in reverse column {
    above = climb
    climb = climb_to(sand, x, y, cell, guess: above else 0)
    in_a_row = if climb == above { in_a_row + 1 } else { 1 }
    if in_a_row == step_cells and climb is some(height) {
      (up, down) = (max(steepest_climb - height, 0), max(steepest_drop + height, 0))
      least = Slack { up: min(least?.up else up, up), down: min(least?.down else down, down) }
    }

    found[y] = least
  }

  found
}

// How much higher the cell at a place is than its neighbor as laid, if that's in the column behind.
// A cell that was laid against the wall has its old place there for a neighbor. Most cells climb as
// much as the one above, so a guess saves searching the column.
fn climb_to(sand: Sand, x: Size, y: Size, cell: Cell, guess: Int) -> Int? {
  if home_column(cell) == 0 {
    return if x == 0 { y - home_row(cell) } else { none }
  }

  behind = try sand.columns.get(x - 1)
  if behind.get(y - guess) == cell - 1 { guess } else { y - try behind.find(cell - 1) }
}
