// Says which cells a slump moves. This is all that `Sand.slump` is proved against.
import ./sand { Cell, steepest_step }

// Whether the step between column x and the one before it is too steep to stand.
pub spec fn is_steep(columns: [List<Cell>], x: Int) -> Bool {
  require 0 < x < columns.size

  (columns[x - 1].size - columns[x].size).abs() > steepest_step
}

pub spec fn can_stand(columns: [List<Cell>]) -> Bool {
  every x in 1..columns.size { not is_steep(columns, x) }
}

// The columns once a slump has gone from the wall to column x. At each step that was too steep when
// the slump got there, the top cell of the higher side has fallen onto the lower side.
pub spec fn slumped_to(columns: [List<Cell>], x: Int) -> [List<Cell>] {
  require 0 <= x < columns.size
  claim result.size == columns.size
  decreases x

  if x == 0 { return columns }
  so_far = slumped_to(columns, x - 1)
  if not is_steep(so_far, x) { return so_far }
  (high, low) = if so_far[x - 1].size > so_far[x].size { (x - 1, x) } else { (x, x - 1) }
  top = so_far[high].size - 1
  so_far
    .with_item_at(high, so_far[high][..top])
    .with_item_at(low, so_far[low] + [so_far[high][top]])
}

pub spec fn slumped(columns: [List<Cell>]) -> [List<Cell>] {
  claim result.size == columns.size

  if columns.is_empty() { columns } else { slumped_to(columns, columns.size - 1) }
}

// Sand slumps three times after each push.
pub spec fn settled(columns: [List<Cell>]) -> [List<Cell>] { slumped(slumped(slumped(columns))) }

// Whether all but the top `loose` cells of a column are still where they were.
pub spec fn keeps_buried(before: [Cell], after: [Cell], loose: Int) -> Bool {
  require loose >= 0

  before.size - loose <= after.size and every y in 0..before.size - loose { after[y] == before[y] }
}

// This grows with the heights of all the cells added up, so it falls when a cell does.
pub spec fn loftiness(columns: [List<Cell>]) -> Int {
  columns.sum(column => column.size * column.size)
}
