// Where every cell of sand is. Other modules can only move sand through these methods, so the rule
// on `Sand` holds whatever they do.
import ./slopes { can_stand, is_steep, keeps_buried, loftiness, slumped, slumped_to }

// How many columns the box has before the wall moves.
pub const length = 320

// A cell is nothing but the number of the place where it was laid, counted along each row from the
// floor up. So it can't forget where it came from.
pub type Cell = Size

pub fn cell_from(column: Size, row: Size) -> Cell { row * length + column }
pub fn home_column(cell: Cell) -> Size { cell % length }
pub fn home_row(cell: Cell) -> Size { cell / length }

// The columns run from the wall to the far end, and each lists its cells from the floor up. `depth`
// is the number of rows that were laid.
pub type Sand {
  pub readonly depth: Size,
  pub readonly columns: List<List<Cell>>,
  pub readonly shaved: List<Cell> = [],
}
  claim 1 <= @columns.size <= length
  // Each cell that was laid is in exactly one place, and there are no others.
  claim every cell: Cell {
    copies(@columns, cell) + @shaved.count_of(cell) == (if cell < @depth * length { 1 } else { 0 })
  }

pub spec fn copies(columns: [List<Cell>], cell: Cell) -> Int {
  columns.sum(column => column.count_of(cell))
}

// The rule on `Sand`, as it bears on the cell at one place: it was laid, it isn't among the
// shavings, and it's at no other place.
pub proof fn is_only_at(sand: Sand, x: Size, y: Size) {
  require x < sand.columns.size and y < sand.columns[x].size

  spec cell = sand.columns[x][y]
  claim cell < sand.depth * length and not sand.shaved.has(cell)
  claim every other_x, column in sand.columns {
    every other_y, other in column {
      if other == cell { other_x == x and other_y == y }
    }
  }
}

pub fn Sand.new(depth: Size) -> Sand {
  claim result.depth == depth and result.wall() == 0 and result.shaved.is_empty()
  claim every x, column in result.columns {
    column.size == depth
      and every y, cell in column { home_column(cell) == x and home_row(cell) == y }
  }

  var columns = List<List<Cell>>()
  for x in 0..length {
    invariant every cell: Cell {
      copies(columns, cell)
        == (if home_column(cell) < x and home_row(cell) < depth { 1 } else { 0 })
    }

    columns.push(flat_column(x, depth))
  }

  Sand { depth, columns }
}

fn flat_column(x: Size, depth: Size) -> List<Cell> {
  proved require x < length
  claim result.size == depth and every y, cell in result { cell == y * length + x }
  claim every cell: Cell {
    result.count_of(cell) == (if home_column(cell) == x and home_row(cell) < depth { 1 } else { 0 })
  }

  var column = List<Cell>()
  for y in 0..depth { column.push(cell_from(x, y)) }

  column
}

// How many columns the wall has moved in.
pub fn Sand.wall(self) -> Int { length - @columns.size }

pub fn Sand.cell_count(self) -> Size { @depth * length }

pub fn Sand.peak(self) -> Size { @columns.map(column => column.size).max() else 0 }

// How many columns there are from the wall to the last one that's higher than the beds were laid.
pub fn Sand.range_width(self) -> Size {
  claim result <= @columns.size and (result == 0 or @columns[result - 1].size > @depth)
  claim every x in result..@columns.size { @columns[x].size <= @depth }

  (@columns.find_last_where(column => column.size > @depth) else return 0) + 1
}

// How many cells of column x lie under a fault that has these heights. Past its tip, they all do.
fn footwall(columns: [List<Cell>], cuts: [Size], x: Size) -> Size {
  require x < columns.size

  if x < cuts.size { min(cuts[x], columns[x].size) } else { columns[x].size }
}

// What stays in the column after x, with the top of column x on it.
pub spec fn restacked(columns: [List<Cell>], cuts: [Size], x: Size) -> [Cell] {
  require x + 1 < columns.size

  (behind, ahead) = (columns[x], columns[x + 1])
  stays = if x + 1 < cuts.size { ahead[..min(cuts[x + 1], ahead.size)] } else { ahead }
  arrives = if x < cuts.size { behind[min(cuts[x], behind.size)..] } else { [] }
  stays + arrives
}

// Moves the wall in by one column. `cuts` gives the height of a fault in each column from the wall
// on. All that's above it moves one column along, and comes to rest on what's below it there.
pub fn Sand.slide(edit self, cuts: [Size]) {
  require max(cuts.size, 1) < @columns.size and footwall(@columns, cuts, 0) == 0
  claim @wall() == old @wall() + 1 and @depth == old @depth and @shaved == old @shaved
  claim every x, column in @columns { column == restacked(old @columns, cuts, x) }

  var moved = List<List<Cell>>(), carried = @columns[0][..]
  for x in 1..@columns.size {
    invariant moved.size == x - 1 and carried == @columns[x - 1][footwall(@columns, cuts, x - 1)..]
    invariant every cell: Cell {
      copies(moved, cell) + carried.count_of(cell) == copies(@columns[..x], cell)
    }

    cut = footwall(@columns, cuts, x)
    moved.push(@columns[x][..cut] + carried)
    carried = @columns[x][cut..]
  }

  @columns = moved
}

// Loose sand won't stand in a step that's more than this many cells high.
pub const steepest_step = 3

// Tumbles one cell off each step that's too steep.
pub fn Sand.slump(edit self) {
  claim @wall() == old @wall() and @depth == old @depth and @shaved == old @shaved
  claim @columns == slumped(old @columns)

  // It never stirs the inside of a column, which can only lose one cell to each side.
  claim every x, column in @columns { keeps_buried((old @columns)[x], column, 2) }

  // Sand that can stand is left alone, and any other ends up lower on the whole.
  claim if can_stand(old @columns) {
    @columns == old @columns
  } else {
    loftiness(@columns) < loftiness(old @columns)
  }

  for x in 1..@columns.size {
    invariant @columns == slumped_to(old @columns, x - 1)
    invariant every k in x..@columns.size { @columns[k] == (old @columns)[k] }
    invariant keeps_buried((old @columns)[x - 1], @columns[x - 1], 1)
    invariant every k in 0..x { keeps_buried((old @columns)[k], @columns[k], 2) }
    invariant if every k in 1..x { not is_steep(old @columns, k) } {
      @columns == old @columns
    } else {
      loftiness(@columns) < loftiness(old @columns)
    }

    step = @columns[x - 1].size - @columns[x].size
    if step > steepest_step { tumble(edit @columns, x - 1, x) }
    if -step > steepest_step { tumble(edit @columns, x, x - 1) }
  }
}

fn tumble(edit columns: List<List<Cell>>, from: Size, to: Size) {
  cell = columns[from].pop() else return
  columns[to].push(cell)
}

// Takes all but the lowest `height` cells of a column out of the box.
pub fn Sand.shave(edit self, x: Size, height: Size) {
  require x < @columns.size
  spec left = min(height, old @columns[x].size)
  claim @wall() == old @wall() and @depth == old @depth
  claim @columns[x] == (old @columns)[x][..left]
  claim @shaved == old @shaved + (old @columns)[x][left..]
  claim every other, column in @columns { other == x or column == (old @columns)[other] }

  if height >= @columns[x].size { return }
  @shaved.extend(@columns[x][height..])
  @columns[x].truncate(height)
}
