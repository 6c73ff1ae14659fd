// Counts each bed's cells, wherever they are now.
import ./beds { Bed, first_row, is_row_of }
import ./sand { Cell, Sand, cell_from, copies, home_row, length }
import ./sandbox { Sandbox }

pub data Tally { in_box: Int, shaved: Int }

// How many of these cells were laid in a bed.
spec fn count_from(beds: [Bed], bed: Size, cells: [Cell]) -> Int {
  cells.count(cell => is_row_of(beds, bed, home_row(cell)))
}

pub spec fn is_tally_of(box: Sandbox, bed: Size, counted: Tally) -> Bool {
  counted.in_box == box.sand.columns.sum(column => count_from(box.beds, bed, column))
    and counted.shaved == count_from(box.beds, bed, box.sand.shaved)
}

pub fn tally_all(box: Sandbox) -> List<Tally> {
  claim result.size == box.beds.size
  claim every bed, counted in result { is_tally_of(box, bed, counted) }
  claim every bed, counted in result {
    counted.in_box + counted.shaved == box.beds[bed].thickness * length
  }

  List.filled_by(box.beds.size, bed => tally(box, bed))
}

fn tally(box: Sandbox, bed: Size) -> Tally {
  require bed < box.beds.size
  claim is_tally_of(box, bed, result)

  // Every bed keeps its exact number of cells, counting any that were shaved off.
  claim result.in_box + result.shaved == box.beds[bed].thickness * length

  from = cell_from(0, first_row(box.beds, bed))
  to = cell_from(0, first_row(box.beds, bed + 1))
  proof all_are_found(box.sand, from, to)
  Tally {
    in_box: box.sand.columns.sum(column => count_between(column, from, to)),
    shaved: count_between(box.sand.shaved, from, to),
  }
}

fn count_between(cells: [Cell], from: Int, to: Int) -> Int {
  cells.count(cell => from <= cell < to)
}

// Each cell is in exactly one place, so widening the range by one finds one more.
proof fn all_are_found(sand: Sand, from: Cell, to: Cell) {
  require from <= to <= sand.depth * length
  claim sand.columns.sum(column => count_between(column, from, to))
      + count_between(sand.shaved, from, to)
    == to - from
  decreases to

  if from < to {
    all_are_found(sand, from, to - 1)
    widen_columns(sand.columns, from, to - 1)
  }
}

proof fn widen_columns(columns: [List<Cell>], from: Int, last: Cell) {
  require from <= last
  claim columns.sum(column => count_between(column, from, last + 1))
    == columns.sum(column => count_between(column, from, last)) + copies(columns, last)
  decreases columns.size

  if columns.size > 0 { widen_columns(columns[..columns.size - 1], from, last) }
}
