// Where cells are, in millimeters from the bottom left corner of the box, with y running up.
import shading { Vec2, vec2 }
import ./effort
import ./sand { Cell, Sand, home_column, home_row }

pub const column_mm: F32 = F32(effort.cell_width)
pub const box_mm: F32 = F32(sand.length) * column_mm

// The middle of a cell, whose column is counted from the end of the box and not from the wall.
pub fn middle(column: Int, row: Int) -> Vec2 {
  vec2((F32(column) + 0.5) * column_mm, F32(row) + 0.5)
}

pub fn home(cell: Cell) -> Vec2 { middle(home_column(cell), home_row(cell)) }

// The cell that a place is in, which may be outside the box.
pub fn column_and_row(place: Vec2) -> (Int, Int) {
  ((place.x / column_mm).floor().to_int_clamped(), place.y.floor().to_int_clamped())
}

// A cell's middle is in that cell, so no two cells are said to be at one place.
pub proof fn a_middle_is_in_its_cell(column: Int, row: Int) {
  require 0 <= column < sand.length and 0 <= row < 100_000
  claim column_and_row(middle(column, row)) == (column, row)

  // A middle is far enough from its cell's edges that rounding can't take it over one.
  prove F32(row) + 0.25 <= middle(column, row).y <= F32(row) + 0.75
  prove (middle(column, row).x / column_mm).floor() == F32(column)
}

// Every cell remembers its original position: its home is where it lies in a new box.
pub proof fn home_is_where_it_was_laid(depth: Size, x: Size, y: Size) {
  require x < sand.length and y < depth
  claim if Sand.new(depth) returns flat { identical(home(flat.columns[x][y]), middle(x, y)) }
}
