// Where cells are, in millimeters from the bottom left corner of the box, with y running up.
import shading { Vec2, vec2 }
import ./effort
import ./sand { Cell, home_column, home_row }

pub const column_mm: F32 = F32(effort.cell_width)
pub const box_mm: F32 = F32(sand.length) * column_mm

// The middle of a cell, whose column is counted from the end of the box and not from the wall.
pub fn middle(column: Int, row: Int) -> Vec2 {
  vec2((F32(column) + 0.5) * column_mm, F32(row) + 0.5)
}

pub fn home(cell: Cell) -> Vec2 { middle(home_column(cell), home_row(cell)) }

// The cell that a place is in, which may be outside the box.
pub fn column_and_row(place: Vec2) -> (Int, Int) {
  ((place.x / column_mm).floor().to_int_clamped(), place.y.floor().to_int_clamped())
}
