// The sand is shown twice: in the box as it is now, and in a strip as it was laid.
import shading { Vec2 }
import ./camera { Camera, Projection }
import ./sand { Cell, Sand, cell_from, home_column, home_row, length }

pub type Panel = box | strip

// The panel that a pixel is in, or nearest to.
pub fn panel_at(camera: Camera, pixel: Vec2) -> Panel {
  if pixel.y < camera.on_box().origin.y + 30 { :box } else { :strip }
}

pub fn Panel.view(self, camera: Camera) -> Projection {
  if self is :box { camera.on_box() } else { camera.on_strip() }
}

// The column is counted from the end of the box.
pub fn Panel.cell_at(self, sand: Sand, column: Int, row: Int) -> Cell? {
  spec x = column - sand.wall()
  claim if self is :box {
    if 0 <= x < sand.columns.size and 0 <= row < sand.columns[x].size {
      result == sand.columns[x][row]
    } else {
      result is none
    }
  }

  claim if self is :strip {
    every cell: Cell {
      (result == cell)
        == (cell < sand.depth * length and home_column(cell) == column and home_row(cell) == row)
    }
  }

  match self {
    :box => (try sand.columns.get(column - sand.wall())).get(row)
    :strip => if 0 <= column < length and 0 <= row < sand.depth {
      cell_from(column, row)
    } else {
      none
    }
  }
}
