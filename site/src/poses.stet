// How each cell is drawn. A cell leans to meet the cells that it was laid between, so that a folded
// bed is a smooth band and not a staircase.
import shading { Vec2 }
import ./places { column_mm }
import ./sand { Cell, Sand, length }

// A cell's middle, and how much higher its bed is in the column on each side.
pub data Pose { at: Vec2, left: F32 = 0, right: F32 = 0 }

// Each cell's pose, or none if it has been shaved off.
pub type Poses = List<Pose?>

pub fn of_all(sand: Sand) -> Poses {
  var poses = Poses.filled(sand.cell_count(), none)
  for x, column in sand.columns {
    for y, cell in column { poses[cell] = Pose { at: places.middle(sand.wall() + x, y) } }
  }

  for x in 0..sand.columns.size { lean_column(edit poses, sand, x) }
  poses
}

// The top cell follows the surface, and one that's under a fault or in rubble follows the cell
// above it. Any other turns toward its own bed, but gently enough not to poke through that cell.
fn lean_column(edit poses: Poses, sand: Sand, x: Size) {
  column = sand.columns[x]
  var left = surface_step(sand, x, x - 1), right = surface_step(sand, x, x + 1)
  for y, cell in reverse column {
    at = places.middle(sand.wall() + x, y)
    if column.get(y + 1) == cell + length {
      (to_left, to_right) = (bed_step(poses, cell, at, -1), bed_step(poses, cell, at, 1))
      left = (to_left else -(to_right else -left)).clamp(left - 1, left + 1)
      right = (to_right else -(to_left else -right)).clamp(right - 1, right + 1)
    }

    poses[cell] = Pose { at, left, right }
  }
}

const steepest: F32 = 7

fn surface_step(sand: Sand, x: Size, beside: Int) -> F32 {
  neighbor = sand.columns.get(beside) else return 0
  F32(neighbor.size - sand.columns[x].size).clamp(-steepest, steepest)
}

// How much higher a cell's old neighbor on one side is, unless the two have parted.
fn bed_step(poses: Poses, cell: Cell, at: Vec2, side: Int) -> F32? {
  neighbor = (try (try poses.get(cell + side))).at
  rise = neighbor.y - at.y
  if neighbor.x == at.x + F32(side) * column_mm and rise.abs() <= steepest { rise } else { none }
}
