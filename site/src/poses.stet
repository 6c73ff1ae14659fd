// How each cell is drawn. A cell leans to meet the cells that it was laid between, so that a folded
// bed is a smooth band and not a staircase.
import shading { Vec2 }
import ./places { column_mm }
import ./sand { Cell, Sand, is_only_at, length }

// A cell's middle, and how much higher its bed is in the column on each side.
pub data Pose { at: Vec2, left: F32 = 0, right: F32 = 0 }

// Each cell's pose, or none if it has been shaved off.
pub type Poses = List<Pose?>

// Whether the cell in row y of column x is said to be there.
spec fn is_posed(poses: Poses, sand: Sand, x: Size, y: Size) -> Bool {
  require x < sand.columns.size and y < sand.columns[x].size

  poses.get(sand.columns[x][y]) is some(some(pose))
    and identical(pose.at, places.middle(sand.wall() + x, y))
}

// Whether each cell in the box is said to be just where it is, and each shaved one to be nowhere.
pub spec fn are_true(poses: Poses, sand: Sand) -> Bool {
  poses.size == sand.depth * length
    and (every x, column in sand.columns {
      every y in 0..column.size { is_posed(poses, sand, x, y) }
    })
    and every cell in sand.shaved { poses.get(cell) is some(none) }
}

// Each cell is in the box or among the shavings, so that leaves none out.
pub proof fn only_shavings_are_nowhere(poses: Poses, sand: Sand, cell: Cell) {
  require are_true(poses, sand) and cell < poses.size
  claim (poses[cell] is none) == sand.shaved.has(cell)
}

pub fn of_all(sand: Sand) -> Poses {
  claim are_true(result, sand)

  var poses = Poses.filled(sand.cell_count(), none)
  for x, column in sand.columns {
    for y, cell in column {
      invariant every k in 0..x {
        every j in 0..sand.columns[k].size { is_posed(poses, sand, k, j) }
      }

      invariant every j in 0..y { is_posed(poses, sand, x, j) }
      invariant every other in sand.shaved { poses.get(other) is some(none) }

      poses[cell] = Pose { at: places.middle(sand.wall() + x, y) }
    }
  }

  for x in 0..sand.columns.size { lean_column(edit poses, sand, x) }
  poses
}

// The top cell follows the surface, and one that's under a fault or in rubble follows the cell
// above it. Any other turns toward its own bed, but gently enough not to poke through that cell.
fn lean_column(edit poses: Poses, sand: Sand, x: Size) {
  proved require are_true(poses, sand)
  claim are_true(poses, sand)

  column = sand.columns[x]
  var left = surface_step(sand, x, x - 1), right = surface_step(sand, x, x + 1)
  for y, cell in reverse column {
    at = places.middle(sand.wall() + x, y)
    if column.get(y + 1) == cell + length {
      (to_left, to_right) = (bed_step(poses, cell, at, -1), bed_step(poses, cell, at, 1))
      left = (to_left else -(to_right else -left)).clamp(left - 1, left + 1)
      right = (to_right else -(to_left else -right)).clamp(right - 1, right + 1)
    }

    poses[cell] = Pose { at, left, right }
  }
}

const steepest: F32 = 7

fn surface_step(sand: Sand, x: Size, beside: Int) -> F32 {
  neighbor = sand.columns.get(beside) else return 0
  F32(neighbor.size - sand.columns[x].size).clamp(-steepest, steepest)
}

// How much higher a cell's old neighbor on one side is, unless the two have parted.
fn bed_step(poses: Poses, cell: Cell, at: Vec2, side: Int) -> F32? {
  neighbor = (try (try poses.get(cell + side))).at
  rise = neighbor.y - at.y
  if neighbor.x == at.x + F32(side) * column_mm and rise.abs() <= steepest { rise } else { none }
}
