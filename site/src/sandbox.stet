// The experiment: beds of sand in a box, and a wall that pushes them.
import shading
import ./beds { Bed, bed_of_each_row, first_row }
import ./effort { Friction }
import ./paths { is_easiest }
import ./sand { Cell, Sand, home_row, length }
import ./slip { Slip }
import ./slopes { settled }

// The wall can move in by this many columns.
pub const full_travel = 150

const floor_friction = 36

// For each cell, `strengths` has the friction that it was laid with, and `slips` counts the times
// that it has slid over what was under it.
pub type Sandbox {
  pub readonly beds: List<Bed>,
  pub readonly sand: Sand,
  pub readonly slips: List<Size>,
  strengths: Frozen<List<Friction>>,
}
  claim @sand.depth == first_row(@beds, @beds.size)

// No two pours are quite alike, and the seed decides how this one's cells differ.
pub fn Sandbox.new(beds: [Bed], seed: u32) -> Sandbox {
  claim result.beds == beds

  rows = bed_of_each_row(beds)
  strengths = List<Friction>.filled_by(rows.size * length, cell => {
    flaw = (shading.random(Int(seed) * 65_536 + cell) * 5).to_int_clamped(0, 4) - 2
    beds[rows[home_row(cell)]].kind.friction + flaw
  })

  Sandbox {
    beds,
    sand: Sand.new(rows.size),
    slips: List.filled(strengths.size, 0),
    strengths: Frozen.of(strengths),
  }
}

// What's left of a friction after some slips. The first takes off the most.
fn worn(friction: Friction, slips: Size) -> Friction {
  claim result <= friction
  claim if slips == 0 { result == friction } else if friction >= 4 { result < friction }

  percent = 45 + 55 / (slips + 1)
  max(friction * percent / 100, 1)
}

// A fault never heals by slipping.
pub proof fn wear_only_weakens(friction: Friction, slips: Size, more_slips: Size) {
  require slips <= more_slips
  claim worn(friction, more_slips) <= worn(friction, slips)
}

// The friction under each cell. Where two kinds of sand meet, the weaker one gives way.
pub fn Sandbox.ground(self) -> List<List<Friction>> {
  @sand.columns.map(column => List<Friction>.filled_by(column.size, y => {
    below = if y == 0 { floor_friction } else { @strengths[column[y - 1]] }
    worn(min(@strengths[column[y]], below), @slips[column[y]])
  }))
}

// The slip that the next push will make.
pub fn Sandbox.next_slip(self) -> Slip { slip.easiest(@ground()) }

pub fn Sandbox.can_push(self) -> Bool { @sand.wall() < full_travel }

// Moves the wall in by one column, and returns the slip that made room for it.
pub fn Sandbox.push(edit self) -> Slip {
  require @can_push()
  claim is_easiest(old @ground(), result.path)
  claim @sand.wall() == old @sand.wall() + 1 and @beds == old @beds
  claim @sand.shaved == old @sand.shaved
  claim every x, column in @sand.columns {
    column == sand.restacked(old @sand.columns, result.cuts(), x)
  }

  claim @slips.size == old @slips.size and every cell, count in @slips {
    count == (old @slips)[cell] + soles(old @sand, result.cuts()).count_of(cell)
  }

  chosen = @next_slip()
  wear(edit @slips, soles(@sand, chosen.cuts()))
  @sand.slide(chosen.cuts())
  chosen
}

// The cells that lie directly on a fault.
fn soles(sand: Sand, cuts: [Size]) -> List<Cell> {
  List.filled_by(cuts.size, x => sand.columns[x][cuts[x]])
}

fn wear(edit slips: List<Size>, cells: [Cell]) {
  claim slips.size == old slips.size
  claim every cell, count in slips { count == (old slips)[cell] + cells.count_of(cell) }

  for sole in cells { slips[sole] += 1 }
}

// Whether two boxes differ only in where their cells are. Each has the same beds, and each cell has
// the same strength and wear.
pub spec fn has_same_cells(a: Sandbox, b: Sandbox) -> Bool {
  a.beds == b.beds and a.strengths == b.strengths and a.slips == b.slips
}

// Lets steep slopes slump a little.
pub fn Sandbox.settle(edit self) {
  claim @sand.columns == settled(old @sand.columns) and @sand.shaved == old @sand.shaved
  claim has_same_cells(self, old self)

  for _ in 0..3 { @sand.slump() }
}

// How many of its cells column x has left after a shave.
pub spec fn kept(columns: [List<Cell>], keeps: [Size], x: Int) -> Int {
  require 0 <= x < columns.size

  if x < keeps.size { min(keeps[x], columns[x].size) } else { columns[x].size }
}

// The cells that a shave takes from its first `count` columns.
pub spec fn shavings(columns: [List<Cell>], keeps: [Size], count: Int) -> [Cell] {
  require 0 <= count <= columns.size
  decreases count

  if count == 0 { return [] }
  shavings(columns, keeps, count - 1) + columns[count - 1][kept(columns, keeps, count - 1)..]
}

// Takes away all but the lowest cells of each column. `keeps` says how many, from the wall on.
pub fn Sandbox.shave(edit self, keeps: [Size]) {
  require keeps.size <= @sand.columns.size
  spec before = old @sand.columns
  claim @sand.columns.size == before.size
  claim every x, column in @sand.columns { column == before[x][..kept(before, keeps, x)] }
  claim @sand.shaved == old @sand.shaved + shavings(before, keeps, keeps.size)
  claim has_same_cells(self, old self)

  for x, keep in keeps { @sand.shave(x, keep) }
}
