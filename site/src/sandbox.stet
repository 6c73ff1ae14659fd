// The experiment: beds of sand in a box, and a wall that pushes them.
import shading
import ./beds { Bed, Kind, bed_of_each_row, first_row, is_row_of }
import ./effort { Footing, Friction }
import ./folds
import ./paths { is_easiest, work_from }
import ./sand { Cell, Sand, home_column, home_row, is_only_at, length }
import ./slip { Slip }
import ./slopes { settled }

// The wall can move in by this many columns.
pub const full_travel = 150

const floor_friction = 36

// For each cell, `strengths` has its friction before any wear, and `slips` counts the times that it
// has slid over what was under it. `laying` decides the flaw at each place. `beds` are as they were
// laid, and `wet` says which of them are wet now.
pub type Sandbox {
  pub readonly beds: List<Bed>,
  pub readonly wet: List<Bool>,
  pub readonly laying: u32,
  pub readonly sand: Sand,
  pub readonly slips: List<Size>,
  strengths: Frozen<List<Friction>>,
}
  claim @sand.depth == first_row(@beds, @beds.size)
  claim @slips.size == @sand.depth * length and @strengths.size == @slips.size
  claim @wet.size == @beds.size
  // Each cell is as strong as its bed's kind, or as a slippery one while that bed is wet, give or
  // take the flaw that this laying has there.
  claim every cell, strength in @strengths { is_strength_of(@beds, @wet, @laying, cell, strength) }

spec fn is_strength_of(beds: [Bed], wet: [Bool], laying: u32, cell: Cell, strength: Int) -> Bool {
  any index, bed in beds {
    kind = if wet.get(index) == true { Kind.slippery } else { bed.kind }
    is_row_of(beds, index, home_row(cell)) and strength == kind.friction + flaw(laying, cell)
  }
}

// No two layings are quite alike. A flaw belongs to the place, whichever bed is laid there.
fn flaw(laying: u32, cell: Cell) -> Int {
  claim result.abs() <= 2

  (shading.random(Int(laying) * 65_536 + cell) * 5).to_int_clamped(0, 4) - 2
}

fn strengths_of(beds: [Bed], wet: [Bool], laying: u32) -> Frozen<List<Friction>> {
  require wet.size == beds.size

  rows = bed_of_each_row(beds)
  Frozen.of(List<Friction>.filled_by(rows.size * length, cell => {
    bed = rows[home_row(cell)]
    kind = if wet[bed] { Kind.slippery } else { beds[bed].kind }
    kind.friction + flaw(laying, cell)
  }))
}

pub fn Sandbox.new(beds: [Bed], laying: u32) -> Sandbox {
  claim result.beds == beds and result.sand == Sand.new(first_row(beds, beds.size))
  claim result.laying == laying and not result.wet.has(true)
  claim every count in result.slips { count == 0 }

  wet = List.filled(beds.size, false)
  strengths = strengths_of(beds, wet, laying)
  Sandbox {
    beds,
    wet,
    laying,
    sand: Sand.new(first_row(beds, beds.size)),
    slips: List.filled(strengths.size, 0),
    strengths,
  }
}

// Whether every cell is in the box, just where it was laid, dry, and has never slipped.
pub spec fn is_as_laid(box: Sandbox) -> Bool {
  box.sand.wall() == 0
    and box.sand.shaved.is_empty()
    and not box.wet.has(true)
    and box.slips.all(count => count == 0)
    and every x, column in box.sand.columns {
      column.size == box.sand.depth
        and every y, cell in column { home_column(cell) == x and home_row(cell) == y }
    }
}

// Whether two boxes hold the same beds, with the same flaws.
pub spec fn is_same_laying(a: Sandbox, b: Sandbox) -> Bool {
  a.beds == b.beds and a.laying == b.laying
}

// Whether they also have the same beds wet, and each cell is as strong in one as in the other.
pub spec fn is_as_strong(a: Sandbox, b: Sandbox) -> Bool {
  is_same_laying(a, b) and a.wet == b.wet and a.strengths == b.strengths
}

// In one laying, the same beds with the same ones wet are just as strong, cell for cell.
pub proof fn same_beds_are_alike(a: Sandbox, b: Sandbox) {
  require is_same_laying(a, b) and a.wet == b.wet
  claim is_as_strong(a, b)

  prove every cell, strength in a.strengths { strength == b.strengths[cell] } by {
    rows_are_in_one_bed(a.beds, home_row(cell))
  }
}

proof fn rows_are_in_one_bed(beds: [Bed], row: Int) {
  claim every index in 0..beds.size {
    every other in 0..beds.size {
      if is_row_of(beds, index, row) and is_row_of(beds, other, row) { index == other }
    }
  }
}

// The box as it was before anything was pushed, shaved or wetted.
pub fn Sandbox.as_laid(self) -> Sandbox {
  claim is_as_laid(result) and is_same_laying(result, self)

  Sandbox.new(@beds, @laying)
}

// What a bed is called now: "wet", or else the kind that it was laid as.
pub fn Sandbox.kind_name(self, bed: Size) -> Text {
  if @wet[bed] { "wet" } else { @beds[bed].kind.name }
}

// Whether wetting or drying one bed left `after` where there was `before`. No cell has moved or
// changed its wear, and the water hasn't spread.
pub spec fn is_wetted_from(after: Sandbox, before: Sandbox, bed: Size, is_wet: Bool) -> Bool {
  is_same_laying(after, before)
    and after.sand == before.sand
    and after.slips == before.slips
    and every other, was_wet in before.wet {
      after.wet[other] == (if other == bed { is_wet } else { was_wet })
    }
}

// Wets or dries all of a bed's cells, wherever they've got to.
pub fn Sandbox.set_wet(edit self, bed: Size, is_wet: Bool) {
  require bed < @beds.size and @beds[bed].can_be_wet()
  claim is_wetted_from(self, old self, bed, is_wet)

  @wet[bed] = is_wet
  @strengths = strengths_of(@beds, @wet, @laying)
}

// Each cell of a wet bed is exactly as strong as it is in any box of that laying that has a
// slippery bed there.
pub proof fn wet_is_slippery(box: Sandbox, bed: Size, other: Sandbox, slippery: Size, cell: Cell) {
  require is_row_of(box.beds, bed, home_row(cell)) and box.wet[bed]
  require is_row_of(other.beds, slippery, home_row(cell)) and other.beds[slippery].kind is :slippery
  require other.laying == box.laying
  claim box.strengths[cell] == other.strengths[cell]
}

// Each cell of a dry bed is exactly as strong as it was laid, whatever is wet or has been.
pub proof fn dry_is_as_laid(box: Sandbox, bed: Size, cell: Cell) {
  require is_row_of(box.beds, bed, home_row(cell)) and not box.wet[bed]
  claim box.strengths[cell] == Sandbox.new(box.beds, box.laying).strengths[cell]
}

// Water never makes a cell stronger, and never changes one of another bed.
pub proof fn water_only_weakens_its_bed(after: Sandbox, before: Sandbox, bed: Size, cell: Cell) {
  require is_wetted_from(after, before, bed, true) and cell < before.strengths.size
  claim after.strengths[cell] <= before.strengths[cell]
  claim is_row_of(before.beds, bed, home_row(cell))
    or after.strengths[cell] == before.strengths[cell]

  rows_are_in_one_bed(before.beds, home_row(cell))
}

// What's left of a friction after some slips. The first takes off the most.
fn worn(friction: Friction, slips: Size) -> Friction {
  claim result <= friction
  claim if slips == 0 { result == friction } else if friction >= 4 { result < friction }

  percent = 45 + 55 / (slips + 1)
  max(friction * percent / 100, 1)
}

// A fault never heals by slipping.
pub proof fn wear_only_weakens(friction: Friction, slips: Size, more_slips: Size) {
  require slips <= more_slips
  claim worn(friction, more_slips) <= worn(friction, slips)
}

// The friction that there'd be under a cell if it had never slipped. Where two kinds of sand meet,
// the weaker one gives way.
pub spec fn unworn(box: Sandbox, x: Size, y: Size) -> Friction {
  require x < box.sand.columns.size and y < box.sand.columns[x].size

  column = box.sand.columns[x]
  is_only_at(box.sand, x, y)
  if y == 0 { return min(box.strengths[column[0]], floor_friction) }
  is_only_at(box.sand, x, y - 1)
  min(box.strengths[column[y]], box.strengths[column[y - 1]])
}

// The friction under each cell and the slack above it, which are all that the next push is chosen
// on.
pub fn Sandbox.ground(self) -> List<List<Footing>> {
  claim result.size == @sand.columns.size and every x, column in @sand.columns {
    result[x].size == column.size and every y, cell in column {
      result[x][y].friction == worn(unworn(self, x, y), @slips[cell])
    }
  }

  // Wherever a cell has got to, it's weakened just if it has slipped.
  claim every x, column in @sand.columns {
    every y, cell in column {
      (result[x][y].friction < unworn(self, x, y)) == (@slips[cell] > 0)
    }
  }

  List.filled_by(@sand.columns.size, x => {
    (column, slacks) = (@sand.columns[x], folds.slacks(@sand, x))
    List.filled_by(column.size, y => {
      below = if y == 0 { floor_friction } else { @strengths[column[y - 1]] }
      friction = worn(min(@strengths[column[y]], below), @slips[column[y]])
      Footing { friction, slack: slacks[y] }
    })
  })
}

// The slip that the next push will make.
pub fn Sandbox.next_slip(self) -> Slip {
  claim is_easiest(@ground(), result.path) and result.work == work_from(@ground(), result.path, 0)

  slip.easiest(@ground())
}

pub fn Sandbox.can_push(self) -> Bool { @sand.wall() < full_travel }

// Whether the cell at a place lies directly on a fault.
spec fn is_on(cuts: [Size], x: Size, y: Size) -> Bool { x < cuts.size and y == cuts[x] }

// Whether `later` has the cells of `earlier`, with one more slip for each that lay on this fault.
pub spec fn is_worn_by(later: Sandbox, earlier: Sandbox, cuts: [Size]) -> Bool {
  is_same_laying(later, earlier) and every x, column in earlier.sand.columns {
    every y, cell in column {
      cell < later.slips.size and later.slips[cell] == earlier.slips[cell] + Int(is_on(cuts, x, y))
    }
  }
}

// Each slip weakens its path. This follows any cell from its place before a slip to its place at
// any time before the next one, and compares the friction that each push is chosen on.
pub proof fn a_slip_weakens_its_path(
  earlier: Sandbox,
  later: Sandbox,
  cuts: [Size],
  from: (Size, Size),
  to: (Size, Size),
) {
  require is_worn_by(later, earlier, cuts)
  require from.0 < earlier.sand.columns.size and from.1 < earlier.sand.columns[from.0].size
  require to.0 < later.sand.columns.size and to.1 < later.sand.columns[to.0].size

  spec cell = earlier.sand.columns[from.0][from.1]

  require later.sand.columns[to.0][to.1] == cell

  spec has_slipped = is_on(cuts, from.0, from.1)
  spec was = earlier.ground()[from.0][from.1].friction
  spec now = later.ground()[to.0][to.1].friction
  spec unworn_was = unworn(earlier, from.0, from.1)
  spec unworn_now = unworn(later, to.0, to.1)

  // A cell on the path is weaker than fresh sand would be, whatever it has come to lie on.
  claim if has_slipped { now < unworn_now }

  // No cell gets stronger unless it has come to lie on something stronger, and a first slip tells.
  claim if unworn_now <= unworn_was {
    now <= was and if has_slipped and earlier.slips[cell] == 0 { now < was }
  }

  // Off the path, nothing is worn.
  claim if not has_slipped and unworn_now == unworn_was { now == was }

  wear_only_weakens(unworn_now, earlier.slips[cell], later.slips[cell])
}

// Moves the wall in by one column, and returns the slip that made room for it.
pub fn Sandbox.push(edit self) -> Slip {
  require @can_push()
  claim is_easiest(old @ground(), result.path) and result == old @next_slip()
  claim @sand.wall() == old @sand.wall() + 1 and @beds == old @beds
  claim @sand.shaved == old @sand.shaved and is_worn_by(self, old self, result.cuts())
  claim is_as_strong(self, old self)
  claim every x, column in @sand.columns {
    column == sand.restacked(old @sand.columns, result.cuts(), x)
  }

  claim @slips.size == old @slips.size and every cell, count in @slips {
    count == (old @slips)[cell] + soles(old @sand, result.cuts()).count_of(cell)
  }

  chosen = @next_slip()
  on_path = soles(@sand, chosen.cuts())
  prove every x, column in @sand.columns {
    every y, cell in column {
      cell < @slips.size and on_path.count_of(cell) == Int(is_on(chosen.cuts(), x, y))
    }
  } by {
    count_among_soles(@sand, chosen.cuts(), on_path, x, y)
  }

  wear(edit @slips, on_path)
  @sand.slide(chosen.cuts())
  chosen
}

// The cells that lie directly on a fault.
fn soles(sand: Sand, cuts: [Size]) -> List<Cell> {
  claim result.size == cuts.size and every x, y in cuts { result[x] == sand.columns[x][y] }

  List.filled_by(cuts.size, x => sand.columns[x][cuts[x]])
}

// A cell is in one place, so it's among a fault's soles once or not at all.
proof fn count_among_soles(sand: Sand, cuts: [Size], cells: [Cell], x: Size, y: Size) {
  require x < sand.columns.size and y < sand.columns[x].size
  require cells.size <= cuts.size <= sand.columns.size
  require every k, cell in cells { sand.columns[k].get(cuts[k]) == cell }
  claim cells.count_of(sand.columns[x][y]) == Int(x < cells.size and y == cuts[x])
  decreases cells.size

  is_only_at(sand, x, y)
  if cells.size > 0 { count_among_soles(sand, cuts, cells[..cells.size - 1], x, y) }
}

fn wear(edit slips: List<Size>, cells: [Cell]) {
  claim slips.size == old slips.size
  claim every cell, count in slips { count == (old slips)[cell] + cells.count_of(cell) }

  for sole in cells { slips[sole] += 1 }
}

// Whether two boxes differ only in where their cells are. Each has the same beds, and each cell has
// the same strength and wear.
spec fn has_same_cells(a: Sandbox, b: Sandbox) -> Bool { is_as_strong(a, b) and a.slips == b.slips }

// Lets steep slopes slump a little.
pub fn Sandbox.settle(edit self) {
  claim @sand.columns == settled(old @sand.columns) and @sand.shaved == old @sand.shaved
  claim has_same_cells(self, old self)

  for _ in 0..3 { @sand.slump() }
}

// How many of its cells column x has left after a shave.
spec fn height_left(columns: [List<Cell>], heights: [Size], x: Int) -> Int {
  require 0 <= x < columns.size

  if x < heights.size { min(heights[x], columns[x].size) } else { columns[x].size }
}

// The cells that a shave takes from its first `count` columns.
spec fn shavings(columns: [List<Cell>], heights: [Size], count: Int) -> [Cell] {
  require 0 <= count <= columns.size
  decreases count

  if count == 0 { return [] }
  shavings(columns, heights, count - 1)
    + columns[count - 1][height_left(columns, heights, count - 1)..]
}

// Whether a shave left `after` where there was `before`.
pub spec fn is_shaved_from(after: Sandbox, before: Sandbox, heights: [Size]) -> Bool {
  columns = before.sand.columns
  has_same_cells(after, before)
    and heights.size <= columns.size == after.sand.columns.size
    and after.sand.shaved == before.sand.shaved + shavings(columns, heights, heights.size)
    and every x, column in after.sand.columns {
      column == columns[x][..height_left(columns, heights, x)]
    }
}

// Takes away all but the lowest cells of each column. `heights` says how many, from the wall on.
pub fn Sandbox.shave(edit self, heights: [Size]) {
  require heights.size <= @sand.columns.size
  claim is_shaved_from(self, old self, heights)

  for x, height in heights { @sand.shave(x, height) }
}
