// How much work it takes to move sand along a slip path, one column at a time. The numbers were
// chosen so that ramps dip at about 30 degrees, as they do in a real box.

// A cell is this many times as wide as it's high.
pub const cell_width = 3

// Friction is counted in hundredths, and so is all the work here.
pub type Friction = Int where 1 <= it <= 100

// The friction under each cell, in columns from the wall to the far end.
pub type Ground = [List<Friction>]

// How many cells a path climbs from one column to the next.
pub const lowest_rise = -1
pub const highest_rise = 3
pub type Rise = Int where lowest_rise <= it <= highest_rise

// Sand sticks together as much as if this many more cells lay on it.
const cohesion = 8

// The wall grips the sand in this many columns, which makes it harder to bend there.
const grip_columns = 24

// The work of sliding cell y of column x, and all that's on it, up a rise into the next column.
pub fn slide_work(ground: Ground, x: Size, y: Size, rise: Rise) -> Int {
  require x < ground.size and y < ground[x].size

  load = ground[x].size - y
  rubbing = ground[x][y] * (load + cohesion) * (cell_width * cell_width + rise * rise)
  lifting = 100 * load * cell_width * rise
  rubbing + lifting
}

// Less friction under a cell always makes it easier to slide.
pub proof fn weaker_is_easier(ground: Ground, weaker: Ground, x: Size, y: Size, rise: Rise) {
  require x < ground.size and x < weaker.size and y < ground[x].size
  require weaker[x].size == ground[x].size and weaker[x][y] < ground[x][y]
  claim slide_work(weaker, x, y, rise) < slide_work(ground, x, y, rise)
}

// The work of a turn under cell y of column x, where all the sand above has to shear.
pub fn bend_work(ground: Ground, x: Size, y: Size) -> Int {
  require x < ground.size and y < ground[x].size

  load = ground[x].size - y
  stiffness = 18 + 3 * max(grip_columns - x, 0)
  stiffness * load * (load + 2 * cohesion)
}

// The work at a path's tip. There's none at the surface, but a path that meets the far end has to
// force its sand straight up.
pub fn tip_work(ground: Ground, x: Size, y: Size) -> Int {
  require x < ground.size

  load = max(ground[x].size - y, 0)
  10_000 * load * (load + cohesion)
}
