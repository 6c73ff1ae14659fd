// How much work it takes to move sand along a slip path, one column at a time. The numbers were
// chosen so that ramps dip at about 30 degrees, as they do in a real box.

// A cell is this many times as wide as it's high.
pub const cell_width = 3

// Friction is counted in hundredths, and so is all the work here.
pub type Friction = Int where 1 <= it <= 100

// How many cells sand can be bent up, or down, before it jams.
pub data Slack { up: Size, down: Size }

// The friction under a cell, and the slack in the sand from there up. Rubble has no limit.
pub data Footing { friction: Friction, slack: Slack? = none }

// Each cell's footing, in columns from the wall to the far end.
pub type Ground = [List<Footing>]

// How many cells a path climbs from one column to the next.
pub const lowest_rise = -1
pub const highest_rise = 3
pub type Rise = Int where lowest_rise <= it <= highest_rise

// Sand sticks together as much as if this many more cells lay on it.
const cohesion = 8

// The wall grips the sand in this many columns, which makes it harder to bend there.
const grip_columns = 24

// Jammed sand is so much stiffer than any other that a path will go a long way to turn elsewhere.
const jam_stiffness = 1000

// The work of sliding cell y of column x, and all that's on it, up a rise into the next column.
pub fn slide_work(ground: Ground, x: Size, y: Size, rise: Rise) -> Int {
  require x < ground.size and y < ground[x].size

  load = ground[x].size - y
  rubbing = ground[x][y].friction * (load + cohesion) * (cell_width * cell_width + rise * rise)
  lifting = 100 * load * cell_width * rise
  rubbing + lifting
}

// Less friction under a cell always makes it easier to slide.
pub proof fn weaker_is_easier(ground: Ground, weaker: Ground, x: Size, y: Size, rise: Rise) {
  require x < ground.size and x < weaker.size and y < ground[x].size
  require weaker[x].size == ground[x].size and weaker[x][y].friction < ground[x][y].friction
  claim slide_work(weaker, x, y, rise) < slide_work(ground, x, y, rise)
}

// The sand from one cell up, which all has to shear if a path turns under it. `to_surface` is how
// much higher the top of the next column is than that cell.
pub type Overburden {
  turn_work: Int,
  jam_work: Int,
  slack: Slack?,
  to_surface: Int,
  is_at_far_end: Bool,
}

pub inline fn overburden(ground: Ground, x: Size, y: Size) -> Overburden {
  require x + 1 < ground.size and y < ground[x].size

  load = ground[x].size - y
  bulk = load * (load + 2 * cohesion)
  Overburden {
    turn_work: (18 + 3 * max(grip_columns - x, 0)) * bulk,
    jam_work: jam_stiffness * bulk,
    slack: ground[x][y].slack,
    to_surface: ground[x + 1].size - y,
    is_at_far_end: x + 2 == ground.size,
  }
}

// The work of shearing it, for a path that arrives by one rise and leaves by the next.
pub inline fn Overburden.bend_work(self, rise: Rise, next: Rise) -> Int {
  turning = if next == rise { 0 } else { @turn_work }
  slack = @slack else return turning

  // At a path's tip, the sand lands on top of the next column, however high or low that is.
  lift = if @is_at_far_end or @to_surface < next { @to_surface } else { next }
  jammed = if lift > rise { lift - rise - slack.up } else { rise - lift - slack.down }
  if jammed > 0 { turning + jammed * @jam_work } else { turning }
}

// The work at a path's tip. There's none at the surface, but a path that meets the far end has to
// force its sand straight up.
pub fn tip_work(ground: Ground, x: Size, y: Size) -> Int {
  require x < ground.size

  load = max(ground[x].size - y, 0)
  10_000 * load * (load + cohesion)
}
