// Finds the easiest path for sand to slip along. There are far too many paths to try each one, so
// this works back from the far end, and notes the least work that's left from each place.
import ./effort {
  Ground, Overburden, Rise, highest_rise, lowest_rise, overburden, slide_work, tip_work,
}
import ./paths { is_easiest, is_path, is_tip, rise_into, work_from }

pub data Slip { path: List<Size>, work: Int }

// The path without its tip, which is its height in each column that has sand to move.
pub fn Slip.cuts(self) -> [Size] {
  claim result.size == @path.size - 1 and result.is_prefix_of(@path)

  @path[..@path.size - 1]
}

pub fn easiest(ground: Ground) -> Slip {
  require ground.size > 0
  claim is_easiest(ground, result.path) and result.work == work_from(ground, result.path, 0)

  table = work_table(ground)
  var path: List<Size> = [0], x: Size = 0, y: Size = 0, rise: Rise = 0
  while x < ground.size - 1 and y < ground[x].size {
    invariant path.size == x + 1 and path[0] == 0 and path[x] == y and rise == rise_into(path, x)
    invariant every k in 0..x { is_best_step(ground, path, k) }

    rise = next_rise(ground, table[x + 1], x, y, rise)
    (x, y) = (x + 1, y + rise)
    path.push(y)
  }

  proof best_steps_take_least(ground, path, 0)
  prove every other: List<Size> {
    if is_path(ground, other) { least(ground, 0, 0, 0) <= work_from(ground, other, 0) }
  } by {
    if is_path(ground, other) { none_takes_less(ground, other, 0) }
  }

  Slip { path, work: work_left(ground, table[0], 0, 0, 0) }
}

// A column's notes have a slot for each of its cells, and each rise by which a path can arrive
// there.
const rise_count = highest_rise - lowest_rise + 1

fn slot(y: Size, rise: Rise) -> Int { y * rise_count + rise - lowest_rise }

fn work_table(ground: Ground) -> List<List<Int>> {
  proved require ground.size > 0
  claim result.size == ground.size and every x, notes in result { are_right(ground, notes, x) }

  var table = List.filled(ground.size, List<Int>())
  for x in reverse 0..ground.size - 1 {
    // Each column's notes need only the next column's, which are already right.
    invariant every k in x + 1..ground.size { are_right(ground, table[k], k) }

    table[x] = column_notes(ground, table[x + 1], x)
  }

  table
}

fn column_notes(ground: Ground, ahead: [Int], x: Size) -> List<Int> {
  proved require x + 1 < ground.size and are_right(ground, ahead, x + 1)
  claim are_right(ground, result, x)

  var notes = List.filled(ground[x].size * rise_count, 0)
  for y in 0..ground[x].size {
    invariant notes.size == ground[x].size * rise_count
    invariant every k in 0..y {
      every r: Rise { is_noted(ground, notes, x, k, r) }
    }

    fork = fork_at(ground, ahead, x, y)
    for rise in lowest_rise..=highest_rise {
      invariant notes.size == ground[x].size * rise_count
      invariant every k in 0..y {
        every r: Rise { is_noted(ground, notes, x, k, r) }
      }

      invariant every r in lowest_rise..rise { is_noted(ground, notes, x, y, r) }

      (next, work) = fork.best_turn(rise)
      prove work == least_by(ground, x, y, rise, next)
      prove least(ground, x, y, rise) == least_by(ground, x, y, rise, next)
      notes[slot(y, rise)] = work
    }
  }

  notes
}

// The least work that's left for a path that arrives at this place by this rise.
fn work_left(ground: Ground, notes: [Int], x: Size, y: Size, rise: Rise) -> Int {
  proved require x < ground.size and are_right(ground, notes, x)
  claim result == least(ground, x, y, rise)

  if x == ground.size - 1 or y >= ground[x].size { return tip_work(ground, x, y) }
  notes[slot(y, rise)]
}

// The rise by which such a path should leave.
fn next_rise(ground: Ground, ahead: [Int], x: Size, y: Size, rise: Rise) -> Rise {
  proved require x < ground.size and not is_tip(ground, x, y) and are_right(ground, ahead, x + 1)
  claim -1 <= result - rise <= 1 and y + result >= 0
  claim least(ground, x, y, rise) == least_by(ground, x, y, rise, result)

  fork_at(ground, ahead, x, y).best_turn(rise).0
}

// The ways on from a cell. For each rise from `lowest` up, `onward` has the work of sliding by it,
// and the least that's left after that. A push makes one for every cell, so it's all inline.
type Fork { above: Overburden, lowest: Rise, onward: [Int; rise_count] }

inline fn fork_at(ground: Ground, ahead: [Int], x: Size, y: Size) -> Fork {
  proved require x + 1 < ground.size and y < ground[x].size and are_right(ground, ahead, x + 1)
  claim result.lowest == max(lowest_rise, -y) and identical(result.above, overburden(ground, x, y))
  claim every next in result.lowest..=highest_rise {
    result.onward[next - lowest_rise]
      == slide_work(ground, x, y, next) + least(ground, x + 1, y + next, next)
  }

  lowest = max(lowest_rise, -y)
  var onward = [0; rise_count]
  for next in lowest..=highest_rise {
    rest = work_left(ground, ahead, x + 1, y + next, next)
    onward[next - lowest_rise] = slide_work(ground, x, y, next) + rest
  }

  Fork { above: overburden(ground, x, y), lowest, onward }
}

inline fn Fork.work(self, rise: Rise, next: Rise) -> Int {
  @above.bend_work(rise, next) + @onward[next - lowest_rise]
}

// The rise by which a path should leave if it arrives by this one, and the work that's then left.
// It has to level out if it has come down to the floor.
inline fn Fork.best_turn(self, rise: Rise) -> (Rise, Int) {
  spec lowest = max(rise - 1, @lowest)
  spec highest = max(min(rise + 1, highest_rise), @lowest)
  claim lowest <= result.0 <= highest
  claim result.1 == @work(rise, result.0)
  claim every next in lowest..=highest { result.1 <= @work(rise, next) }

  if rise < @lowest { return (@lowest, @work(rise, @lowest)) }
  var best = rise, work = @work(rise, rise)
  if rise < highest_rise {
    climbing = @work(rise, rise + 1)
    if climbing < work { (best, work) = (rise + 1, climbing) }
  }

  if rise > @lowest {
    diving = @work(rise, rise - 1)
    if diving < work { (best, work) = (rise - 1, diving) }
  }

  (best, work)
}

// ## Why that finds the easiest path

// The least work that's left for a path that arrives at this place by this rise.
spec fn least(ground: Ground, x: Size, y: Size, rise: Rise) -> Int {
  require x < ground.size
  decreases 2 * (ground.size - x) + 1

  if is_tip(ground, x, y) { return tip_work(ground, x, y) }
  lowest = max(max(rise - 1, lowest_rise), -y)
  min(
    min(least_by(ground, x, y, rise, lowest), least_by(ground, x, y, rise, max(rise, lowest))),
    least_by(ground, x, y, rise, min(rise + 1, highest_rise)),
  )
}

// The same, if it leaves by the rise `next`.
spec fn least_by(ground: Ground, x: Size, y: Size, rise: Rise, next: Rise) -> Int {
  require x < ground.size and not is_tip(ground, x, y) and y + next >= 0
  decreases 2 * (ground.size - x)

  bending = overburden(ground, x, y).bend_work(rise, next)
  bending + slide_work(ground, x, y, next) + least(ground, x + 1, y + next, next)
}

spec fn is_noted(ground: Ground, notes: [Int], x: Size, y: Size, rise: Rise) -> Bool {
  require x < ground.size and not is_tip(ground, x, y) and notes.size == ground[x].size * rise_count

  notes[slot(y, rise)] == least(ground, x, y, rise)
}

spec fn are_right(ground: Ground, notes: [Int], x: Size) -> Bool {
  require x < ground.size

  x == ground.size - 1
    or (notes.size == ground[x].size * rise_count and every y in 0..ground[x].size {
      every rise: Rise { is_noted(ground, notes, x, y, rise) }
    })
}

spec fn is_best_step(ground: Ground, path: [Size], x: Size) -> Bool {
  require x + 1 < path.size <= ground.size

  (y, rise, next) = (path[x], rise_into(path, x), rise_into(path, x + 1))
  not is_tip(ground, x, y)
    and lowest_rise <= rise <= highest_rise
    and lowest_rise <= next <= highest_rise
    and -1 <= next - rise <= 1
    and least(ground, x, y, rise) == least_by(ground, x, y, rise, next)
}

proof fn none_takes_less(ground: Ground, path: [Size], x: Size) {
  require is_path(ground, path) and x < path.size
  claim least(ground, x, path[x], rise_into(path, x)) <= work_from(ground, path, x)
  decreases path.size - x

  if x + 1 < path.size { none_takes_less(ground, path, x + 1) }
}

proof fn best_steps_take_least(ground: Ground, path: [Size], x: Size) {
  require is_path(ground, path) and x < path.size
  require every k in 0..path.size - 1 { is_best_step(ground, path, k) }
  claim least(ground, x, path[x], rise_into(path, x)) == work_from(ground, path, x)
  decreases path.size - x

  if x + 1 < path.size { best_steps_take_least(ground, path, x + 1) }
}
