// Says which slip paths are considered, and what makes one the easiest. A path is its height in
// each column, from the foot of the wall to its tip. This is all that slip.stet is proved against.
import ./effort { Ground, highest_rise, lowest_rise, overburden, slide_work, tip_work }

// A path ends where it comes out at the surface or meets the far end.
pub spec fn is_tip(ground: Ground, x: Int, y: Int) -> Bool {
  require 0 <= x < ground.size

  x == ground.size - 1 or y >= ground[x].size
}

// How much a path climbs on its way into column x.
pub spec fn rise_into(path: [Size], x: Int) -> Int {
  require 0 <= x < path.size

  if x == 0 { 0 } else { path[x] - path[x - 1] }
}

// A path starts on the floor, is never too steep, turns gently, and stops at its first tip.
pub spec fn is_path(ground: Ground, path: [Size]) -> Bool {
  0 < path.size <= ground.size
    and path[0] == 0
    and (every x in 0..path.size { lowest_rise <= rise_into(path, x) <= highest_rise })
    and (every x in 1..path.size { -1 <= rise_into(path, x) - rise_into(path, x - 1) <= 1 })
    and (every x in 0..path.size { is_tip(ground, x, path[x]) == (x == path.size - 1) })
}

// The work of a path, from column x to its tip.
pub spec fn work_from(ground: Ground, path: [Size], x: Size) -> Int {
  require is_path(ground, path) and x < path.size
  decreases path.size - x

  if x == path.size - 1 { return tip_work(ground, x, path[x]) }
  next = rise_into(path, x + 1)
  bending = overburden(ground, x, path[x]).bend_work(rise_into(path, x), next)
  bending + slide_work(ground, x, path[x], next) + work_from(ground, path, x + 1)
}

pub spec fn is_easiest(ground: Ground, path: [Size]) -> Bool {
  is_path(ground, path) and every other: List<Size> {
    if is_path(ground, other) { work_from(ground, path, 0) <= work_from(ground, other, 0) }
  }
}
