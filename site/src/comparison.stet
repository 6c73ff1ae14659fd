// How the live run compares with the kept one. The live history always ends at the wall.
import ./history { History }

spec fn slipped_alike(a: History, b: History, push: Int) -> Bool {
  require 1 <= push <= min(a.pushes(), b.pushes())

  a.stages[push].slip is some(one) and b.stages[push].slip is some(other) and one.path == other.path
}

// The first push whose two paths differ at all, among those that both runs have made.
pub fn first_difference(live: History, kept: History) -> Int? {
  spec shared = min(live.pushes(), kept.pushes())
  claim if result is some(push) { 1 <= push <= shared and not slipped_alike(live, kept, push) }
  claim every push in 1..(result else shared + 1) { slipped_alike(live, kept, push) }

  for push in 1..=min(live.pushes(), kept.pushes()) {
    if live.slip_of(push).path != kept.slip_of(push).path { return push }
  }

  none
}

// The work of the current push, to the nearest percent of the kept run's, if both have made it.
pub fn percent_of_kept(live: History, kept: History) -> Int? {
  spec push = live.pushes()
  claim if 1 <= push <= kept.pushes()
      and live.stages[push].slip is some(own)
      and kept.stages[push].slip is some(other)
      and other.work > 0 {
    result is some(percent) and 2 * (percent * other.work - 100 * own.work).abs() <= other.work
  } else {
    result is none
  }

  if not 1 <= live.pushes() <= kept.pushes() { return none }
  (work, whole) = (live.slip_of(live.pushes()).work, kept.slip_of(live.pushes()).work)
  if whole > 0 { (200 * work + whole).floor_div(2 * whole) } else { none }
}
