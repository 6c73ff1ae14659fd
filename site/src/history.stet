// The box as it was laid, and after each push so far. The page only ever changes the sand through
// these methods, so the rules on `History` hold whatever a person does.
import ./erosion { cut_by_wind, gust_height }
import ./paths { is_easiest, work_from }
import ./sand { Cell, restacked }
import ./sandbox {
  Sandbox, full_travel, is_as_strong, is_same_laying, is_shaved_from, is_wetted_from, is_worn_by,
}
import ./slip { Slip }
import ./slopes { settled }

// `slip` is the one that led here.
pub data Stage { box: Sandbox, slip: Slip? }

pub type History { pub readonly stages: List<Frozen<Stage>> }
  claim 1 <= @stages.size <= full_travel + 1 and @stages[0].slip is none
  claim every k, stage in @stages { stage.box.sand.wall() == k }
  claim every stage in @stages { is_same_laying(stage.box, @stages[0].box) }
  claim every k in 1..@stages.size { follows(@stages[k], @stages[k - 1].box) }

// The columns once the sand above a fault has moved along, and its slopes have slumped.
spec fn heaped(columns: [List<Cell>], cuts: [Size]) -> [List<Cell>] {
  claim result.size == max(columns.size - 1, 0)

  settled(range_list(0, columns.size - 1).map(x => restacked(columns, cuts, x)))
}

// Whether a stage came from a box by one push along its easiest path, which wore that path and
// nothing else, and then by slumping and any amount of shaving, wetting and drying.
pub spec fn follows(stage: Stage, box: Sandbox) -> Bool {
  slip = stage.slip else return false
  (heaps, sand) = (heaped(box.sand.columns, slip.cuts()), stage.box.sand)
  is_easiest(box.ground(), slip.path)
    and slip.work == work_from(box.ground(), slip.path, 0)
    and is_worn_by(stage.box, box, slip.cuts())
    and box.sand.shaved.is_prefix_of(sand.shaved)
    and sand.columns.size == heaps.size
    and every x, column in sand.columns { column.is_prefix_of(heaps[x]) }
}

// Whether it came by the slip that was foretold, and has lost just what the wind took, if any blew.
// It has the same beds wet.
pub spec fn is_fresh_from(stage: Stage, box: Sandbox, is_windy: Bool) -> Bool {
  slip = stage.slip else return false
  (heaps, sand) = (heaped(box.sand.columns, slip.cuts()), stage.box.sand)
  slip == box.next_slip()
    and is_as_strong(stage.box, box)
    and sand.columns.size == heaps.size
    and every x, column in sand.columns {
      column.size == heaps[x].size - Int(is_windy and heaps[x].size > gust_height(sand))
    }
}

// The whole of one push, as the page makes it.
fn pushed(before: Sandbox, is_windy: Bool) -> Stage {
  claim follows(result, before) and is_fresh_from(result, before, is_windy)
  claim result.box.sand.wall() == before.sand.wall() + 1

  var box = copy before
  slip = box.push()
  box.settle()
  if is_windy { box.shave(cut_by_wind(box.sand)) }
  Stage { box, slip }
}

pub fn History.new(box: Sandbox) -> History {
  require box.sand.wall() == 0
  claim result.pushes() == 0 and result.box() == box

  History { stages: [Frozen.of(Stage { box, slip: none })] }
}

pub fn History.pushes(self) -> Int { @stages.size - 1 }

pub fn History.box(self) -> read Sandbox { @stages[@pushes()].box }

// The first push is number 1.
pub fn History.slip_of(self, push: Int) -> read Slip {
  require 1 <= push <= @pushes()

  @stages[push].slip else panic("a push has a slip")
}

// Whether pulling another history's wall back could have left this one.
pub spec fn History.is_start_of(self, longer: History) -> Bool {
  @stages.size <= longer.stages.size
    and every k, stage in @stages { identical(stage, longer.stages[k]) }
}

// Pushes or rewinds, until the wall has moved in by this many columns.
pub fn History.go_to(edit self, pushes: Size, is_windy: Bool) {
  require pushes <= full_travel
  claim @pushes() == pushes

  // Going back restores the very box that the wall left there, and a push changes none of the past.
  claim every k in 0..=min(pushes, old @pushes()) { @stages[k] == (old @stages)[k] }
  claim every k in old @pushes() + 1..=pushes {
    is_fresh_from(@stages[k], @stages[k - 1].box, is_windy)
  }

  while @pushes() < pushes { @stages.push(Frozen.of(pushed(@box(), is_windy))) }
  @stages.truncate(pushes + 1)
}

// Shaves the latest stage, so going back past that brings the sand back.
pub fn History.shave(edit self, heights: [Size]) {
  claim @pushes() == old @pushes() and is_shaved_from(@box(), old @box(), heights)
  claim every k in 0..@pushes() { @stages[k] == (old @stages)[k] }

  var box = copy @box()
  box.shave(heights)
  @stages[@pushes()] = Frozen.of(Stage { box, slip: @stages[@pushes()].slip })
}

// Wets or dries a bed in the latest stage, so going back past that undoes it. The slip that led
// there stays, so a push that's under way finishes as it began.
pub fn History.set_wet(edit self, bed: Size, is_wet: Bool) {
  claim @pushes() == old @pushes() and is_wetted_from(@box(), old @box(), bed, is_wet)
  claim every k in 0..@pushes() { @stages[k] == (old @stages)[k] }
  claim @stages[@pushes()].slip == (old @stages)[@pushes()].slip

  var box = copy @box()
  box.set_wet(bed, is_wet)
  @stages[@pushes()] = Frozen.of(Stage { box, slip: @stages[@pushes()].slip })
}
