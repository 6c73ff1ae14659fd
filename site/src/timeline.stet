// The box after each push so far. The wall glides between those, and can go back through them.
import shading { Vec2 }
import ./census { Tally, is_tally_of, tally_all }
import ./history { History, is_fresh_from }
import ./poses { Poses, are_true, only_shavings_are_nowhere }
import ./sand { Cell }
import ./sandbox {
  Sandbox, full_travel, is_as_laid, is_same_laying, is_shaved_from, is_wetted_from,
}
import ./slip { Slip }

// `travel` is how many columns the wall has moved. It's somewhere on its way from the stage before
// to the latest one, whose poses are `before` and `after`. `edition` changes whenever those do.
// `works` has the work of each push so far.
pub type Timeline {
  pub readonly history: History,
  pub readonly travel: F32 = 0,
  pub readonly before: Frozen<Poses>,
  pub readonly after: Frozen<Poses>,
  pub readonly tallies: List<Tally>,
  pub readonly works: List<Int> = [],
  pub readonly edition: Int = 0,
  pub is_windy: Bool = false,
  upcoming: Slip? = none,
}
  // Nothing that's worked out for the page to show is ever out of date.
  claim are_true(@after, @history.box().sand)
  claim if @history.pushes() > 0 {
    are_true(@before, @history.stages[@history.pushes() - 1].box.sand)
  }
  claim @tallies.size == @history.box().beds.size and every bed, counted in @tallies {
    is_tally_of(@history.box(), bed, counted)
      and counted.in_box + counted.shaved == @history.box().beds[bed].thickness * sand.length
  }
  claim @works.size == @history.pushes()
    and every k, work in @works { @history.stages[k + 1].slip?.work == work }
  claim if @upcoming is some(slip) { slip == @history.box().next_slip() }

pub fn Timeline.new(box: Sandbox) -> Timeline {
  claim result.pushes() == 0 and result.box() == box

  flat = Frozen.of(poses.of_all(box.sand))
  Timeline { history: History.new(box), before: flat, after: flat, tallies: tally_all(box) }
}

pub fn Timeline.box(self) -> read Sandbox { @history.box() }

pub fn Timeline.pushes(self) -> Int { @history.pushes() }

// How much of the latest push has been shown, from 0 to 1.
pub fn Timeline.progress(self) -> F32 { @travel - F32(@pushes() - 1) }

pub fn Timeline.is_between_pushes(self) -> Bool { @travel == F32(@pushes()) }

// The slip that's under way, or between pushes, the one that's coming.
pub fn Timeline.active_slip(self) -> read Slip? {
  claim if result is some(slip) {
    if @is_between_pushes() {
      slip == @box().next_slip()
    } else {
      slip == @history.stages[@pushes()].slip
    }
  }

  if @is_between_pushes() { @upcoming } else { @history.stages[@pushes()].slip }
}

// Where a cell is at this instant.
pub fn Timeline.place_of(self, cell: Cell) -> Vec2? {
  require cell < @after.size
  claim (result is none) == @box().sand.shaved.has(cell)

  proof only_shavings_are_nowhere(@after, @box().sand, cell)
  to = try @after[cell]
  (@before[cell] else to).at.mix(to.at, @progress())
}

// How many pushes the wall has made or begun, when it has moved this far.
pub fn pushes_begun(travel: F32) -> Size {
  claim result <= full_travel
  claim if 0 <= travel <= F32(full_travel) { F32(result - 1) < travel <= F32(result) }

  pushes = travel.ceil().to_int_clamped(0, full_travel)
  prove if 0 <= travel <= F32(full_travel) { F32(pushes) == travel.ceil() }
  prove if 0 <= travel <= F32(full_travel) { travel <= F32(pushes) }
  prove if 0 <= travel <= F32(full_travel) { F32(pushes - 1) < travel } by { cases pushes }
  pushes
}

// Moves the wall as near to `goal` as it can go.
pub fn Timeline.move_to(edit self, goal: F32) {
  claim identical(@travel, goal.clamp(0, F32(full_travel))) and @pushes() == pushes_begun(@travel)
  claim every k in 0..=min(@pushes(), old @pushes()) {
    @history.stages[k] == (old @history).stages[k]
  }

  claim every k in old @pushes() + 1..=@pushes() {
    is_fresh_from(@history.stages[k], @history.stages[k - 1].box, old @is_windy)
  }

  claim @box() == old @box() or @edition > old @edition
  claim if @is_between_pushes() and @box().can_push() { @upcoming is not none }

  @travel = goal.clamp(0, F32(full_travel))
  pushes = pushes_begun(@travel)
  if pushes != @pushes() { @go_through(copy @history, pushes) }
  @foretell()
}

// The same, but through pushes that were made before, and no farther than the last of them.
pub fn Timeline.retrace(edit self, made: History, goal: F32) {
  proved require @history.is_start_of(made)
  claim @history.is_start_of(made) and @is_windy == old @is_windy
  claim @pushes() == min(pushes_begun(goal), made.pushes())
  claim @box() == old @box() or @edition > old @edition

  @travel = goal.clamp(0, F32(made.pushes()))
  pushes = min(pushes_begun(goal), made.pushes())
  if pushes != @pushes() { @go_through(made, pushes) }
  @foretell()
}

// Shows the stage after this many pushes, of a history that goes on from the one that's shown. Any
// pushes that it lacks are made now.
fn Timeline.go_through(edit self, take history: History, pushes: Size) {
  proved require @history.is_start_of(history) and pushes <= full_travel

  history.go_to(pushes, @is_windy)
  before = if pushes == @pushes() + 1 { @after } else { poses_at(history, max(pushes - 1, 0)) }
  @show(history, before)
}

// Finds the coming slip, once the wall has come to rest.
fn Timeline.foretell(edit self) {
  if @is_between_pushes() and @upcoming is none and @box().can_push() {
    @upcoming = @box().next_slip()
  }
}

pub fn Timeline.shave(edit self, heights: [Size]) {
  claim @pushes() == old @pushes() and is_shaved_from(@box(), old @box(), heights)
  claim every k in 0..@pushes() { @history.stages[k] == (old @history).stages[k] }
  claim @box() == old @box() or @edition > old @edition

  var history = copy @history
  history.shave(heights)
  if history.box().sand.shaved.size != @box().sand.shaved.size { @show(history, @before) }
}

pub fn Timeline.set_wet(edit self, bed: Size, is_wet: Bool) {
  claim @pushes() == old @pushes() and is_wetted_from(@box(), old @box(), bed, is_wet)
  claim every k in 0..@pushes() { @history.stages[k] == (old @history).stages[k] }
  claim @history.stages[@pushes()].slip == (old @history).stages[@pushes()].slip
  claim identical(@travel, old @travel) and @works == old @works and @is_windy == old @is_windy
  claim @edition > old @edition
  claim if @is_between_pushes() and @box().can_push() { @upcoming is not none }

  var history = copy @history
  history.set_wet(bed, is_wet)
  @show(history, @before)
  @foretell()
}

// Puts the wall all the way out, and every cell back as it was laid. Going back to the first stage
// doesn't do that, since that one may have been cut or wetted too.
pub fn Timeline.start_over(edit self) {
  claim @travel == 0 and is_as_laid(@box()) and is_same_laying(@box(), old @box())
  claim @edition > old @edition

  history = History.new(@box().as_laid())
  @show(history, poses_at(history, 0))
  @move_to(0)
}

// Takes on a changed history, and works out again all that depends on its latest stage.
fn Timeline.show(edit self, take history: History, take before: Frozen<Poses>) {
  proved require if history.pushes() > 0 {
    are_true(before, history.stages[history.pushes() - 1].box.sand)
  }

  (@before, @after) = (before, poses_at(history, history.pushes()))
  @tallies = tally_all(history.box())
  @works = history.stages[1..].map(stage => stage.slip?.work else panic("a push has a slip"))
  @history = history
  @upcoming = none
  @edition += 1
}

fn poses_at(history: History, stage: Size) -> Frozen<Poses> {
  Frozen.of(poses.of_all(history.stages[stage].box.sand))
}
