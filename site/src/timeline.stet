// The box after each push so far. The wall glides between those, and can go back through them.
import shading { Vec2 }
import ./census { Tally, tally_all }
import ./history { History }
import ./poses { Poses }
import ./sand { Cell }
import ./sandbox { Sandbox, full_travel }
import ./slip { Slip }

// `travel` is how many columns the wall has moved. It's somewhere on its way from the stage before
// to the latest one, whose poses are `before` and `after`. `edition` changes whenever those do.
// `works` has the work of each push so far.
pub type Timeline {
  history: History,
  pub readonly travel: F32 = 0,
  pub readonly before: Frozen<Poses>,
  pub readonly after: Frozen<Poses>,
  pub readonly tallies: List<Tally>,
  pub readonly works: List<Int> = [],
  pub readonly edition: Int = 0,
  pub is_windy: Bool = false,
  upcoming: Slip? = none,
}

pub fn Timeline.new(box: Sandbox) -> Timeline {
  flat = Frozen.of(poses.of_all(box.sand))
  Timeline { history: History.new(box), before: flat, after: flat, tallies: tally_all(box) }
}

pub fn Timeline.box(self) -> read Sandbox { @history.box() }

pub fn Timeline.pushes(self) -> Int { @history.pushes() }

// How much of the latest push has been shown, from 0 to 1.
pub fn Timeline.progress(self) -> F32 { @travel - F32(@pushes() - 1) }

pub fn Timeline.is_between_pushes(self) -> Bool { @travel == F32(@pushes()) }

// The slip that's under way, or between pushes, the one that's coming.
pub fn Timeline.active_slip(self) -> read Slip? {
  if @is_between_pushes() { @upcoming } else { @history.stages[@pushes()].slip }
}

// Where a cell is at this instant.
pub fn Timeline.place_of(self, cell: Cell) -> Vec2? {
  to = try @after[cell]
  (@before[cell] else to).at.mix(to.at, @progress())
}

// Moves the wall as near to `goal` as it can go.
pub fn Timeline.move_to(edit self, goal: F32) {
  @travel = goal.clamp(0, F32(full_travel))
  pushes = @pushes()
  @history.go_to(@travel.ceil().to_int_clamped(0, full_travel), @is_windy)
  if @pushes() != pushes {
    @before = if @pushes() == pushes + 1 { @after } else { @poses_at(max(@pushes() - 1, 0)) }
    @refresh()
  }

  if @is_between_pushes() and @upcoming is none and @box().can_push() {
    @upcoming = @box().next_slip()
  }
}

pub fn Timeline.shave(edit self, keeps: [Size]) {
  known = @box().sand.shaved.size
  @history.shave(keeps)
  if @box().sand.shaved.size != known { @refresh() }
}

// Works out again all that depends on the latest stage.
fn Timeline.refresh(edit self) {
  @after = @poses_at(@pushes())
  @tallies = tally_all(@box())
  @works = @history.stages.filter_map(stage => stage.slip?.work)
  @upcoming = none
  @edition += 1
}

fn Timeline.poses_at(self, stage: Size) -> Frozen<Poses> {
  Frozen.of(poses.of_all(@history.stages[stage].box.sand))
}
