// The part of the world that keeps a run. Nothing else changes which run is kept.
part of world

// Whether two worlds have the very same run kept, or neither has one.
pub spec fn keeps_the_same_run(a: World, b: World) -> Bool {
  match (a.kept, b.kept) {
    (some(one), some(other)) => identical(one.run, other.run)
    (none, none) => true
    else => false
  }
}

// Starts with a run that was kept before, and its beds lying flat and still in the same laying.
pub fn World.beside(run: Run) -> World {
  claim result.kept is some(kept) and kept.run.value == run
  claim is_as_laid(result.timeline.box())
    and is_same_laying(result.timeline.box(), run.history.box())
  claim not result.timeline.is_windy and result.drive is :hand(0)

  var world = World { timeline: Timeline.new(run.history.box().as_laid()), drive: :hand(0) }
  world.paint_borehole()
  world.set_kept(run)
  world.aim_camera(long_ago)
  world
}

// The live run so far. A push that's under way counts as made.
pub fn World.run(self) -> Run {
  Run { history: @timeline.history, markers: @paintwork.markers, is_windy: @timeline.is_windy }
}

pub fn World.can_keep(self) -> Bool { @timeline.pushes() > 0 }

pub fn World.keep(edit self) {
  claim @run() == old @run()
  claim if old @timeline.pushes() > 0 {
    @kept is some(kept) and kept.run.value == old @run()
  } else {
    identical(self, old self)
  }

  if @can_keep() { @set_kept(@run()) }
}

pub fn World.forget(edit self) {
  claim @kept is none and @run() == old @run()

  if @kept is not none { @set_kept(none) }
}

// Exchanges the two runs whole, and leaves the wall standing at the last push of the new live one.
pub fn World.swap(edit self) {
  claim if old @kept is some(was) {
    @run() == was.run.value and @kept is some(kept) and kept.run.value == old @run()
  } else {
    identical(self, old self)
  }

  claim if @kept is not none { @grip is none and @drive == :hand(@timeline.pushes()) }

  var incoming = copy (@kept else return)
  (outgoing, end) = (@run(), incoming.last_push())
  incoming.follow(F32(sandbox.full_travel))
  (@timeline, @paintwork, @drive) = (incoming.timeline, incoming.paintwork, :hand(end))
  (@grip, @singled_out, @dust, @since_pour) = (none, none, Dust.new(), long_ago)
  @kept = Kept.new(outgoing, @timeline.travel)
  (@runs, @keepings) = (@runs + 1, @keepings + 1)
  @aim_camera(long_ago)
}

// The live box moves when another comes or goes. That mustn't move a held wall, or drag the blade
// or the brush through the sand.
fn World.set_kept(edit self, run: read Run?) {
  proved require if run is some(other) { other.history.box().laying == @timeline.box().laying }

  (was, has_kept) = (@camera.on_box(), run is not none)
  if has_kept != @camera.has_kept {
    @camera.has_kept = has_kept
    if @pointer is some(at) and @grip is some(:wall(offset, slack)) {
      @grip = :wall(@camera.on_box().to_window(was.to_box(at + vec2(offset, 0))).x - at.x, slack)
    } else {
      @grip = none
      @paintwork.lift_brush()
    }
  }

  @kept = if run is some(other) { Kept.new(other, @timeline.travel) } else { none }
  @keepings += 1
}
