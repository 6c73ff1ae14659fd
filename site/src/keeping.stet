// The part of the world that keeps a run. Nothing else changes which run is kept.
part of world

// Whether two worlds have the very same run kept, or neither has one.
pub spec fn keeps_the_same_run(a: World, b: World) -> Bool {
  match (a.kept, b.kept) {
    (some(one), some(other)) => identical(one.run, other.run)
    (none, none) => true
    else => false
  }
}

// Starts with a run that was kept before, and its beds lying flat and still in the same laying.
pub fn World.beside(run: Run) -> World {
  claim result.kept is some(kept) and kept.run.value == run
  claim is_as_laid(result.live.timeline.box())
    and is_same_laying(result.live.timeline.box(), run.history.box())
  claim not result.live.timeline.is_windy and result.drive is :hand(0)

  timeline = Timeline.new(run.history.box().as_laid())
  var world = World { live: Exhibit { serial: 0, timeline }, drive: :hand(0) }
  world.paint_borehole()
  world.set_kept(run)
  world.aim_camera(long_ago)
  world
}

pub fn World.can_keep(self) -> Bool { @live.timeline.pushes() > 0 }

pub fn World.keep(edit self) {
  claim @live.run() == old @live.run()
  claim if old @live.timeline.pushes() > 0 {
    @kept is some(kept) and kept.run.value == old @live.run()
  } else {
    identical(self, old self)
  }

  if @can_keep() { @set_kept(@live.run()) }
}

pub fn World.forget(edit self) {
  claim @kept is none and @live.run() == old @live.run()

  if @kept is not none { @set_kept(none) }
}

// Exchanges the two runs whole, and leaves the wall standing at the last push of the new live one.
pub fn World.swap(edit self) {
  claim if old @kept is some(was) {
    @live.run() == was.run.value and @kept is some(kept) and kept.run.value == old @live.run()
  } else {
    identical(self, old self)
  }

  claim if @kept is not none { @grip is none and @drive == :hand(@live.timeline.pushes()) }

  var incoming = copy (@kept else return)
  (outgoing, end) = (@live.run(), incoming.last_push())
  incoming.follow(F32(sandbox.full_travel))
  (@live, @drive) = (incoming.exhibit, :hand(end))
  (@grip, @singled_out, @dust, @since_pour) = (none, none, Dust.new(), long_ago)
  @last_serial += 1
  @kept = Kept.new(outgoing, @last_serial, @live.timeline.travel)
  @aim_camera(long_ago)
}

// The live box moves when another comes or goes. That mustn't move a held wall, or drag the blade
// or the brush through the sand.
fn World.set_kept(edit self, run: read Run?) {
  proved require if run is some(other) { other.history.box().laying == @live.timeline.box().laying }

  (was, has_kept) = (@camera.on_box(), run is not none)
  if has_kept != @camera.has_kept {
    @camera.has_kept = has_kept
    if @pointer is some(at) and @grip is some(:wall(offset, wobble)) {
      @grip = :wall(@camera.on_box().to_window(was.to_box(at + vec2(offset, 0))).x - at.x, wobble)
    } else {
      @grip = none
      @live.paintwork.lift_brush()
    }
  }

  @last_serial += 1
  @kept = if run is some(other) {
    Kept.new(other, @last_serial, @live.timeline.travel)
  } else {
    none
  }
}
