// Everything that changes as the page runs. Nothing here is on the GPU, so it all outlasts one.
import shading { Vec2, vec2 }
import ./beds { Bed, row_colors }
import ./camera { Camera, Projection }
import ./drive { Drive }
import ./dust { Dust }
import ./erosion { cut_by_blade, surface_under }
import ./grains { Spotlight }
import ./panels { Panel, panel_at }
import ./places { box_mm, column_mm }
import ./poses { Poses }
import ./rig { Rig }
import ./runs { Exhibit, Kept, Run }
import ./sand { Cell, home_row }
import ./sandbox { Sandbox, is_as_laid, is_same_laying, is_wetted_from }
import ./timeline { Timeline, pushes_begun }
import ./tools { Tool }
import ./tracing { Trace, trace_at, trace_of }

part keeping
part pointer
part showcases

// After this many seconds, all that moves by itself has come to rest.
pub const long_ago: F32 = 60

// `pointer` is in pixels, and `holder` is the id of the pointer that has the grip. `last_serial` is
// that of the newest exhibit, and `since_pour` is the seconds since beds were last poured in from
// above.
pub type World {
  pub readonly live: Exhibit,
  pub readonly kept: Kept? = none,
  last_serial: Int = 0,
  pub readonly camera: Camera = Camera.new(),
  pub readonly drive: Drive = :motor,
  pub readonly tool: Tool = :trace,
  pub readonly pointer: Vec2? = none,
  pub readonly grip: Grip? = none,
  holder: Int = 0,
  pub readonly spotlight: Spotlight = Spotlight {},
  singled_out: Size? = none,
  pub readonly dust: Dust = Dust.new(),
  pub readonly time: F32 = 0,
  pub readonly since_pour: F32 = long_ago,
}
  // The pointer only cuts or paints with the tool that's picked, which is the one that's shown.
  claim if @grip is some(:blade) { @tool is :shave }
  claim if @grip is some(:brush(_, _)) { @tool is :paint }
  // The two runs always have one laying.
  claim if @kept is some(kept) { kept.run.history.box().laying == @live.timeline.box().laying }
  // The kept wall is where the live one is, or at its own last push.
  claim if @kept is some(kept) {
    kept.exhibit.timeline.pushes() == min(pushes_begun(@live.timeline.travel), kept.last_push())
  }

// Starts with the wall already pushed in by `travel` columns.
pub fn World.new(beds: [Bed], travel: F32 = 0) -> World {
  var world = World { live: Exhibit { serial: 0, timeline: Timeline.new(Sandbox.new(beds, 1)) } }
  world.paint_borehole()
  world.live.timeline.move_to(travel)
  world.aim_camera(long_ago)
  world
}

// Starts a new experiment, with the wall standing at the end of the box.
pub fn World.lay(edit self, beds: [Bed]) {
  claim keeps_the_same_run(self, old self) and @live.timeline.box().beds == beds
  claim is_as_laid(@live.timeline.box())
  claim (@live.timeline.box().laying == old @live.timeline.box().laying) == (@kept is not none)

  // While a run is kept, each place gets the same flaw again, so that the test is fair.
  laying = @live.timeline.box().laying +% (if @kept is none { 1 } else { 0 })
  @last_serial += 1
  var timeline = Timeline.new(Sandbox.new(beds, laying))
  timeline.is_windy = @live.timeline.is_windy
  (@live, @drive) = (Exhibit { serial: @last_serial, timeline }, :hand(0))
  if edit @kept is some(kept) { kept.follow(0) }
  (@grip, @singled_out) = (none, none)
  @paint_borehole()
}

// The same, but the sand is seen to fall in.
pub fn World.pour(edit self, beds: [Bed]) {
  claim keeps_the_same_run(self, old self)

  @lay(beds)
  @since_pour = 0
}

// Each experiment starts with one upright marker, for the faults to tear. It's placed across the
// fault that's slipping as the page opens.
const borehole_mm: F32 = 523.5

fn World.paint_borehole(edit self) {
  depth = F32(@live.timeline.box().sand.depth)
  @paint([vec2(borehole_mm, 0), vec2(borehole_mm, depth)], panel: :strip)
}

pub fn World.resize(edit self, window: Vec2) { @camera.window = window }

pub fn World.rig(self) -> Rig { Rig.around(@live.timeline, @camera.on_box()) }

// ## The controls

pub fn World.toggle_motor(edit self) {
  if @drive is :motor { @nudge(0) } else { @drive = :motor }
}

// Another tool ends a cut or a stroke that's under way, but the wall can stay held.
pub fn World.pick(edit self, tool: Tool) {
  if tool != @tool and @grip is some(:blade | :brush(_, _)) { @release(id: @holder) }
  @tool = tool
}

pub fn World.toggle_wind(edit self) { @live.timeline.is_windy = not @live.timeline.is_windy }

// Wets or dries one of the live run's beds, and leaves all else alone.
pub fn World.set_wet(edit self, bed: Size, is_wet: Bool) {
  claim is_wetted_from(@live.timeline.box(), old @live.timeline.box(), bed, is_wet)
  claim identical(self, World {
    ..old self,
    live: Exhibit { ..old @live, timeline: @live.timeline },
  })

  @live.timeline.set_wet(bed, is_wet)
}

pub fn World.shave(edit self, heights: [Size]) { @live.timeline.shave(heights) }

// Paints one marker through these places, which are in millimeters.
pub fn World.paint(edit self, route: [Vec2], panel: Panel = :box) {
  for k in 1..route.size {
    @live.paintwork.brush(@live.timeline.box().sand, panel, route[k - 1], route[k])
  }

  @live.paintwork.lift_brush()
}

pub fn World.wipe(edit self) { @live.paintwork.wipe() }

pub fn World.rewind(edit self) { @drive = :rewind }

pub fn World.can_rewind(self) -> Bool {
  box = @live.timeline.box()
  @live.timeline.pushes() > 0 or not box.sand.shaved.is_empty() or box.wet.has(true)
}

// Stops the wall this many columns on from the end of the push that it's making.
pub fn World.nudge(edit self, columns: Int) {
  from = if @drive is :hand(_) { @drive.goal() } else { @live.timeline.pushes() }
  @drive = :hand(from + columns)
}

// ## Time

pub fn World.step(edit self, seconds: F32) {
  // A finished Rewind leaves every cell where it was laid, unworn and dry, whatever was pushed,
  // shaved or wetted. A hand on the wall interrupts it.
  spec is_rewinding = old @drive is :rewind and old @grip is not some(:wall(_, _))
  claim if is_rewinding and (@live.timeline.travel == 0 or @drive is not :rewind) {
    is_as_laid(@live.timeline.box())
      and is_same_laying(@live.timeline.box(), old @live.timeline.box())
  }

  claim keeps_the_same_run(self, old self)

  @time += seconds
  @since_pour += seconds
  (shaved, poses) = (@live.timeline.box().sand.shaved.size, copy @live.timeline.after)
  @watch_for_pull(seconds)
  @pull_wall()
  @use_blade(seconds)
  @use_brush()
  @move_wall(seconds)

  @live.survey()
  @raise_dust(shaved, poses)
  @dust.step(seconds, @time)
  @aim_camera(seconds)
  @spotlight.follow(@trace().map(trace => trace.rows(@live.timeline)), seconds)
}

// Only a Rewind that runs to its end undoes the shaving and wetting from before the first push.
fn World.move_wall(edit self, seconds: F32) {
  claim is_same_laying(@live.timeline.box(), old @live.timeline.box())
  claim if old @drive is :rewind and (@live.timeline.travel == 0 or @drive is not :rewind) {
    is_as_laid(@live.timeline.box())
  }

  @live.timeline.move_to(@drive.advance(@live.timeline.travel, seconds))
  if @live.timeline.travel == F32(@drive.goal()) {
    if @drive is :rewind { @live.timeline.start_over() }
    @drive = :hand(@drive.goal())
  }

  if edit @kept is some(kept) { kept.follow(@live.timeline.travel) }
}

// A held wall stays under the pointer, so it would move if the camera did. The camera therefore
// keeps still, except to draw back when the pointer has no more room to pull.
fn World.aim_camera(edit self, seconds: F32) {
  is_held = @grip is some(:wall(_, _))
  var left = if is_held { @camera.left } else { box_mm }, height: F32 = 0, peak: Size = 0
  for showcase in @showcases() {
    rig = showcase.rig()
    (left, height) = (min(left, rig.wall), max(height, rig.height))
    peak = max(peak, showcase.exhibit.timeline.box().sand.peak())
  }

  box = @live.timeline.box()
  (@camera.beds, @camera.summit) = (box.beds.size, F32(peak))
  is_out_of_room = @grip is some(:wall(_, none)) and @is_at_left_edge()
  if is_held and not is_out_of_room { return }
  @camera.follow(left, height, F32(box.sand.depth), seconds)
}

// Turns all but the first `known` shaved cells to dust, at the places that they had in `poses`.
fn World.raise_dust(edit self, known: Size, poses: Poses) {
  box = @live.timeline.box()
  if box.sand.shaved.size <= known { return }
  colors = row_colors(box.beds)
  for cell in box.sand.shaved[known..] {
    if poses[cell] is some(pose) { @dust.raise(pose.at, colors[home_row(cell)], cell) }
  }
}
