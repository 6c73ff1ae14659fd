// The part of the world that follows the pointer, which is given in pixels.
part of world

// What a pressed pointer is doing. The wall's face stays `offset` pixels to its right. The brush
// stays in one panel, and was last at a place there.
pub type Grip = wall(offset: F32, wobble: Wobble?) | blade | brush(panel: Panel, last: Vec2)

// Each finger has an id of its own. While one has a grip, the others are ignored.
fn World.ignores(self, id: Int) -> Bool { @grip is not none and id != @holder }

// The pointer, unless it's over the kept box, where no tool can touch anything.
pub fn World.live_pointer(self) -> Vec2? {
  if @pointer is some(at) and not @camera.is_over_kept(at) { at } else { none }
}

pub fn World.point(edit self, at: Vec2?, id: Int = 0) {
  claim keeps_the_same_run(self, old self)

  if @ignores(id) { return }
  @pointer = at
  @watch_for_pull(0)
}

pub fn World.press(edit self, at: Vec2, id: Int = 0) {
  claim keeps_the_same_run(self, old self)

  if @ignores(id) { return }
  (@pointer, @holder) = (at, id)
  if @is_at_wall() {
    @grip = :wall(@rig().face() - at.x, Wobble { taken_x: at.x, pushes: @live.timeline.pushes() })
  } else if @blade() is not none {
    @grip = :blade
  } else if @tool is :paint {
    panel = panel_at(@camera, at)
    @grip = :brush(panel, panel.view(@camera).to_box(at))
    @use_brush()
  }
}

pub fn World.release(edit self, id: Int = 0) {
  claim keeps_the_same_run(self, old self)

  if @ignores(id) { return }
  @pull_wall()
  @use_brush()
  @live.paintwork.lift_brush()
  @grip = none
}

// ## The wall

pub fn World.is_at_wall(self) -> Bool {
  @grip is some(:wall(_, _))
    or (@grip is none and @live_pointer() is some(at) and @rig().is_on_wall(at))
}

// This is less than the room beside the knob, of which a phone has the least.
const edge_pixels: F32 = 12

fn World.is_at_left_edge(self) -> Bool { @pointer is some(at) and at.x < edge_pixels }

// A pull undoes shaving and wetting, and a wobble mustn't. So until the pointer has pulled in
// earnest from `taken_x`, the wall keeps the `pushes` that it had made or begun when it was taken.
pub data Wobble { taken_x: F32, pushes: Int, seconds_at_edge: F32 = 0 }

// It's a hair over 10, since a pointer's pixel has been rounded.
const wobble_pixels: F32 = 10.001

// A wall that's taken near the window's edge can't be pulled that far, but a wobble can reach the
// edge too. So the pointer has to stay there this long.
const edge_seconds: F32 = 1

fn World.watch_for_pull(edit self, seconds: F32) {
  (some(at), some(:wall(offset, some(wobble)))) = (@pointer, @grip) else return
  seconds_at_edge = if @is_at_left_edge() { wobble.seconds_at_edge + seconds } else { 0 }
  is_pull = wobble.taken_x - at.x > wobble_pixels or seconds_at_edge > edge_seconds
  @grip = :wall(offset, if is_pull { none } else { Wobble { ..wobble, seconds_at_edge } })
}

fn World.pull_wall(edit self) {
  (some(at), some(:wall(offset, wobble))) = (@pointer, @grip) else return
  face = @camera.on_box().to_box(at + vec2(offset, 0)).x
  wanted = (face / column_mm).round().to_int_clamped(0, sandbox.full_travel)
  @drive = :hand(max(wanted, wobble?.pushes else 0))
}

// ## Shaving

// In cells a second.
const blade_speed: F32 = 170

// The middle of the blade's edge, if it's in use. It rests on sand that it hasn't cut yet.
pub fn World.blade(self) -> Vec2? {
  (at, view) = (try @live_pointer(), @camera.on_box())
  if @tool is not :shave or @is_at_wall() or (@grip is none and at.y > view.origin.y) {
    return none
  }

  place = view.to_box(at)
  view.to_window(vec2(place.x, max(place.y, F32(surface_under(@live.timeline.box().sand, place)))))
}

fn World.use_blade(edit self, seconds: F32) {
  (some(at), some(:blade)) = (@live_pointer(), @grip) else return
  bite = (blade_speed * seconds).ceil().to_int_clamped(0, 999)
  @shave(cut_by_blade(@live.timeline.box().sand, @camera.on_box().to_box(at), bite))
}

// ## Painting

fn World.use_brush(edit self) {
  (some(at), some(:brush(panel, last))) = (@pointer, @grip) else return
  view = panel.view(@camera)
  place = view.to_box(at)
  if not (@camera.is_over_kept(at) and @camera.is_over_kept(view.to_window(last))) {
    @live.paintwork.brush(@live.timeline.box().sand, panel, last, place)
  }

  @grip = :brush(panel, place)
}

// ## Tracing

// Traces a whole bed, for as long as the pointer isn't on another.
pub fn World.single_out(edit self, bed: Size?) { @singled_out = bed }

// The cell that's pointed at, in either box or the strip.
pub fn World.traced_cell(self) -> Cell? {
  if @tool is not :trace or @grip is not none { return none }
  at = try @pointer
  if @kept is some(kept) and @camera.is_over_kept(at) {
    return trace_at(kept.exhibit.timeline, @camera, at)?.cell
  }

  trace_at(@live.timeline, @camera, at)?.cell
}

pub fn World.trace(self) -> Trace? {
  if @traced_cell() is some(cell) {
    trace_of(@live.timeline, cell)
  } else {
    Trace { bed: try @singled_out }
  }
}

// The pixels at which that cell is ringed, in each box that has it.
pub fn World.rings(self) -> List<Vec2> {
  cell = @traced_cell() else return []
  @showcases().filter_map(showcase => showcase.pixel_of(cell))
}
