// The words and figures that are laid over the picture.
import shading { Vec2, vec2 }
import ./camera { Area, Camera, Projection }
import ./erosion { surface_under }
import ./force_chart { ForceChart }
import ./kept_readout { Comparison }
import ./markers { Paint }
import ./places { box_mm, column_mm }
import ./sand { Cell }
import ./tags { Shape, Tag }
import ./timeline { Timeline }
import ./tracing { ring_radius, trace_of }
import ./world { Showcase, World }

pub fn in_cm(millimeters: F32) -> Text { "{F64(millimeters / 10).to_fixed(1)} cm" }

pub fn columns_in_cm(columns: Int) -> Text { in_cm(F32(columns) * column_mm) }

pub view Header(world: World) {
  live pushed = F32(world.live.timeline.pushes()) * column_mm
  live peak = F32(world.live.timeline.box().sand.peak())
  live width = world.live.timeline.box().sand.range_width()

  <header class="title">
    <h1>"Crumpling Sand Into Mountains"</h1>
    <p class="hint">
      if world.tool is :trace and not world.live.timeline.box().can_push() {
        "The wall is all the way in. Trace a bed, rewind, or lay new beds."
      } else {
        {world.tool.hint(world.live.paintwork)}
      }
    </p>
    <dl>
      <div>
        <dt>"Shortened"</dt>
        <dd>"{in_cm(@pushed)}" <small>" {F64(@pushed / box_mm * 100).to_fixed(0)}%"</small></dd>
      </div>
      <div><dt>"Highest peak"</dt><dd>{in_cm(@peak)}</dd></div>
      <div><dt>"Width"</dt><dd>{columns_in_cm(@width)}</dd></div>
      <div><dt>"Push needed"</dt><dd><ForceChart world={world}/></dd></div>
    </dl>
    <Comparison world={world}/>
  </header>
}

pub view StripCaption(world: World) {
  live corner = world.camera.on_strip().to_window(vec2(0, world.camera.depth))

  <p class="caption" style.left="{@corner.x.round()}px" style.top="{@corner.y.round()}px">
    "Where it all lay "
    if stretch_note(world.camera.on_strip()) is some(note) { <small>{note}</small> }
  </p>
}

fn stretch_note(view: Projection) -> Text? {
  percent = (view.scale.y / view.scale.x * 100).round().to_int_clamped()
  if percent > 100 { "Heights stretched {(F64(percent) / 100.0).to_fixed(2)}×" } else { none }
}

expect stretch_note(Projection { origin: vec2(0, 0), scale: vec2(0.5, 1.2) })
  == "Heights stretched 2.40×"

expect stretch_note(Projection { origin: vec2(0, 0), scale: vec2(2, 2) }) is none

// A line under the live box.
pub view Notes(world: World, is_unsaved: Bool) {
  <div class="notes" style.top="{world.camera.on_box().origin.y.round()}px">
    if is_unsaved {
      <p role="alert">"Couldn't save. Kept until this page closes."</p>
    }
    if stretch_note(world.camera.on_box()) is some(note) { <p class="stretch">{note}</p> }
  </div>
}

// Says how far the cell under the pointer has come, in each run.
pub view TraceTag(world: World) {
  at = world.pointer else return
  stories = trace_stories(world)

  if stories.is_empty() { return }

  shape = Shape { size: vec2(244, 8 + 36 * F32(stories.size)) }
  rings = world.rings().map(ring => Area { from: ring - ring_radius, to: ring + ring_radius })
  labels = marker_labels(world).map(label => label.shape.at(label.at))

  <Tag at={shape.find_room(at, rings + labels, world.camera)} shape={shape} class="trace">
    for k, (bed, fate) in stories key k { <span>"{bed} " <small>{fate}</small></span> }
  </Tag>
}

// The traced cell's bed and journey. With a kept run, there's one for each, in the boxes' order.
fn trace_stories(world: World) -> List<(Text, Text)> {
  cell = world.traced_cell() else return []
  world.showcases().reversed().map(showcase => {
    (bed, fate) = story(showcase.exhibit.timeline, cell)
    run = if world.kept is none { "" } else if showcase.is_kept { "Kept: " } else { "Live: " }
    ("{run}{bed}", fate)
  })
}

fn story(timeline: Timeline, cell: Cell) -> (Text, Text) {
  trace = trace_of(timeline, cell) else return ("no bed", "This run laid no cell there")
  (dye, kind) = (timeline.box().beds[trace.bed].dye, timeline.box().kind_name(trace.bed))
  ("{dye.label}, a {kind} bed", journey(places.home(cell), timeline.place_of(cell)))
}

fn journey(home: Vec2, now: Vec2?) -> Text {
  moved = (now else return "This cell was shaved off") - home
  if moved.length() < 0.5 { return "This cell hasn't moved" }
  "Carried {in_cm(moved.x.abs())}, and {if moved.y < 0 { "lowered" } else { "raised" }} {in_cm(moved.y.abs())}"
}

expect journey(vec2(10, 30), vec2(133, 25)) == "Carried 12.3 cm, and lowered 0.5 cm"
expect journey(vec2(10, 30), none) == "This cell was shaved off"

data MarkerLabel {
  paint: Paint,
  is_kept: Bool,
  at: Vec2,
  shape: Shape,
  width: F32,
  pieces: Size,
  is_gap: Bool,
}

fn MarkerLabel.headline(self) -> Text {
  if @is_gap { "Gap of {in_cm(@width)}" } else { "Torn {in_cm(@width)} apart" }
}

fn MarkerLabel.footnote(self) -> Text {
  pieces = @pieces.with_noun("piece", "pieces")
  if @is_gap { "{pieces}, ends lost" } else { pieces }
}

fn marker_labels(world: World) -> List<MarkerLabel> {
  var labels = List<MarkerLabel>()
  for showcase in world.showcases() { add_labels(edit labels, showcase, world.camera) }
  labels
}

// Each marker with a tie has a label above the sand that's over its widest one, or as near to that
// as there's room.
fn add_labels(edit labels: List<MarkerLabel>, showcase: Showcase, camera: Camera) {
  (timeline, sand) = (showcase.exhibit.timeline, showcase.exhibit.timeline.box().sand)
  for survey in showcase.exhibit.paintwork.surveys {
    tie = survey.ties().max_by(tie => tie.width) else continue
    (some(from), some(to)) = (timeline.place_of(tie.from), timeline.place_of(tie.to)) else continue
    (middle, is_gap) = (from.mix(to, 0.5), survey.gap is not none)

    // With two boxes, a range is so small that a label on its flank would hide much of it.
    ground = F32(if camera.has_kept { sand.peak() } else { surface_under(sand, middle) })

    // A gap's tie may cross a valley, where a label on the ground would hide it.
    height = if is_gap { max(ground, max(from.y, to.y)) } else { ground }
    (shape, taken) = (label_shape(camera, is_gap), labels.map(other => other.shape.at(other.at)))
    labels.push(MarkerLabel {
      paint: survey.paint,
      is_kept: showcase.is_kept,
      at: shape.find_room(showcase.view.to_window(vec2(middle.x, height)), taken, camera),
      shape,
      width: tie.width,
      pieces: survey.pieces,
      is_gap,
    })
  }
}

fn label_shape(camera: Camera, is_gap: Bool) -> Shape {
  if not camera.has_kept { return Shape { size: vec2(140, 46) } }
  Shape { size: vec2(if is_gap { 206 } else { 164 }, 20), lift: 4 }
}

pub view MarkerTags(world: World) {
  for label in marker_labels(world) key (label.is_kept, label.paint) {
    <Tag
      at={label.at}
      shape={label.shape}
      class="marker"
      class.kept={label.is_kept}
      style.border-color={label.paint.css}
    >
      "{label.headline()} " <small>{label.footnote()}</small>
    </Tag>
  }
}
