// The words and figures that are laid over the picture.
import shading { Vec2, vec2 }
import ./erosion { surface_under }
import ./force_chart { ForceChart }
import ./kept_readout { Comparison }
import ./markers { Paint }
import ./places { box_mm, column_mm }
import ./world { World }

pub fn in_cm(millimeters: F32) -> Text { "{F64(millimeters / 10).to_fixed(1)} cm" }

pub fn columns_in_cm(columns: Int) -> Text { in_cm(F32(columns) * column_mm) }

pub view Header(world: World) {
  live pushed = F32(world.timeline.pushes()) * column_mm
  live peak = F32(world.timeline.box().sand.peak())
  live width = world.timeline.box().sand.range_width()

  <header class="title">
    <h1>"Crumpling Sand Into Mountains"</h1>
    <p class="hint">
      if world.tool is :trace and not world.timeline.box().can_push() {
        "The wall is all the way in. Trace a bed, rewind, or lay new beds."
      } else {
        {world.tool.hint(world.paintwork)}
      }
    </p>
    <dl>
      <div>
        <dt>"Shortened"</dt>
        <dd>"{in_cm(@pushed)}" <small>" {F64(@pushed / box_mm * 100).to_fixed(0)}%"</small></dd>
      </div>
      <div><dt>"Highest peak"</dt><dd>{in_cm(@peak)}</dd></div>
      <div><dt>"Width"</dt><dd>{columns_in_cm(@width)}</dd></div>
      <div><dt>"Push needed"</dt><dd><ForceChart world={world}/></dd></div>
    </dl>
    <Comparison world={world}/>
  </header>
}

pub view StripCaption(world: World) {
  live corner = world.camera.on_strip().to_window(vec2(0, world.camera.depth))

  <p class="caption" style.left="{@corner.x.round()}px" style.top="{@corner.y.round()}px">
    "Where it all lay"
  </p>
}

// Says how far the cell under the pointer has come.
pub view TraceTag(world: World) {
  at = world.pointer else return
  trace = world.trace() else return
  cell = trace.cell else return
  bed = world.timeline.box().beds[trace.bed]

  <Tag at={at} window={world.camera.window} class="trace">
    "{bed.dye.label}, a {bed.kind.name} bed "
    <small>{journey(places.home(cell), world.timeline.place_of(cell))}</small>
  </Tag>
}

fn journey(home: Vec2, now: Vec2?) -> Text {
  moved = (now else return "This cell was shaved off") - home
  if moved.length() < 0.5 { return "This cell hasn't moved" }
  "Carried {in_cm(moved.x.abs())}, and {if moved.y < 0 { "lowered" } else { "raised" }} {in_cm(moved.y.abs())}"
}

expect journey(vec2(10, 30), vec2(133, 25)) == "Carried 12.3 cm, and lowered 0.5 cm"
expect journey(vec2(10, 30), none) == "This cell was shaved off"

data MarkerLabel { key paint: Paint, at: Vec2, width: F32, pieces: Size, is_gap: Bool }

fn MarkerLabel.headline(self) -> Text {
  if @is_gap { "Gap of {in_cm(@width)}" } else { "Torn {in_cm(@width)} apart" }
}

fn MarkerLabel.footnote(self) -> Text {
  pieces = @pieces.with_noun("piece", "pieces")
  if @is_gap { "{pieces}, ends lost" } else { pieces }
}

// Each marker with a tie has a label above the sand that's over its widest one, or as near to that
// as there's room.
fn marker_labels(world: World) -> List<MarkerLabel> {
  var labels = List<MarkerLabel>()
  for survey in world.paintwork.surveys {
    tie = survey.ties().max_by(tie => tie.width) else continue
    (some(from), some(to)) =
      (world.timeline.place_of(tie.from), world.timeline.place_of(tie.to)) else continue
    (middle, is_gap) = (from.mix(to, 0.5), survey.gap is not none)
    ground = F32(surface_under(world.timeline.box().sand, middle))

    // A gap's tie may cross a valley, where a label on the ground would hide it.
    height = if is_gap { max(ground, max(from.y, to.y)) } else { ground }
    wanted = world.camera.on_box().to_window(vec2(middle.x, height))
    at = find_room(wanted, labels.map(other => other.at), world.camera.window)
    labels.push(MarkerLabel {
      paint: survey.paint,
      at,
      width: tie.width,
      pieces: survey.pieces,
      is_gap,
    })
  }

  labels
}

// The pixels that a marker's label takes up, with a little to spare.
const label_size = vec2(140, 46)

// The nearest place that's in view and clear of the labels at `taken`. A lower place would hide
// some sand, so that's the last resort.
fn find_room(wanted: Vec2, taken: [Vec2], window: Vec2) -> Vec2 {
  own = in_view(wanted, window)
  around = taken.flat_map(other => [
    vec2(own.x, other.y - label_size.y), vec2(own.x, other.y + label_size.y),
    vec2(other.x - label_size.x, own.y), vec2(other.x + label_size.x, own.y),
  ])

  free = ([own] + around).map(at => in_view(at, window)).filter(at => taken.all(other => {
    (other.x - at.x).abs() >= label_size.x or (other.y - at.y).abs() >= label_size.y
  }))

  free.min_by(at => (at.y > own.y, (at - own).length())) else panic("there's room under the lowest")
}

pub view MarkerTags(world: World) {
  for label in marker_labels(world) {
    <Tag
      at={label.at}
      window={world.camera.window}
      class="marker"
      style.border-color={label.paint.css}
    >
      "{label.headline()} " <small>{label.footnote()}</small>
    </Tag>
  }
}

// The nearest whole pixel at which a tag is clear of the window's sides and top.
fn in_view(at: Vec2, window: Vec2) -> Vec2 {
  vec2(max(min(at.x, window.x - 115), 115).round(), max(at.y, 62).round())
}

// A label above a pixel.
view Tag(at: Vec2, window: Vec2, children: view(), ...p) {
  place = in_view(at, window)

  <p class="tag" style.left="{place.x}px" style.top="{place.y}px" ...>children()</p>
}
