// What each marker's label says, and where it goes.
import shading { Vec2, vec2 }
import ./camera { Area, Camera }
import ./erosion { surface_under }
import ./lengths { in_cm }
import ./markers { Paint }
import ./tags { Shape, Tag }
import ./world { Showcase, World }

data MarkerLabel {
  paint: Paint,
  is_kept: Bool,
  at: Vec2,
  shape: Shape,
  width: F32,
  pieces: Size,
  is_gap: Bool,
}

fn MarkerLabel.headline(self) -> Text {
  if @is_gap { "Gap of {in_cm(@width)}" } else { "Torn {in_cm(@width)} apart" }
}

fn MarkerLabel.footnote(self) -> Text {
  pieces = @pieces.with_noun("piece", "pieces")
  if @is_gap { "{pieces}, ends lost" } else { pieces }
}

fn marker_labels(world: World) -> List<MarkerLabel> {
  var labels = List<MarkerLabel>()
  for showcase in world.showcases() { add_labels(edit labels, showcase, world.camera) }
  labels
}

// What the labels cover, for another tag to keep clear of.
pub fn label_areas(world: World) -> List<Area> {
  marker_labels(world).map(label => label.shape.at(label.at))
}

// Each marker with a tie has a label above the sand that's over its widest one, or as near to that
// as there's room.
fn add_labels(edit labels: List<MarkerLabel>, showcase: Showcase, camera: Camera) {
  (timeline, sand) = (showcase.exhibit.timeline, showcase.exhibit.timeline.box().sand)
  for survey in showcase.exhibit.paintwork.surveys {
    tie = survey.ties().max_by(tie => tie.width) else continue
    (some(from), some(to)) = (timeline.place_of(tie.from), timeline.place_of(tie.to)) else continue
    (middle, is_gap) = (from.mix(to, 0.5), survey.gap is not none)

    // With two boxes, a range is so small that a label on its flank would hide much of it.
    ground = F32(if camera.has_kept { sand.peak() } else { surface_under(sand, middle) })

    // A gap's tie may cross a valley, where a label on the ground would hide it.
    height = if is_gap { max(ground, max(from.y, to.y)) } else { ground }
    (shape, taken) = (label_shape(camera, is_gap), labels.map(other => other.shape.at(other.at)))
    labels.push(MarkerLabel {
      paint: survey.paint,
      is_kept: showcase.is_kept,
      at: shape.find_room(showcase.view.to_window(vec2(middle.x, height)), taken, camera),
      shape,
      width: tie.width,
      pieces: survey.pieces,
      is_gap,
    })
  }
}

fn label_shape(camera: Camera, is_gap: Bool) -> Shape {
  if not camera.has_kept { return Shape { size: vec2(140, 46) } }
  Shape { size: vec2(if is_gap { 206 } else { 164 }, 20), lift: 4 }
}

pub view MarkerTags(world: World) {
  for label in marker_labels(world) key (label.is_kept, label.paint) {
    <Tag
      at={label.at}
      shape={label.shape}
      class="marker"
      class.kept={label.is_kept}
      style.border-color={label.paint.css}
    >
      "{label.headline()} " <small>{label.footnote()}</small>
    </Tag>
  }
}
