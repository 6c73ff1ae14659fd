// The words by the pointer, about the cell that's traced.
import shading { Vec2, vec2 }
import ./camera { Area }
import ./lengths { in_cm }
import ./marker_labels { label_areas }
import ./places
import ./sand { Cell }
import ./tags { Shape, Tag }
import ./timeline { Timeline }
import ./tracing { ring_radius, trace_of }
import ./world { World }

// Says how far the cell under the pointer has come, in each run.
pub view TraceTag(world: World) {
  at = world.pointer else return
  stories = trace_stories(world)

  if stories.is_empty() { return }

  shape = Shape { size: vec2(244, 8 + 36 * F32(stories.size)) }
  rings = world.rings().map(ring => Area { from: ring - ring_radius, to: ring + ring_radius })
  anchor = shape.find_room(at, rings + label_areas(world), world.camera)

  <Tag at={anchor} shape={shape} class="trace">
    for k, (bed, fate) in stories key k { <span>"{bed} " <small>{fate}</small></span> }
  </Tag>
}

// The traced cell's bed and journey. With a kept run, there's one for each, in the boxes' order.
fn trace_stories(world: World) -> List<(Text, Text)> {
  cell = world.traced_cell() else return []
  world.showcases().reversed().map(showcase => {
    (bed, fate) = story(showcase.exhibit.timeline, cell)
    run = if world.kept is none { "" } else if showcase.is_kept { "Kept: " } else { "Live: " }
    ("{run}{bed}", fate)
  })
}

fn story(timeline: Timeline, cell: Cell) -> (Text, Text) {
  trace = trace_of(timeline, cell) else return ("no bed", "This run laid no cell there")
  (dye, kind) = (timeline.box().beds[trace.bed].dye, timeline.box().kind_name(trace.bed))
  ("{dye.label}, a {kind} bed", journey(places.home(cell), timeline.place_of(cell)))
}

fn journey(home: Vec2, now: Vec2?) -> Text {
  moved = (now else return "This cell was shaved off") - home
  if moved.length() < 0.5 { return "This cell hasn't moved" }
  "Carried {in_cm(moved.x.abs())}, and {if moved.y < 0 { "lowered" } else { "raised" }} {in_cm(moved.y.abs())}"
}

expect journey(vec2(10, 30), vec2(133, 25)) == "Carried 12.3 cm, and lowered 0.5 cm"
expect journey(vec2(10, 30), none) == "This cell was shaved off"
