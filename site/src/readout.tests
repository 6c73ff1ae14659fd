import ./beds { Bed, Recipe }
import ./erosion { cut_by_blade }
import ./world { shave }

fn flat_world(beds: [Bed]) -> World {
  var world = World.new(beds)
  world.paintwork.wipe()
  world
}

// Paints one marker through these places.
fn paint(edit world: World, places: [Vec2]) {
  for k in 1..places.size {
    world.paintwork.brush(world.timeline.box().sand, :box, places[k - 1], places[k])
  }

  world.paintwork.lift_brush()
}

fn push_to(edit world: World, pushes: Int) {
  world.nudge(pushes - world.timeline.pushes())
  world.step(60)
}

// Shaves this many of the columns that are nearest the wall.
fn level(edit world: World, columns: Size, height: Size) {
  shave(edit world, List.filled(columns, height))
}

fn notch(edit world: World, column: Int, height: Int) {
  shave(edit world, cut_by_blade(world.timeline.box().sand, places.middle(column, height), 999))
}

fn labels_now(edit world: World) -> List<MarkerLabel> {
  world.paintwork.survey(world.timeline)
  marker_labels(world)
}

fn read_labels(edit world: World) -> List<(Text, Size)> {
  labels_now(edit world).map(label => (in_cm(label.width), label.pieces))
}

fn torn_bed() -> World {
  var world = flat_world(Recipe.thrust_belt.beds())
  paint(edit world, [vec2(0, 25), vec2(700, 25)])
  push_to(edit world, 20)
  world
}

test "a marker keeps a label when its torn end is shaved off, and a rewind brings the tear back" {
  var world = torn_bed()
  expect read_labels(edit world) == [("6.7 cm", 2)]
  level(edit world, 300, 60)
  expect read_labels(edit world) == [("1.7 cm", 2)]
  push_to(edit world, 19)
  expect read_labels(edit world) == [("6.4 cm", 2)]
}

test "a marker that the blade cuts through is labeled with its widest gap" {
  var world = flat_world(Recipe.thrust_belt.beds())
  paint(edit world, [vec2(100, 55), vec2(800, 55)])
  notch(edit world, 100, 40)
  expect read_labels(edit world) == [("6.6 cm", 2)]
  notch(edit world, 200, 20)
  expect read_labels(edit world) == [("10.8 cm", 3)]
}

test "a stroke across a valley has no label" {
  var world = flat_world(Recipe.thrust_belt.beds())
  notch(edit world, 100, 40)
  paint(edit world, [vec2(100, 55), vec2(800, 55)])
  expect read_labels(edit world).is_empty() and world.paintwork.surveys[0].pieces == 2
}

test "a marker with one piece left has no label" {
  var world = torn_bed()
  level(edit world, 50, 10)
  expect read_labels(edit world).is_empty() and world.paintwork.surveys[0].pieces == 1
}
