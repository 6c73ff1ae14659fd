import random
import ./beds { Recipe }
import ./drawn { Mischief, disturb }
import ./panels { Panel }
import ./places
import ./plain_marker { PlainMarker, squared_distance }
import ./stacks { two_beds }
import ./worlds { beside_the_plain_run, flat_world, level, notch, push_to }

fn labels_now(edit world: World) -> List<MarkerLabel> {
  world.step(0)
  marker_labels(world)
}

fn read_labels(edit world: World) -> List<(Text, Text)> {
  labels_now(edit world).map(label => (label.headline(), label.footnote()))
}

// The columns at the two ends of each tie.
fn tied_columns(world: World) -> List<List<Int>> {
  world.live.paintwork.surveys[0].ties().map(tie => {
    ends = [tie.from, tie.to].filter_map(cell => world.live.timeline.place_of(cell))
    ends.map(end => places.column_and_row(end).0).sorted()
  })
}

fn torn_bed() -> World {
  var world = flat_world(Recipe.thrust_belt.beds())
  world.paint([vec2(0, 25), vec2(700, 25)])
  push_to(edit world, 20)
  world
}

test "a marker keeps a label when its torn end is shaved off, and a rewind brings the tear back" {
  var world = torn_bed()
  expect read_labels(edit world) == [("Torn 6.7 cm apart", "2 pieces")]
  level(edit world, 300, 60)
  expect read_labels(edit world) == [("Gap of 1.7 cm", "2 pieces, ends lost")]
  expect tied_columns(world).size == 1
  push_to(edit world, 19)
  expect read_labels(edit world) == [("Torn 6.4 cm apart", "2 pieces")]
}

test "a tear is measured from what's left of its ends, and not through cells that were shaved" {
  var world = torn_bed(), labels = List<(Text, Text)>()
  for height in [Size(65), 64, 60] {
    level(edit world, 300, height)
    labels.extend(read_labels(edit world))
  }

  expect labels == [
    ("Torn 6.8 cm apart", "2 pieces"),
    ("Torn 6.9 cm apart", "2 pieces"),
    ("Gap of 1.7 cm", "2 pieces, ends lost"),
  ]
}

test "a narrow cut through a torn marker isn't tied as a tear" {
  var world = torn_bed()
  world.shave(List<Size>.filled(130, 999) + List.filled(6, 10))
  expect read_labels(edit world) == [("Torn 6.7 cm apart", "3 pieces")]
  expect tied_columns(world).size == 1
}

test "a tear's figure owes nothing to the paint that the wind has taken" {
  set_time_limit(4m)
  var world = flat_world(Recipe.thrust_belt.beds())
  world.paint([vec2(0, 30), vec2(700, 30)])
  world.toggle_wind()
  push_to(edit world, 150)
  expect read_labels(edit world) == [("Torn 17.1 cm apart", "5 pieces")]
}

test "a marker that the blade cuts through is labeled with its widest gap" {
  var world = flat_world(Recipe.thrust_belt.beds())
  world.paint([vec2(100, 55), vec2(800, 55)])
  notch(edit world, 100, 40)
  expect read_labels(edit world) == [("Gap of 6.6 cm", "2 pieces, ends lost")]
  expect tied_columns(world) == [[89, 111]]
  notch(edit world, 200, 20)
  expect read_labels(edit world) == [("Gap of 10.8 cm", "3 pieces, ends lost")]
  expect tied_columns(world) == [[182, 218]]

  // The label stands over the tie, which is at least 50 mm up, and not down in the notch.
  over = world.camera.on_box().to_box(labels_now(edit world)[0].at)
  expect places.column_and_row(over).0 == 200 and 50 < over.y < 60
}

test "Rewind fills a notch that was cut before the first push, and makes its marker whole" {
  var world = flat_world(Recipe.thrust_belt.beds())
  world.paint([vec2(100, 55), vec2(800, 55)])
  notch(edit world, 100, 40)
  expect world.live.timeline.tallies.map(tally => tally.shaved) == [0, 0, 0, 0, 174, 240]
  expect read_labels(edit world) == [("Gap of 6.6 cm", "2 pieces, ends lost")]

  painted = copy world.live.paintwork.markers
  world.rewind()
  world.step(0.1)
  expect world.live.timeline.tallies.map(tally => tally.in_box) == List.filled(6, 3200)
  expect world.live.paintwork.markers == painted and world.live.paintwork.surveys[0].pieces == 1
  expect marker_labels(world).is_empty()
}

test "a stroke across a valley has no label" {
  var world = flat_world(Recipe.thrust_belt.beds())
  notch(edit world, 100, 40)
  world.paint([vec2(100, 55), vec2(800, 55)])
  expect read_labels(edit world).is_empty() and world.live.paintwork.surveys[0].pieces == 2
  expect tied_columns(world).is_empty()
}

test "a marker with one piece left has no label" {
  var world = torn_bed()
  level(edit world, 50, 10)
  expect read_labels(edit world).is_empty() and world.live.paintwork.surveys[0].pieces == 1
  expect tied_columns(world).is_empty()
}

test "a gap is only measured to a related piece, even if another is nearer" {
  var world = flat_world(Recipe.thrust_belt.beds())
  notch(edit world, 100, 40)
  world.paint([vec2(100, 55), vec2(900, 55)])
  notch(edit world, 200, 20)
  notch(edit world, 260, 40)
  expect read_labels(edit world) == [("Gap of 10.8 cm", "4 pieces, ends lost")]
  expect tied_columns(world) == [[182, 218]]
}

test "a blade that only just cuts through an arch leaves a gap, and not a tear" {
  var world = flat_world(Recipe.thrust_belt.beds())
  world.paint([vec2(270, 10), vec2(300, 50), vec2(330, 10)])
  notch(edit world, 100, 40)
  expect read_labels(edit world) == [("Gap of 0.9 cm", "2 pieces, ends lost")]
}

// These move the sand of `two_beds(14)` and take some away, but leave the paint alone.
const pushes_and_shaves = Mischief {
  deeds: [:push, :push, :notch, :notch, :level, :wind],
  pushes: 25,
  columns: 100,
  rows: 30,
}

fn expect_right_label(edit world: World, plain: PlainMarker) {
  labels = labels_now(edit world)
  survey = world.live.paintwork.surveys[0]
  plain.expect_survey(survey, world.live.timeline.box().sand)
  spots = plain.spots(world.live.timeline.box().sand)
  gap = plain.squared_gaps(spots).max() else {
    expect labels.is_empty() and survey.ties().is_empty()
    return
  }

  expect labels.map(label => label.pieces) == [plain.pieces(spots).size]
  figure = (labels[0].width * labels[0].width).round().to_int_clamped()
  expect labels[0].is_gap == not plain.has_measurable_tear(spots)
  if labels[0].is_gap {
    expect figure == gap and survey.ties().size == 1
  } else {
    expect figure == plain.squared_tears(spots).map(tear => tear.2).max()
  }

  // The figure is the length of the longest tie, and each tie joins two painted cells in the box.
  expect survey.ties().map(tie => squared_distance(spots[tie.from], spots[tie.to])).max() == figure
}

test "a marker has a true label just when it has related pieces, whatever is done to it" (
  seed: u32,
) {
  set_time_limit(4m)
  var world = flat_world(two_beds(14)), rng = random.new(seed)
  for _ in 0..rng.below(3) { disturb(edit world, edit rng, mischief: pushes_and_shaves) }
  panel = if rng.chance(0.2) { Panel.strip } else { :box }
  corners = List.filled_by(rng.between(2, 5), _ => places.middle(rng.below(120), rng.below(32)))
  world.paint(corners, panel: panel)
  marker = world.live.paintwork.markers.first() else return
  plain = PlainMarker.new(marker.cells, world.live.timeline.box().sand, panel)
  for _ in 0..6 {
    disturb(edit world, edit rng, mischief: pushes_and_shaves)
    expect_right_label(edit world, plain)
  }
}

test "a bed that's painted from end to end has a true label all through a push in the wind" {
  set_time_limit(4m)
  var world = flat_world(two_beds(14))
  world.paint([vec2(0, 20), vec2(960, 20)])
  plain =
    PlainMarker.new(world.live.paintwork.markers[0].cells, world.live.timeline.box().sand, :box)
  world.toggle_wind()
  for pushes in [10, 60, 150] {
    push_to(edit world, pushes)
    expect_right_label(edit world, plain)
  }

  // There are several tears to choose the label's figure from.
  expect Set.of(
    plain.squared_tears(plain.spots(world.live.timeline.box().sand)).map(tear => tear.2)
  ).size > 3
}

test "in any window, each torn marker's label is wholly in view and clear of the others" (
  seed: u32,
) {
  set_time_limit(4m)
  var world = flat_world(two_beds(14)), rng = random.new(seed)
  for _ in 0..4 {
    (from, row) = (rng.below(50), rng.between(3, 25))
    world.paint([places.middle(from, row), places.middle(from + 40, row)])
  }

  push_to(edit world, 30)
  for _ in 0..8 {
    window = vec2(F32(rng.between(320, 1400)), F32(rng.between(320, 900)))
    world.resize(window)
    labels = labels_now(edit world)
    expect labels.size == world.live.paintwork.surveys.count(survey => not survey.ties().is_empty())

    // On the page, the longest is 133 by 43 pixels, and it's drawn 16 pixels above its anchor.
    for k, label in labels {
      expect 67 <= label.at.x <= window.x - 67 and 43 + 16 <= label.at.y <= window.y + 16
      for other in labels[..k] {
        expect (other.at.x - label.at.x).abs() >= 133 or (other.at.y - label.at.y).abs() >= 43
      }
    }
  }
}

test "each box has its own labels, and Wipe takes only the live ones" {
  set_time_limit(4m)
  var world = beside_the_plain_run()
  world.toggle_wind()
  push_to(edit world, 150)
  expect read_labels(edit world)
    == [("Torn 17.1 cm apart", "5 pieces"), ("Torn 10.7 cm apart", "6 pieces")]
  expect labels_now(edit world).map(label => label.is_kept) == [false, true]
  world.wipe()
  expect read_labels(edit world) == [("Torn 10.7 cm apart", "6 pieces")]
}

test "with one box or two, a label is by its own box, and covers no figure and no other label" (
  seed: u32,
) {
  set_time_limit(4m)
  var rng = random.new(seed)
  var world = flat_world(Recipe.all[rng.below(Recipe.all.size)].beds())
  for _ in 0..4 {
    (from, row) = (rng.below(50), rng.between(3, 33))
    world.paint([places.middle(from, row), places.middle(from + 40, row)])
  }

  push_to(edit world, 12)
  if rng.chance(0.5) { notch(edit world, rng.between(20, 70), 3) }
  if rng.chance(0.8) { world.keep() }
  for window in [vec2(1280, 720), vec2(390, 800)] {
    world.resize(window)
    var taken = world.camera.figures()
    for label in labels_now(edit world) {
      area = label.shape.at(label.at)
      expect 0 <= area.from.x and area.to.x <= window.x and 0 <= area.from.y
      expect area.to.y <= world.camera.on_box().origin.y
      expect world.camera.is_over_kept(area.from) == label.is_kept
      expect not taken.any(other => other.overlaps(area))
      taken.push(area)
    }
  }
}
