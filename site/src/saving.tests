import random
import shading { vec2 }
import ./beds { Kind }
import ./drawn { drawn_world }
import ./stacks { thickest_beds, two_beds }
import ./world { World }
import ./worlds { flat_world, kept_of, push_to, set_wet }

// The shavings are a heap, so their order is left out.
fn expect_same(read_back: Run?, run: Run) {
  again = read_back else panic("it can be read")
  expect again.markers == run.markers and again.is_windy == run.is_windy
  expect again.history.pushes() == run.history.pushes()
  for k, stage in run.history.stages {
    (box, other) = (stage.box, again.history.stages[k].box)
    expect again.history.stages[k].slip == stage.slip and other.as_laid() == box.as_laid()
    expect other.sand.columns == box.sand.columns and other.slips == box.slips
    expect other.wet == box.wet
    expect other.sand.shaved.sorted() == box.sand.shaved.sorted()
  }
}

fn drawn_run(seed: u32) -> Run {
  var rng = random.new(seed)
  drawn_world(edit rng).live.run()
}

test "a run that's read back has the same box at every push, and the same markers" (seed: u32) {
  set_time_limit(4m)
  run = drawn_run(seed)
  expect_same(from_text(to_text(run)), run)
}

test "a run is read back with its beds wet before its first push, partway, and after its last" {
  var world = flat_world(two_beds(7))
  for (pushes, dye, is_wet) in [(0, Dye.teal, true), (3, Dye.brick, true), (6, Dye.teal, false)] {
    push_to(edit world, pushes)
    set_wet(edit world, dye, is_wet)
  }

  push_to(edit world, 9)
  set_wet(edit world, :teal, true)
  expect_same(from_text(to_text(world.live.run())), world.live.run())
  expect World.beside(world.live.run()).live.timeline.box() == Sandbox.new(two_beds(7), 1)
}

test "a run that was saved before beds could be wetted still opens, and is dry" {
  (flat, pushed) =
    (List.filled(320, 14), List.filled(6, 15) + List.filled(4, 16) + List.filled(309, 14))
  text = json.fill(
    `{"beds":[{"dye":"brick","kind":"weak","thickness":7},{"dye":"teal","kind":"strong","thickness":7}],"laying":1,"stages":[{"heights":?,"shaved":0},{"heights":?,"shaved":0,"work":191426}],"markers":[],"is_windy":false}`,
    flat,
    pushed,
  )

  var world = flat_world(two_beds(7))
  push_to(edit world, 1)
  expect_same(from_text(text), world.live.run())
}

test "a run in which a slippery bed is wet isn't read" {
  var saved = describe(flat_world(thickest_beds(:slippery)).live.run())
  saved.stages[0].wet.push(:brick)
  expect from_text(json.encode(saved)) is none
}

test "a run with no push is read back too, since an older page may have saved one" {
  run = flat_world(thickest_beds(:weak)).live.run()
  expect_same(from_text(to_text(run)), run)
}

test "the largest run, with every cell under four paints, fits in a browser's 5 MB" {
  set_time_limit(4m)
  var world = flat_world(thickest_beds(Kind.strong))
  world.toggle_wind()
  push_to(edit world, 150)
  zigzag = List.filled_by(48, k => vec2(F32((k + 1) / 2 % 2 * 960), F32(k / 2 * 6)))
  for _ in 0..4 { world.paint(zigzag, panel: :strip) }
  expect world.live.paintwork.markers.map(marker => marker.cells.size) == List.filled(4, 128 * 320)

  text = to_text(world.live.run())
  expect text.size < 4_000_000
  expect_same(from_text(text), world.live.run())
}

test "the thickest beds are read back, with every switch worked at every push" {
  set_time_limit(4m)
  var world = flat_world(thickest_beds(Kind.strong))
  for pushes in 0..=150 {
    push_to(edit world, pushes)
    for bed in 0..8 { world.set_wet(bed, (pushes + bed) % 2 == 0) }
  }

  expect_same(from_text(to_text(world.live.run())), world.live.run())
}

test "text that's cut short or is nonsense isn't a run" (share: u8, nonsense: Text) {
  text = to_text(drawn_run(1))
  expect from_text(text[..text.size * share / 256]) is none
  for other in [nonsense[..], "", "null", "[]", `{}`] { expect from_text(other) is none }
}

test "a run that the page couldn't have made, or whose pushes come out otherwise, isn't read" {
  var world = flat_world(two_beds(7))
  world.paint([vec2(50, 5), vec2(60, 5)])
  push_to(edit world, 150)
  var saved = describe(world.live.run())
  match each(0..16) {
    0 => saved.beds.clear()
    1 => saved.beds[1].dye = saved.beds[0].dye
    2 => saved.beds[0].thickness += 1
    3 => saved.laying += 1
    4 => saved.stages.clear()
    5 => saved.stages.push(saved.stages[150])
    6 => saved.stages[3].heights.push(14)
    7 => saved.stages[150].heights[20] += 1
    8 => saved.stages[150].heights[20] -= 1
    9 => saved.stages[0].heights.fill(0)
    10 => saved.markers.push(saved.markers[0])
    11 => saved.markers[0].touches.push([14 * 320])
    12 => saved.stages[3].wet.push(:brick)
    13 => saved.stages[150].wet.push(:moss)
    14 => saved.stages[150].wet = [:teal, :teal]
    else => saved.markers[0].touches.push([])
  }

  expect from_text(json.encode(saved)) is none
}

test "whichever digit is changed, the text is refused or gives a run that can be shown" (
  seed: u32,
) {
  set_time_limit(4m)
  var rng = random.new(seed), bytes = to_text(drawn_run(seed)).into_bytes()
  digits = List.filled_by(bytes.size, k => k).filter(k => bytes[k].is_digit())

  // The markers are at the end, and take up little of the text.
  from_end = rng.below(if rng.chance(0.5) { 200 } else { digits.size })
  bytes[digits[digits.size - 1 - from_end]] = u8(48 + rng.below(10))
  var world = World.beside(from_text(bytes.utf8_lossy()) else return)
  push_to(edit world, 15)
  expect kept_of(world).exhibit.paintwork.cell_colors(kept_of(world).exhibit.timeline).size > 0
}

test "beside a run from before, the same beds lie flat and still, and keep its laying" {
  var first = flat_world(two_beds(7))
  first.lay(two_beds(7).reversed())
  push_to(edit first, 9)
  first.toggle_wind()

  var world = World.beside(first.live.run())
  world.step(5)
  expect world.live.timeline.travel == 0 and not world.live.timeline.is_windy
  expect world.live.timeline.box() == first.live.timeline.history.stages[0].box
  world.lay(two_beds(7).reversed())
  push_to(edit world, 9)
  expect world.live.timeline.history == first.live.timeline.history
  world.swap()
  expect world.live.timeline.is_windy
}
