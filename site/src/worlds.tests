// Helpers that make a world, work it and read it, without a page.
import shading { vec2 }
import ./beds { Bed, Dye, Recipe }
import ./comparison { first_difference, percent_of_kept }
import ./erosion { cut_by_blade }
import ./places
import ./runs { Kept }
import ./stacks { two_beds }
import ./world { World }

// ## Worlds to start from

// It has no marker, and its motor is about to start.
pub fn flat_world(beds: [Bed]) -> World {
  var world = World.new(beds)
  world.wipe()
  world
}

pub fn still_world(travel: F32) -> World {
  var world = World.new(two_beds(10), travel: travel)
  world.toggle_motor()
  world
}

// Keeps the plain run, which is Thrust belt pushed all the way with a level stroke on it, and
// rewinds.
pub fn beside_the_plain_run() -> World {
  var world = flat_world(Recipe.thrust_belt.beds())
  world.paint([vec2(0, 30), vec2(700, 30)])
  push_to(edit world, 150)
  world.keep()
  rewind(edit world)
  world
}

// Keeps Thrust belt with a notch that was cut before its 40 pushes, and rewinds.
pub fn beside_a_notched_run() -> World {
  var world = flat_world(Recipe.thrust_belt.beds())
  notch(edit world, 100, 40)
  push_to(edit world, 40)
  world.keep()
  rewind(edit world)
  world
}

// Beside the plain run, pushes this many times and then wets some beds.
pub fn wetted_after(pushes: Int, dyes: [Dye]) -> World {
  var world = beside_the_plain_run()
  push_to(edit world, pushes)
  for dye in dyes { set_wet(edit world, dye, true) }
  world
}

// ## Moving the wall

pub fn run_for(edit world: World, seconds: Int) {
  for _ in 0..seconds * 10 { world.step(0.1) }
}

pub fn push_to(edit world: World, pushes: Int) {
  world.nudge(pushes - world.live.timeline.pushes())
  world.step(60)
}

pub fn rewind(edit world: World) {
  world.rewind()
  world.step(60)
}

// ## Shaving and wetting

// Shaves this many of the columns that are nearest the wall.
pub fn level(edit world: World, columns: Size, height: Size) {
  world.shave(List.filled(columns, height))
}

pub fn notch(edit world: World, column: Int, height: Int) {
  world.shave(cut_by_blade(world.live.timeline.box().sand, places.middle(column, height), 999))
}

pub fn set_wet(edit world: World, dye: Dye, is_wet: Bool) {
  bed = world.live.timeline.box().beds.find_where(bed => bed.dye == dye)
    else panic("that bed is laid")
  world.set_wet(bed, is_wet)
}

// Works one bed's switch, unless it's disabled. Any number picks a bed.
pub fn flip_wet(edit world: World, number: Size) {
  box = world.live.timeline.box()
  bed = number % box.beds.size
  if box.beds[bed].can_be_wet() { world.set_wet(bed, not box.wet[bed]) }
}

// ## Reading two runs

pub fn kept_of(world: World) -> read Kept { world.kept else panic("no run is kept") }

pub fn compare(world: World) -> (Int?, Int?) {
  (live, kept) = (world.live.timeline.history, kept_of(world).run.history)
  (first_difference(live, kept), percent_of_kept(live, kept))
}

// The highest peak and the width in millimeters, live and then kept.
pub fn sizes(world: World) -> List<(Int, Int)> {
  sands = [world.live.timeline.box().sand, kept_of(world).exhibit.timeline.box().sand]
  sands.map(sand => (sand.peak(), sand.range_width() * 3))
}
