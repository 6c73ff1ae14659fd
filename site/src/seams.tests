// Looks for upright seams in the sand, by the rule in README.md. It shares no code with the push.
import random { Rng }
import ./beds { Bed, Dye, Kind, Recipe, bed_of_each_row, thickest, thinnest }
import ./erosion { cut_by_blade, cut_by_wind }
import ./places
import ./sand { Sand, home_column, home_row, length }
import ./sandbox { Sandbox, full_travel }
import ./stacks { thrust_belt_with }

// A step is ten cells in a row up one column, whose neighbors as laid are ten in a row up the next.
// Its height is how far the two rows have slid past each other.
fn tallest_step(sand: Sand) -> Int {
  var places = List.filled(sand.cell_count(), (-1, -1)), tallest = 0
  for x, column in sand.columns {
    for y, cell in column { places[cell] = (x, y) }
  }

  for x, column in sand.columns {
    for y in 0..column.size - 9 {
      if home_column(column[y]) == length - 1 { continue }
      (next_x, next_y) = places[column[y] + 1]
      if next_x != x + 1 or (next_y - y).abs() <= tallest { continue }
      if every k in 1..10 { sand.columns[next_x].get(next_y + k) == column[y + k] + 1 } {
        tallest = (next_y - y).abs()
      }
    }
  }

  tallest
}

test "a step is measured between ten neighbors, and nine aren't enough" {
  var (deep, shallow) = (Sand.new(10), Sand.new(9))
  expect tallest_step(deep) == 0
  for _ in 0..4 {
    deep.slide([0, 0, 2, 4, 6, 8])
    shallow.slide([0, 0, 2, 4, 6, 8])
  }

  expect tallest_step(deep) == 8 and tallest_step(shallow) == 0
}

// The tallest upright edge that has one bed all up its left side, and another all up its right.
// Rubble can stand in such blocks without having any step.
fn tallest_edge(box: Sandbox) -> Int {
  bed_of = bed_of_each_row(box.beds)
  columns = box.sand.columns.map(column => column.map(cell => bed_of[home_row(cell)]))
  var tallest = 0
  for x in 1..columns.size {
    (left, right) = (columns[x - 1], columns[x])
    pairs = List.filled_by(min(left.size, right.size), y => (left[y], right[y]))
    for edge in pairs.chunks_by(pair => pair) {
      if edge[0].0 != edge[0].1 { tallest = max(tallest, edge.size) }
    }
  }

  tallest
}

// Pushes the wall all the way in, and returns the tallest step that there was after any push.
fn tallest_on_the_way(edit box: Sandbox) -> Int {
  var tallest = 0
  for _ in 0..full_travel {
    _ = box.push()
    box.settle()
    tallest = max(tallest, tallest_step(box.sand))
  }

  tallest
}

test "over a slippery bed that's partway up, sand folds without upright steps or square blocks" {
  set_time_limit(4m)
  beds = thrust_belt_with(brick: each(Kind.strong, :weak), teal: :slippery)
  var box = Sandbox.new(beds, each(1, 2, 3, 4))
  expect tallest_on_the_way(edit box) <= 10
  expect tallest_edge(box) <= 10
}

test "no step passes 10 mm where Salt floor drops off a fault's tip, or Layer cake meets the wall" {
  set_time_limit(4m)
  (recipe, laying) =
    each((Recipe.salt_floor, 108), (:salt_floor, 152), (:layer_cake, 1_071_941_757))
  var box = Sandbox.new(recipe.beds(), u32(laying))
  expect tallest_on_the_way(edit box) <= 10
}

test "no recipe ever has a step over 10 mm, however it's laid" (recipe: Recipe, laying: u32) {
  set_time_limit(4m)
  var box = Sandbox.new(recipe.beds(), laying)
  expect tallest_on_the_way(edit box) <= 10
}

fn drawn_beds(edit rng: Rng) -> List<Bed> {
  Dye.all[..rng.between(1, 8)].map(dye => {
    Bed { dye, kind: Kind.all[rng.below(3)], thickness: rng.between(thinnest, thickest) }
  })
}

// The tallest step in an experiment that's all drawn from the seed. Half of them are never shaved.
fn tallest_in_drawn(seed: u32, has_water: Bool = false) -> Int {
  var rng = random.new(seed), tallest = 0
  var box = Sandbox.new(drawn_beds(edit rng), seed)
  (is_windy, has_blade) = (seed % 4 == 2, seed % 4 == 3)
  for _ in 0..full_travel {
    if has_blade and rng.chance(0.07) {
      blade = places.middle(box.sand.wall() + rng.below(120), rng.below(box.sand.peak()))
      box.shave(cut_by_blade(box.sand, blade, 999))
    }

    if has_water and rng.chance(0.05) {
      bed = rng.below(box.beds.size)
      if box.beds[bed].can_be_wet() { box.set_wet(bed, not box.wet[bed]) }
    }

    _ = box.push()
    box.settle()
    if is_windy { box.shave(cut_by_wind(box.sand)) }
    tallest = max(tallest, tallest_step(box.sand))
  }

  tallest
}

test "no stack of beds ever has a step over 10 mm, even in the wind or under the blade" (
  seed: u32,
) {
  set_time_limit(4m)
  expect tallest_in_drawn(seed) <= 10
}

test "no step passes 10 mm when beds are wetted and dried on the way" (seed: u32) {
  set_time_limit(4m)
  expect tallest_in_drawn(seed, has_water: true) <= 10
}
