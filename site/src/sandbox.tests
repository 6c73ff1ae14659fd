import ./beds { Recipe }
import ./stacks { two_beds }

// Pushes and settles, and returns the column of the box where each slip came out.
fn push_times(edit box: Sandbox, times: Size) -> List<Int> {
  var tips = List<Int>()
  for _ in 0..times {
    tips.push(box.sand.wall() + box.push().cuts().size)
    box.settle()
  }

  tips
}

test "each cell has its bed's friction, or the weaker one where two things meet" {
  ground = Sandbox.new(two_beds(8) + [Bed { dye: :ice, kind: :slippery, thickness: 3 }], 1).ground()
  for footings in ground {
    column = footings.map(footing => footing.friction)
    expect column[0] == floor_friction
    expect column[1..9].all(friction => 53 <= friction <= 57)
    expect column[9..16].all(friction => 78 <= friction <= 82)
    expect column[16..].all(friction => 11 <= friction <= 15)
  }
}

test "a first slip takes off over a quarter of the friction, and wear levels off at 45%" {
  expect [Size(0), 1, 2, 10, 54, 55, 9999].map(slips => worn(100, slips))
    == [100, 72, 63, 50, 46, 45, 45]
}

test "a slip weakens its path, so the next push is easier and takes the same ramp" {
  var box = Sandbox.new(Recipe.thrust_belt.beds(), 1)
  (first, second) = (box.push(), box.push())
  expect second.work < first.work

  // The wall has run over the ramp's foot, and its top has moved, so this compares the middle.
  expect second.path[14..28] == first.path[15..29]
}

test "wedges stack up along one fault after another, each farther from the wall" {
  var box = Sandbox.new(two_beds(8), 1)
  tips = push_times(edit box, 60)
  breaks = List.filled_by(59, k => tips[k + 1] - tips[k]).count(jump => jump >= 5)
  expect 4 <= breaks <= 15
  expect tips[59] > tips[30] > tips[0]
  expect box.sand.peak() >= 32
}

test "a slippery floor makes a lower and longer range" {
  beds = two_beds(8)
  var rough = Sandbox.new(beds, 1)
  var slick = Sandbox.new([Bed { ..beds[0], kind: :slippery }, beds[1]], 1)
  expect push_times(edit slick, 60)[59] > push_times(edit rough, 60)[59]
  expect slick.sand.peak() < rough.sand.peak()
}

// A recipe on a slippery lowest bed, and on one that isn't.
fn slick_and_rough(recipe: Recipe, seed: u32) -> (Sandbox, Sandbox) {
  beds = recipe.beds()
  rough = if beds[0].kind is :slippery { Bed { ..beds[0], kind: :weak } } else { beds[0] }
  slick = Bed { ..beds[0], kind: :slippery }
  (Sandbox.new([slick] + beds[1..], seed), Sandbox.new([rough] + beds[1..], seed))
}

// How many columns there are from the wall to where the plain begins.
fn range_length(box: Sandbox) -> Int {
  (box.sand.columns.find_last_where(column => column.size > box.sand.depth) else -1) + 1
}

test "after 60 pushes, each recipe's range is lower and longer on a slippery floor" {
  set_time_limit(4m)
  var (slick, rough) = slick_and_rough(each(Recipe.all), each(1, 2, 3))
  _ = (push_times(edit slick, 60), push_times(edit rough, 60))
  expect slick.sand.peak() < rough.sand.peak() and range_length(slick) > range_length(rough)
}

test "a range on a slippery floor piles up once it meets the far end, and can end up higher" {
  set_time_limit(4m)
  var (slick, rough) = slick_and_rough(:thrust_belt, 1)
  var peaks = List<(Size, Size)>(), at_far_end = List<(Bool, Bool)>()
  for pushes in [40, 35, 35, 40] {
    _ = (push_times(edit slick, pushes), push_times(edit rough, pushes))
    peaks.push((slick.sand.peak(), rough.sand.peak()))
    room = slick.sand.columns.size
    at_far_end.push((range_length(slick) == room, range_length(rough) == room))
  }

  expect peaks == [(99, 115), (105, 129), (116, 129), (144, 137)]
  expect at_far_end == [(false, false), (false, false), (true, false), (true, false)]
}

test "shaving the peaks brings the next fault back toward the wall" {
  var box = Sandbox.new(two_beds(8), 1)
  _ = push_times(edit box, 40)
  reach = box.next_slip().path.size
  box.shave(List.filled(reach, 14))
  expect box.next_slip().path.size < reach / 2
}

test "the wall can push the thinnest bed all the way, even after it's shaved to the floor" {
  var box = Sandbox.new([Bed { dye: :ice, kind: :slippery, thickness: 3 }], 1)
  box.shave([0, 0, 0, 0, 0])
  _ = push_times(edit box, full_travel)
  expect not box.can_push()
}

test "a push wears the cells that lay on its path, and no others" {
  var box = Sandbox.new(two_beds(8), 1)
  pushed = box.push()
  cuts = pushed.cuts()
  expect box.slips.sum() == cuts.size
  for x, y in cuts { expect box.slips[sand.cell_from(x, y)] == 1 }
}

test "in one laying, each place has the same flaw, whatever is laid there" (laying: u32) {
  (thin, thick) = (Recipe.thin_skin.beds(), Recipe.salt_floor.beds())
  flaws = [thin, thick].map(beds => {
    (rows, box) = (bed_of_each_row(beds), Sandbox.new(beds, laying))
    List.filled_by(
      36 * length,
      cell => box.strengths[cell] - beds[rows[cell / length]].kind.friction,
    )
  })

  expect flaws[0] == flaws[1] and Set.of(flaws[0]) == Set.of([-2, -1, 0, 1, 2])
}

test "a wet bed has a slippery one's friction with its own flaws and wear, until it's dried" (
  laying: u32,
) {
  var box = Sandbox.new(two_beds(8), laying), slick_beds = two_beds(8)
  _ = push_times(edit box, 12)
  (bed, dry) = (each(0, 1), copy box)
  slick_beds[bed].kind = :slippery
  slick = Sandbox { ..Sandbox.new(slick_beds, laying), sand: dry.sand, slips: dry.slips }

  box.set_wet(bed, true)
  expect box.sand == dry.sand and box.slips == dry.slips and box.beds == dry.beds
  expect box.ground() == slick.ground() and box.ground() != dry.ground()
  expect box.as_laid() == Sandbox.new(two_beds(8), laying)
  box.set_wet(bed, false)
  expect box == dry
}

test "drying one bed leaves another wet" {
  var both = Sandbox.new(two_beds(8), 1), one = Sandbox.new(two_beds(8), 1)
  for bed in [0, 1] { both.set_wet(bed, true) }
  expect both.strengths.all(strength => 11 <= strength <= 15)
  both.set_wet(0, false)
  one.set_wet(1, true)
  expect both == one and both.wet == [false, true]
}
