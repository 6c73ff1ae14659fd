test "the blade cuts a flat notch with sloping sides, a bite at a time" {
  (sand, blade) = (Sand.new(20), places.middle(100, 12))
  expect cut_by_blade(sand, blade, 99)[106..111] == [12, 12, 15, 18, 20]
  expect cut_by_blade(sand, blade, 2)[90..95] == [20, 20, 20, 18, 18]
}

test "the blade takes nothing from the air, and never bares the floor" {
  sand = Sand.new(20)
  expect cut_by_blade(sand, places.middle(100, 20), 99).all(height => height == 20)
  expect cut_by_blade(sand, places.middle(100, -40), 99).min() == 3
}

test "a blade in the air takes nothing from a cliff beside it" {
  var sand = Sand.new(20)
  for x in 90..=110 { sand.shave(x, 5) }
  expect cut_by_blade(sand, places.middle(103, 7), 1)[109..113] == [5, 5, 20, 20]
}

test "the wind wears a peak, and leaves the plain alone" {
  var sand = Sand.new(10)
  sand.slide([0])
  sand.slide([0])
  expect cut_by_wind(sand)[..3] == [29, 10, 10]
}

// The proofs take the gusts' heights as given.
test "in any 21 pushes, the gusts come at 21 heights, from 1.2 to 2.45 times the plain's" {
  var sand = Sand.new(80), gusts = List<Int>()
  for _ in 0..42 {
    gusts.push(gust_height(sand))
    sand.slide([0])
  }

  expect gusts[..4] == [96, 161, 121, 186] and gusts[21..] == gusts[..21]
  expect gusts[..21].sorted() == List.filled_by(21, k => 96 + 5 * k)
}
