// The proofs take these formulas as given, so they're checked here against sums done by hand. Cell
// 2 of each column has a friction of 50, and a load of 10 cells.
fn ground() -> List<List<Friction>> { List.filled(40, List<Friction>.filled_by(12, y => 48 + y)) }

test "sliding takes more work uphill, and gets some back downhill" {
  expect slide_work(ground(), 30, 2, 0) == 50 * 18 * 9
  expect slide_work(ground(), 30, 2, 2) == 50 * 18 * 13 + 6000
  expect slide_work(ground(), 30, 2, -1) == 50 * 18 * 10 - 3000
}

test "sand is five times as hard to bend at the wall" {
  expect bend_work(ground(), 30, 2) == 18 * 260
  expect bend_work(ground(), 0, 2) == 5 * 18 * 260
}

test "a tip only takes work if it's buried" {
  expect tip_work(ground(), 39, 12) == 0 and tip_work(ground(), 39, 14) == 0
  expect tip_work(ground(), 39, 2) == 1_800_000
}
