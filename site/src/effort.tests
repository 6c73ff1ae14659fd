// The proofs take these formulas as given, so they're checked here against sums done by hand. Cell
// 2 of each column has a friction of 50, and a load of 10 cells.
fn ground(slack: Slack? = none) -> List<List<Footing>> {
  List.filled(40, List.filled_by(12, y => Footing { friction: 48 + y, slack }))
}

test "sliding takes more work uphill, and gets some back downhill" {
  expect slide_work(ground(), 30, 2, 0) == 50 * 18 * 9
  expect slide_work(ground(), 30, 2, 2) == 50 * 18 * 13 + 6000
  expect slide_work(ground(), 30, 2, -1) == 50 * 18 * 10 - 3000
}

test "sand is five times as hard to bend at the wall" {
  expect overburden(ground(), 30, 2).bend_work(1, 2) == 18 * 260
  expect overburden(ground(), 0, 2).bend_work(1, 2) == 5 * 18 * 260
}

test "sand that has no slack one way is far harder to bend that way, and no harder otherwise" {
  (no_up, no_down) =
    (ground(slack: Slack { up: 0, down: 1 }), ground(slack: Slack { up: 1, down: 0 }))
  expect [Rise(0), 1, 2].map(next => overburden(no_up, 30, 2).bend_work(1, next))
    == [18 * 260, 0, 1018 * 260]
  expect [Rise(0), 1, 2].map(next => overburden(no_down, 30, 2).bend_work(1, next))
    == [1018 * 260, 0, 18 * 260]
}

test "sand is bent as it drops off a path's tip or climbs the far end, though the path is straight" {
  var cliff = ground(slack: Slack { up: 6, down: 3 })
  cliff[31].truncate(1)

  // The column behind rises by 3 and this one falls by 1. At the far end, it rises by 10 and not 1.
  expect overburden(cliff, 30, 2).bend_work(3, 3) == (4 - 3) * 1000 * 260
  expect overburden(cliff, 38, 2).bend_work(1, 1) == (9 - 6) * 1000 * 260
  expect overburden(ground(), 38, 2).bend_work(1, 1) == 0
}

test "a tip only takes work if it's buried" {
  expect tip_work(ground(), 39, 12) == 0 and tip_work(ground(), 39, 14) == 0
  expect tip_work(ground(), 39, 2) == 1_800_000
}
