fn slack_at(sand: Sand, x: Size, y: Size) -> (Int, Int)? {
  slacks(sand, x)[y].map(slack => (slack.up, slack.down))
}

test "flat sand has all its slack, but the top nine cells are too few to jam" {
  (sand, x) = (Sand.new(12), each(0, 1, 319))
  expect slack_at(sand, x, 0) == (6, 3) and slack_at(sand, x, 2) == (6, 3)
  expect slack_at(sand, x, 3) is none
}

test "a bend uses up slack one way and gives it back the other, and so does rising up the wall" {
  var sand = Sand.new(20)
  sand.slide([0, 1, 4, 6, 8, 10, 12, 14, 16, 18])

  // The first three columns have risen by 1, 3 and 2.
  expect slack_at(sand, 0, 1) == (5, 4)
  expect slack_at(sand, 1, 4) == (4, 5)
  expect slack_at(sand, 2, 6) == (7, 2)
}

test "the steps above a cell count, each in the way that it's tightest, and those under it don't" {
  var sand = Sand.new(30)
  sand.slide([0, 0, 0, 15, 15, 15] + List.filled(9, 17))

  // Column 5 is level with column 4 up to the fault, and its top 15 cells have risen by 2.
  expect slack_at(sand, 5, 0) == (4, 3)
  expect slack_at(sand, 5, 6) == (4, 5) and slack_at(sand, 5, 22) == (4, 5)
  expect slack_at(sand, 5, 23) is none
}
