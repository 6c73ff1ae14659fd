import ./stacks { two_beds }

test "shaved cells are counted against the beds that they came from" {
  var box = Sandbox.new(two_beds(5, teal: 3), 1)
  box.shave(List<Size>.filled(200, 8) + [4, 6])
  for _ in 0..20 {
    _ = box.push()
    box.settle()
  }

  expect tally(box, 0) == Tally { in_box: 1599, shaved: 1 }
  expect tally(box, 1) == Tally { in_box: 955, shaved: 5 }
}
