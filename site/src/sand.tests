fn homes(column: [Cell]) -> List<(Int, Int)> {
  column.map(cell => (Int(home_column(cell)), Int(home_row(cell))))
}

test "a slide carries what's above the fault up its ramp, and leaves the rest" {
  var sand = Sand.new(3)
  sand.slide([0, 0, 2])
  expect sand.wall() == 1
  expect homes(sand.columns[0]) == [(0, 0), (0, 1), (0, 2)]
  expect homes(sand.columns[1]) == [(2, 0), (2, 1), (1, 0), (1, 1), (1, 2)]
  expect homes(sand.columns[2]) == [(3, 0), (3, 1), (3, 2), (2, 2)]
  expect homes(sand.columns[3]) == [(4, 0), (4, 1), (4, 2)]
}

test "shaving keeps the cells that it takes" {
  var sand = Sand.new(3)
  sand.shave(5, 1)
  sand.shave(6, 9)
  expect homes(sand.columns[5]) == [(5, 0)]
  expect homes(sand.shaved) == [(5, 1), (5, 2)]
}

test "the sides of a trench slump into it, until they can stand" {
  var sand = Sand.new(8)
  sand.shave(2, 0)
  for _ in 0..5 { sand.slump() }
  expect sand.columns[..5].map(column => column.size) == [8, 6, 4, 6, 8]
}

test "a step of three cells stands, and one of four loses its top cell" {
  var sand = Sand.new(8)
  sand.shave(2, 5)
  sand.shave(6, 4)
  sand.slump()
  expect sand.columns[..9].map(column => column.size) == [8, 8, 5, 8, 8, 7, 5, 8, 8]
  expect homes(sand.columns[6]) == [(6, 0), (6, 1), (6, 2), (6, 3), (5, 7)]
}

type Move = slide(cuts: List<u8>) | slump | shave(x: u8, height: u8)

test "no cell is lost or copied" (moves: List<Move>) {
  var sand = Sand.new(5)
  for move in moves[..min(moves.size, 20)] {
    match move {
      :slide(cuts) => sand.slide([0] + cuts[..min(cuts.size, 20)].map(cut => Size(cut % 8)))
      :slump => sand.slump()
      :shave(x, height) => sand.shave(x % 20, height % 8)
    }
  }

  expect (sand.columns.flat_map(column => column) + sand.shaved).sorted()
    == List.filled_by(5 * length, k => k)
}

test "a range is as wide as its last raised column is far from the wall, past any valley" {
  var sand = Sand.new(4)
  expect sand.range_width() == 0
  sand.slide([0, 0, 0, 1, 3])
  expect sand.columns[..6].map(column => column.size) == [4, 4, 5, 6, 5, 4]
  expect sand.range_width() == 5
  sand.shave(3, 1)
  expect sand.range_width() == 5
  sand.shave(4, 4)
  expect sand.range_width() == 3
}
