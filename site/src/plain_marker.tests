// A slow model of a marker, written from the rules in README.md. It shares no code with the survey.
import graph { reachable }
import ./markers { Survey }
import ./panels { Panel }
import ./sand { Cell, Sand, length }

// Each painted cell, and the painted cells that touched it at the time, in the order that they were
// joined to it.
pub type PlainMarker { touching: Map<Cell, List<Cell>> }

// `cells` are in the order that they were painted.
pub fn PlainMarker.new(cells: [Cell], sand: Sand, panel: Panel) -> PlainMarker {
  laid = Map.of(cells, cell => (cell, (cell % length * 3, Int(cell / length))))
  spots = if panel is :box { find_spots(Set.of(cells), sand) } else { laid }
  cell_at = Map.of(cells, cell => (spots[cell], cell))
  turns = Map.of(List.filled_by(cells.size, k => k), k => (cells[k], k))
  PlainMarker {
    touching: Map.of(cells, cell => {
      (x, y) = spots[cell]
      beside =
        [(x - 3, y), (x + 3, y), (x, y - 1), (x, y + 1)].filter_map(spot => cell_at.get(spot))
      (cell, beside.sorted_by(other => max(turns[cell], turns[other])))
    }),
  }
}

// Where each of some cells is, in millimeters, if it's in the box.
pub type Spots = Map<Cell, (Int, Int)>

fn find_spots(cells: Set<Cell>, sand: Sand) -> Spots {
  var spots = Spots()
  for x, column in sand.columns {
    for y, cell in column {
      if cells.has(cell) { spots[cell] = ((sand.wall() + x) * 3, y) }
    }
  }

  spots
}

pub fn PlainMarker.spots(self, sand: Sand) -> Spots { find_spots(Set.of(@touching.keys()), sand) }

pub fn squared_distance(a: (Int, Int), b: (Int, Int)) -> Int {
  (a.0 - b.0) * (a.0 - b.0) + (a.1 - b.1) * (a.1 - b.1)
}

// A piece is ten or more cells that hold together, with no bond stretched past 8 mm.
pub fn PlainMarker.pieces(self, spots: Spots) -> List<List<Cell>> {
  var pieces = List<List<Cell>>(), seen = Set<Cell>()
  for start, _ in spots {
    if seen.has(start) { continue }
    group = reachable([start], cell => @touching[cell].filter(other => {
      spots.has(other) and squared_distance(spots[cell], spots[other]) <= 8 * 8
    }))

    var piece = List<Cell>()
    for cell in group {
      _ = seen.add(cell)
      piece.push(cell)
    }

    if piece.size >= 10 { pieces.push(piece) }
  }

  pieces
}

// A tear can be measured if two pieces were painted touching, or with no more than eight cells
// between them, which are all still in the box.
pub fn PlainMarker.has_measurable_tear(self, spots: Spots) -> Bool {
  pieces = @pieces(spots)
  pieces.any(piece => {
    var near = Set.of(piece)
    for _ in 0..=8 {
      for cell in copy near {
        for other in @touching[cell] {
          if spots.has(other) { _ = near.add(other) }
        }
      }
    }

    pieces.any(other => other != piece and other.any(cell => near.has(cell)))
  })
}

// The cell of a piece that's reached from this one in just so many steps along the paint, none of
// them on a shaved cell. Of several, it's the one that's reached by the earliest joins.
fn PlainMarker.piece_cell_at(
  self,
  spots: Spots,
  piece_of: Map<Cell, Size>,
  cell: Cell,
  steps: Size,
) -> Cell? {
  if not spots.has(cell) { return none }
  if steps == 0 {
    return if piece_of.has(cell) { cell } else { none }
  }

  @touching[cell].filter_map(other => @piece_cell_at(spots, piece_of, other, steps - 1)).first()
}

// The number of each cell's piece, if it's in one.
pub fn PlainMarker.piece_numbers(self, spots: Spots) -> Map<Cell, Size> {
  var piece_of = Map<Cell, Size>()
  for number, piece in @pieces(spots) {
    for cell in piece { piece_of[cell] = number }
  }

  piece_of
}

// The numbers of two pieces, lower first, and the square of the width of the tear between them.
pub type PlainTear = (Int, Int, Int)

// A tear is the least distance between two pieces' cells that were painted touching. A crumb stands
// for the nearest cell of a piece, up to four steps along the paint. A shaved cell isn't a crumb.
pub fn PlainMarker.squared_tears(self, spots: Spots) -> List<PlainTear> {
  piece_of = @piece_numbers(spots)
  var stands_for = Map<Cell, Cell>(), all = List<PlainTear>()
  for cell, _ in @touching {
    for steps in 0..=4 {
      stands_for[cell] = @piece_cell_at(spots, piece_of, cell, steps) else continue
      break
    }
  }

  for cell, from in stands_for {
    for to in @touching[cell].filter_map(other => stands_for.get(other)) {
      if piece_of[from] < piece_of[to] {
        all.push((piece_of[from], piece_of[to], squared_distance(spots[from], spots[to])))
      }
    }
  }

  all.sorted().chunks_by(tear => (tear.0, tear.1)).map(same_pieces => same_pieces[0])
}

// For each piece that has a related one, the square of its distance from the nearest.
pub fn PlainMarker.squared_gaps(self, spots: Spots) -> List<Int> {
  pieces = @pieces(spots)
  pieces.filter_map(piece => {
    joined = reachable(piece, cell => @touching[cell])
    related = pieces.filter(other => other != piece and joined.has(other[0]))
    theirs = related.flat_map(other => other.map(cell => spots[cell]))
    piece
      .map(cell => spots[cell])
      .filter_map(own => theirs.map(spot => squared_distance(own, spot)).min())
      .min()
  })
}

// Expects a survey to have the model's pieces, and each of its tears or else its gap.
pub fn PlainMarker.expect_survey(self, survey: Survey, sand: Sand) {
  spots = @spots(sand)
  piece_of = @piece_numbers(spots)
  expect survey.pieces == @pieces(spots).size
  for tie in survey.ties() {
    expect (tie.width * tie.width).round().to_int_clamped()
      == squared_distance(spots[tie.from], spots[tie.to])
  }

  tears = survey.tears.map(tear => {
    (a, b) = (piece_of[tear.from], piece_of[tear.to])
    (min(a, b), max(a, b), squared_distance(spots[tear.from], spots[tear.to]))
  })

  gap = survey.gap.map(tie => squared_distance(spots[tie.from], spots[tie.to]))
  if @has_measurable_tear(spots) {
    expect tears.sorted() == @squared_tears(spots) and gap is none
  } else {
    expect tears.is_empty() and gap == @squared_gaps(spots).max()
  }
}
