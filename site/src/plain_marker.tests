// A slow model of a marker, written from the rules in README.md. It shares no code with the survey.
import graph { reachable }
import ./panels { Panel }
import ./sand { Cell, Sand, length }

// Each painted cell, and the painted cells that touched it at the time.
pub type PlainMarker { touching: Map<Cell, List<Cell>> }

pub fn PlainMarker.new(cells: [Cell], sand: Sand, panel: Panel) -> PlainMarker {
  laid = Map.of(cells, cell => (cell, (cell % length * 3, Int(cell / length))))
  spots = if panel is :box { find_spots(Set.of(cells), sand) } else { laid }
  cell_at = Map.of(cells, cell => (spots[cell], cell))
  PlainMarker {
    touching: Map.of(cells, cell => {
      (x, y) = spots[cell]
      (cell, [(x - 3, y), (x + 3, y), (x, y - 1), (x, y + 1)].filter_map(spot => cell_at.get(spot)))
    }),
  }
}

// Where each of some cells is, in millimeters, if it's in the box.
pub type Spots = Map<Cell, (Int, Int)>

fn find_spots(cells: Set<Cell>, sand: Sand) -> Spots {
  var spots = Spots()
  for x, column in sand.columns {
    for y, cell in column {
      if cells.has(cell) { spots[cell] = ((sand.wall() + x) * 3, y) }
    }
  }

  spots
}

pub fn PlainMarker.spots(self, sand: Sand) -> Spots { find_spots(Set.of(@touching.keys()), sand) }

pub fn squared_distance(a: (Int, Int), b: (Int, Int)) -> Int {
  (a.0 - b.0) * (a.0 - b.0) + (a.1 - b.1) * (a.1 - b.1)
}

// A piece is ten or more cells that hold together, with no bond stretched past 8 mm.
pub fn PlainMarker.pieces(self, spots: Spots) -> List<List<Cell>> {
  var pieces = List<List<Cell>>(), seen = Set<Cell>()
  for start, _ in spots {
    if seen.has(start) { continue }
    group = reachable([start], cell => @touching[cell].filter(other => {
      spots.has(other) and squared_distance(spots[cell], spots[other]) <= 8 * 8
    }))

    var piece = List<Cell>()
    for cell in group {
      _ = seen.add(cell)
      piece.push(cell)
    }

    if piece.size >= 10 { pieces.push(piece) }
  }

  pieces
}

// A tear can be measured if two pieces were painted touching, or with no more than eight cells
// between them, which are all still in the box.
pub fn PlainMarker.has_measurable_tear(self, spots: Spots) -> Bool {
  pieces = @pieces(spots)
  pieces.any(piece => {
    var near = Set.of(piece)
    for _ in 0..=8 {
      for cell in copy near {
        for other in @touching[cell] {
          if spots.has(other) { _ = near.add(other) }
        }
      }
    }

    pieces.any(other => other != piece and other.any(cell => near.has(cell)))
  })
}

// For each piece that has a related one, the square of its distance from the nearest.
pub fn PlainMarker.squared_gaps(self, spots: Spots) -> List<Int> {
  pieces = @pieces(spots)
  pieces.filter_map(piece => {
    joined = reachable(piece, cell => @touching[cell])
    related = pieces.filter(other => other != piece and joined.has(other[0]))
    theirs = related.flat_map(other => other.map(cell => spots[cell]))
    piece
      .map(cell => spots[cell])
      .filter_map(own => theirs.map(spot => squared_distance(own, spot)).min())
      .min()
  })
}
