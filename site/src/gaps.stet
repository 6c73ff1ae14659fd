// What's left between a marker's pieces, for when no tear can be measured.
import shading { Vec2 }
import ./markers { Tear }
import ./sand { Cell }

// A cell of a piece, and where it is now. The pieces of one family are related.
pub data Speck { cell: Cell, at: Vec2, piece: Size, family: Size }

fn are_related(a: Speck, b: Speck) -> Bool { a.family == b.family and a.piece != b.piece }

fn between(a: Speck, b: Speck) -> Tear {
  Tear { from: a.cell, to: b.cell, width: (b.at - a.at).length() }
}

// Each piece has a shortest way to a related one, and this is the longest of those.
pub fn widest_gap(specks: [Speck]) -> Tear? {
  claim (result is not none) == any a in specks {
    any b in specks { are_related(a, b) }
  }

  claim if result is some(gap) {
    any a in specks {
      any b in specks { are_related(a, b) and identical(gap, between(a, b)) }
    }
  }

  sorted = specks.sorted_by(speck => (speck.at.x, speck.at.y))
  var gaps = List<Tear>()
  pieces = sorted.group_by(speck => (speck.family, speck.piece))
  for label, own in pieces {
    invariant every gap in gaps {
      any a in specks {
        any b in specks { are_related(a, b) and identical(gap, between(a, b)) }
      }
    }

    invariant if gaps.is_empty() {
      every a in sorted {
        _rest.has((a.family, a.piece)) or every b in sorted { not are_related(a, b) }
      }
    }

    // Any speck can speak for its piece, and all of them are among those that were given.
    prove every a in own { a.family == own[0].family and a.piece == own[0].piece }
    prove identical(own, sorted.filter(a => (a.family, a.piece) == label))
    prove every a in own {
      any b in sorted { identical(a, b) }
    }

    prove every a in own {
      any b in specks { identical(a, b) }
    }

    related = sorted.filter(speck => are_related(own[0], speck))
    prove every a in related {
      any b in specks { identical(a, b) }
    }

    if not related.is_empty() { gaps.push(shortest_way(own, related)) }
  }

  gaps.max_by(gap => gap.width)
}

// `others` runs up each column in turn, from the left. So a speck need only try the columns that
// are near enough to matter, and in each of those, the two cells that are nearest its height.
fn shortest_way(own: [Speck], others: [Speck]) -> Tear {
  require not own.is_empty() and not others.is_empty()
  claim any a in own {
    any b in others { identical(result, between(a, b)) }
  }

  columns = others.chunks_by(other => other.at.x)
  var shortest = between(own[0], others[0])
  for speck in own {
    first = columns.partition_point(column => column[0].at.x <= speck.at.x - shortest.width)
    for column in columns[first..] {
      if column[0].at.x >= speck.at.x + shortest.width { break }
      above = column.partition_point(other => other.at.y < speck.at.y)
      for other in column[max(above - 1, 0)..min(above + 1, column.size)] {
        way = between(speck, other)
        if way.width < shortest.width { shortest = way }
      }
    }
  }

  shortest
}
