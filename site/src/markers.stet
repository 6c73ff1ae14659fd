// Paint on the sand, and how far apart the faults have torn it.
import graph { UnionFind }
import shading { Vec2 }
import ./gaps { Speck, widest_gap }
import ./poses { Poses }
import ./sand { Cell }

pub table Paint | hex: u32 | css: Literal {
  magenta       | 0xff2bd6 | "#ff2bd6"
  cyan          | 0x2ef2ff | "#2ef2ff"
  lime          | 0xb6ff3c | "#b6ff3c"
  blue          | 0x4a6bff | "#4a6bff"
}

// A bond joins two cells that touched when they were painted. It gives their positions in `cells`.
type Bond = (Size, Size)

pub type Marker {
  pub readonly paint: Paint,
  pub readonly cells: List<Cell> = [],
  positions: Map<Cell, Size> = Map(),
  bonds: List<Bond> = [],
}

pub fn Marker.new(paint: Paint) -> Marker { Marker { paint } }

// Paints a cell, which is touching those neighbors. Returns false if it was painted already.
pub fn Marker.add(edit self, cell: Cell, neighbors: [Cell]) -> Bool {
  if @positions.has(cell) { return false }
  for neighbor in neighbors {
    if @positions.get(neighbor) is some(position) { @bonds.push((position, @cells.size)) }
  }

  @positions[cell] = @cells.size
  @cells.push(cell)
  true
}

// Each cell, and then the earlier ones that it was painted touching. Adding those in turn makes
// this marker again.
pub fn Marker.touches(self) -> List<List<Cell>> {
  var touches = @cells.map(cell => List<Cell>.filled(1, cell))
  for (earlier, later) in @bonds { touches[later].push(@cells[earlier]) }
  touches
}

// A cell of each of two pieces, and the millimeters between them. Except in a gap, they're the
// pieces' torn ends.
pub data Tear { from: Cell, to: Cell, width: F32 }

// There's a gap only if the marker has related pieces, but no tear that can be measured.
pub data Survey { paint: Paint, pieces: Size, tears: List<Tear>, gap: Tear? = none }

// What's tied together in the picture. The label gives the widest.
pub fn Survey.ties(self) -> List<Tear> {
  if @gap is some(gap) { [gap] } else { @tears }
}

// A fold can stretch a bond to this many millimeters, so only a longer one has broken.
const longest_bond: F32 = 8

// Anything with fewer cells than this is a crumb and not a piece.
const smallest_piece = 10

// A crumb can stand in for a cell that's this many bonds away.
const crumb_reach = 4

// Whether a tie joins two painted cells that are in the box, and its width is their distance.
spec fn is_measured(tie: Tear, cells: [Cell], poses: Poses) -> Bool {
  cells.has(tie.from)
    and cells.has(tie.to)
    and poses.get(tie.from) is some(some(from))
    and poses.get(tie.to) is some(some(to))
    and identical(tie.width, (to.at - from.at).length())
}

// The bonds that have neither of their cells shaved off.
spec fn Marker.unshaved_bonds(self, poses: Poses) -> [Bond] {
  spec is_in_box = @cells.map(cell => poses.get(cell) is some(some(_)))
  @bonds.filter(((a, b)) => is_in_box.get(a) == true and is_in_box.get(b) == true)
}

// Whether no more than `steps` of these bonds lead from one position to another.
spec fn leads(bonds: [Bond], from: Size, to: Size, steps: Int) -> Bool {
  decreases steps

  from == to
    or (steps > 0 and any (a, b) in bonds {
      (a == to and leads(bonds, from, b, steps - 1))
        or (b == to and leads(bonds, from, a, steps - 1))
    })
}

// Whether a tear's ends are within a crumb's reach of the two cells of a bond, by these bonds
// alone.
spec fn runs_along(tear: Tear, cells: [Cell], bonds: [Bond]) -> Bool {
  any from in 0..cells.size {
    any to in 0..cells.size {
      cells[from] == tear.from and cells[to] == tear.to and any (a, b) in bonds {
        leads(bonds, from, a, crumb_reach) and leads(bonds, to, b, crumb_reach)
      }
    }
  }
}

pub fn Marker.survey(self, poses: Poses) -> Survey {
  claim every tear in result.tears { is_measured(tear, @cells, poses) }

  // A tear is measured only through paint that's still in the box.
  claim every tear in result.tears { runs_along(tear, @cells, @unshaved_bonds(poses)) }
  claim if result.gap is some(gap) { is_measured(gap, @cells, poses) and result.tears.is_empty() }

  places = @cells.map(cell => poses[cell]?.at)
  pieces = @find_pieces(places)
  count = Set.of(pieces.filter_map(piece => piece)).size
  if count < 2 { return Survey { paint: @paint, pieces: count, tears: [] } }

  in_box = @bonds.filter(((a, b)) => places[a] is not none and places[b] is not none)
  tears = @find_tears(in_box, places, pieces)
  gap = if tears.is_empty() { widest_gap(@find_specks(places, pieces)) } else { none }
  Survey { paint: @paint, pieces: count, tears, gap }
}

spec fn joins_two_pieces(tear: Tear, cells: [Cell], places: [Vec2?], pieces: [Size?]) -> Bool {
  any a, from in cells {
    any b, to in cells {
      tear.from == from
        and tear.to == to
        and pieces.get(a) is some(some(first))
        and pieces.get(b) is some(some(second))
        and first != second
        and places.get(a) is some(some(start))
        and places.get(b) is some(some(end))
        and identical(tear.width, (end - start).length())
    }
  }
}

// The tear between two pieces is the shortest of the bonds that joined them.
fn Marker.find_tears(self, bonds: [Bond], places: [Vec2?], pieces: [Size?]) -> List<Tear> {
  claim every tear in result { joins_two_pieces(tear, @cells, places, pieces) }
  claim every tear in result { runs_along(tear, @cells, bonds) }

  anchors = find_anchors(bonds, pieces)
  var tears = Map<(Size, Size), Tear>()
  for (a, b) in bonds {
    invariant every _, tear in tears { joins_two_pieces(tear, @cells, places, pieces) }

    (some(from), some(to)) = (anchors[a], anchors[b]) else continue
    (some(first), some(second)) = (pieces[from], pieces[to]) else continue
    if first == second { continue }
    tear = Tear {
      from: @cells[from],
      to: @cells[to],
      width: distance(places[from], places[to]) else continue,
    }

    edit shortest = tears.get_or_insert((min(first, second), max(first, second)), tear)
    if tear.width < shortest.width { shortest = tear }
  }

  tears.values()
}

// A family is all that the bonds joined when it was painted, whatever has become of them since.
fn Marker.find_specks(self, places: [Vec2?], pieces: [Size?]) -> List<Speck> {
  claim every speck in result {
    any k, cell in @cells {
      speck.cell == cell and identical(places.get(k), some(some(speck.at)))
    }
  }

  var families = UnionFind.new(), specks = List<Speck>()
  for (a, b) in @bonds { _ = families.union(a, b) }
  for k, cell in @cells {
    (some(at), some(piece)) = (places[k], pieces[k]) else continue
    specks.push(Speck { cell, at, piece, family: families.find(k) })
  }

  specks
}

fn distance(from: Vec2?, to: Vec2?) -> F32? { ((try to) - (try from)).length() }

// Numbers the piece that each cell is in. A crumb or a shaved cell has none.
fn Marker.find_pieces(self, places: [Vec2?]) -> List<Size?> {
  var groups = UnionFind.new()
  for (a, b) in @bonds {
    if distance(places[a], places[b]) is some(span) and span <= longest_bond {
      _ = groups.union(a, b)
    }
  }

  labels = groups.labels(@cells.size)
  var sizes = List.filled(@cells.size, 0)
  for label in labels { sizes[label] += 1 }
  labels.map(label => if sizes[label] >= smallest_piece { some(label) } else { none })
}

// Whether these bonds lead from each anchor to its cell, in no more than so many steps.
spec fn are_within(anchors: [Size?], bonds: [Bond], steps: Int) -> Bool {
  every k, anchor in anchors {
    if anchor is some(from) { leads(bonds, from, k, steps) }
  }
}

// A fault grinds off crumbs, which may be all that joined two pieces. So a crumb stands in for a
// cell of a piece that it was painted near, which is its anchor. Any other cell is its own.
fn find_anchors(bonds: [Bond], pieces: [Size?]) -> List<Size?> {
  claim are_within(result, bonds, crumb_reach)

  var anchors = List<Size?>.filled_by(pieces.size, k => pieces[k].map(_ => k))
  for steps in 0..crumb_reach {
    invariant are_within(anchors, bonds, steps)

    known = copy anchors
    for (a, b) in bonds {
      invariant are_within(anchors, bonds, steps + 1)

      anchors[a] = anchors[a] else known[b]
      anchors[b] = anchors[b] else known[a]
    }
  }

  anchors
}
