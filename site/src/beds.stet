// The beds that can be laid in the box, and some recipes for them.
import json { Json }
import shading { Rgb, srgb }
import ./effort { Friction }

pub table Kind | label: Str | friction: Friction {
  strong       | "Strong"   | 80
  weak         | "Weak"     | 55
  slippery     | "Slippery" | 13
}

pub table Dye | label: Str | hex: u32 | css: Literal {
  brick       | "Brick"    | 0xb8432f | "#b8432f"
  cream       | "Cream"    | 0xf3dfb4 | "#f3dfb4"
  teal        | "Teal"     | 0x23808c | "#23808c"
  ochre       | "Ochre"    | 0xe9a233 | "#e9a233"
  plum        | "Plum"     | 0x74406e | "#74406e"
  coral       | "Coral"    | 0xee8866 | "#ee8866"
  moss        | "Moss"     | 0x7f9c4a | "#7f9c4a"
  ice         | "Ice"      | 0xbfe3f2 | "#bfe3f2"
}

// A row of cells is a millimeter thick.
pub const thinnest = 3
pub const thickest = 16
pub type Thickness = Int where thinnest <= it <= thickest

pub data Bed { key dye: Dye, kind: Kind, thickness: Thickness }
pub Bed is Json

// Water can't make a slippery bed any more so.
pub fn Bed.can_be_wet(self) -> Bool { @kind is not :slippery }

// Beds are listed from the floor up. This is the lowest row of one, or for `beds.size`, the number
// of rows in all.
pub fn first_row(beds: [Bed], bed: Size) -> Size {
  require bed <= beds.size

  beds[..bed].sum(below => below.thickness)
}

// Whether a row is one of a bed's.
pub spec fn is_row_of(beds: [Bed], bed: Size, row: Int) -> Bool {
  bed < beds.size and first_row(beds, bed) <= row < first_row(beds, bed + 1)
}

// Which bed each row belongs to.
pub fn bed_of_each_row(beds: [Bed]) -> List<Size> {
  claim result.size == first_row(beds, beds.size)
  claim every row, bed in result { is_row_of(beds, bed, row) }

  var rows = List<Size>()
  for index, bed in beds { rows.grow_by(bed.thickness, index) }
  rows
}

// The color of each row.
pub fn row_colors(beds: [Bed]) -> List<Rgb> {
  bed_of_each_row(beds).map(bed => srgb(beds[bed].dye.hex))
}

// Adds a bed on top, in a dye that isn't in use, if there is one.
pub fn with_new_bed(beds: [Bed]) -> List<Bed> {
  dye = Dye.all.first_where(dye => beds.all(laid => laid.dye != dye)) else return beds
  beds + [bed(dye, :weak, 8)]
}

pub table Recipe | label: Str {
  thrust_belt    | "Thrust belt"
  salt_floor     | "Salt floor"
  two_stories    | "Two stories"
  thin_skin      | "Thin skin"
  layer_cake     | "Layer cake"
}

pub fn Recipe.beds(self) -> List<Bed> {
  match self {
    :thrust_belt => [
      bed(:brick, :weak, 10), bed(:cream, :strong, 10), bed(:teal, :weak, 10),
      bed(:ochre, :strong, 10), bed(:plum, :weak, 10), bed(:coral, :strong, 10),
    ]
    :salt_floor => [
      bed(:ice, :slippery, 5), bed(:plum, :strong, 13), bed(:coral, :weak, 10),
      bed(:cream, :strong, 12), bed(:brick, :weak, 10), bed(:ochre, :strong, 10),
    ]
    :two_stories => [
      bed(:plum, :strong, 14), bed(:brick, :strong, 12), bed(:ochre, :strong, 12),
      bed(:ice, :slippery, 5), bed(:teal, :weak, 9), bed(:cream, :strong, 9), bed(:moss, :weak, 9),
    ]
    :thin_skin => [
      bed(:teal, :weak, 8), bed(:cream, :weak, 7), bed(:brick, :weak, 7),
      bed(:ochre, :weak, 7), bed(:moss, :weak, 7),
    ]
    :layer_cake => [
      bed(:ice, :slippery, 3), bed(:plum, :strong, 14), bed(:teal, :strong, 14),
      bed(:moss, :weak, 8), bed(:cream, :slippery, 3), bed(:brick, :weak, 7),
      bed(:ochre, :strong, 7), bed(:coral, :weak, 7),
    ]
  }
}

fn bed(dye: Dye, kind: Kind, thickness: Thickness) -> Bed { Bed { dye, kind, thickness } }
