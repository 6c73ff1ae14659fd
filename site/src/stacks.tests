// Helpers that make stacks of beds.
import ./beds { Bed, Dye, Kind, Recipe, Thickness, thickest }

// Weak Brick under strong Teal, each this many millimeters thick unless Teal is given its own. The
// thinner they are, the quicker a test is.
pub fn two_beds(thickness: Thickness, teal: Thickness? = none) -> List<Bed> {
  [
    Bed { dye: :brick, kind: :weak, thickness },
    Bed { dye: :teal, kind: :strong, thickness: teal else thickness },
  ]
}

pub fn thrust_belt_with(brick: Kind = :weak, teal: Kind = :weak) -> List<Bed> {
  Recipe.thrust_belt.beds().map(bed => match bed.dye {
    :brick => Bed { ..bed, kind: brick }
    :teal => Bed { ..bed, kind: teal }
    else => bed
  })
}

pub fn thickest_beds(kind: Kind) -> List<Bed> {
  Dye.all.map(dye => Bed { dye, kind, thickness: thickest })
}
