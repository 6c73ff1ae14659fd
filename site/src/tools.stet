// What the pointer does in the sand, and how each tool looks.
import shading { Vec2, srgb, vec2, white }
import ./camera { Projection }
import ./erosion { blade_reach }
import ./places { column_mm }
import ./shapes { Plate }

pub table Tool | label: Str | hint: Str {
  trace        | "Trace"    | "Drag the brass knob to move the wall. Point at a bed to see where it lay."
  shave        | "Shave"    | "Drag across the peaks, and watch where the glowing fault breaks next."
}

// A steel scraper with a wooden grip. `edge` is the middle of its edge, in pixels.
pub fn blade_plates(edge: Vec2, view: Projection) -> List<Plate> {
  reach = (F32(blade_reach) + 0.5) * column_mm * view.scale.x
  [
    Plate {
      from: edge + vec2(-reach, -24),
      to: edge + vec2(reach, 0),
      top: srgb(0x66738c).opaque(),
      bottom: white.opaque(),
      rounding: 1,
    },
    Plate {
      from: edge + vec2(-reach - 2, -34),
      to: edge + vec2(reach + 2, -22),
      top: srgb(0xc08a55).opaque(),
      bottom: srgb(0x6e4526).opaque(),
      rounding: 5,
    },
  ]
}
