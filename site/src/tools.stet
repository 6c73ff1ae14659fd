// What the pointer does in the sand, and how each tool looks.
import shading { Vec2, srgb, vec2, white }
import ./camera { Projection }
import ./erosion { blade_reach }
import ./markers { Paint }
import ./paintwork { Paintwork, brush_radius }
import ./places { column_mm }
import ./shapes { Plate, Stroke, add_ring, dot }

pub table Tool | label: Str | usual_hint: Str {
  trace        | "Trace"    | "Drag the brass knob to move the wall. Point at a bed to see where it lay."
  shave        | "Shave"    | "Drag across the peaks, and watch where the glowing fault breaks next."
  paint        | "Paint"    | "Paint a marker across the beds, then push to see how far it tears."
}

// A marker that's replaced can't be brought back, so the brush gives a warning first.
pub fn Tool.hint(self, paintwork: Paintwork) -> Str {
  if self is :paint and paintwork.markers.size == Paint.all.size {
    return "There are four markers, so the next one replaces the oldest."
  }

  @usual_hint
}

// A steel scraper with a wooden grip. `edge` is the middle of its edge, in pixels.
pub fn blade_plates(edge: Vec2, view: Projection) -> List<Plate> {
  reach = (F32(blade_reach) + 0.5) * column_mm * view.scale.x
  [
    Plate {
      from: edge + vec2(-reach, -24),
      to: edge + vec2(reach, 0),
      top: srgb(0x66738c).opaque(),
      bottom: white.opaque(),
      rounding: 1,
    },
    Plate {
      from: edge + vec2(-reach - 2, -34),
      to: edge + vec2(reach + 2, -22),
      top: srgb(0xc08a55).opaque(),
      bottom: srgb(0x6e4526).opaque(),
      rounding: 5,
    },
  ]
}

pub fn add_brush(edit strokes: List<Stroke>, at: Vec2, view: Projection, paint: Paint) {
  radius = brush_radius * view.scale.x
  strokes.push(dot(at, radius, srgb(paint.hex).with_alpha(0.6)))
  add_ring(edit strokes, at, radius + 1, white.opaque())
}
