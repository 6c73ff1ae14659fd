// The apparatus: a glass box on a ruled base, and a wall on the end of a screw.
import shading { Vec2, srgb, vec2, white }
import ./camera { Projection }
import ./places { box_mm, column_mm }
import ./shapes { Plate, Stroke, add_line }
import ./timeline { Timeline }

const steel = srgb(0xaab4c4)
const dark_steel = srgb(0x434c60)
const brass = srgb(0xffd479)
const dark_brass = srgb(0xb9792a)
const oak = srgb(0x5b4032)
const dark_oak = srgb(0x33231d)
const glass = srgb(0xcfe6ff)

const wall_thickness: F32 = 9
const base_pixels: F32 = 20

// `wall` is how far in the wall's face is, and `height` is that of the box, both in millimeters.
pub data Rig { view: Projection, wall: F32, height: F32 }

// The box is built to suit its beds, and its wall is always higher than the sand against it.
pub fn Rig.around(timeline: Timeline, view: Projection) -> Rig {
  sand = timeline.box().sand
  height = F32(max(sand.depth * 2 + 40, sand.columns[0].size))
  Rig { view, wall: timeline.travel * column_mm, height }
}

// The middle of the knob on the wall, in pixels.
pub fn Rig.knob(self) -> Vec2 { @at(@wall - wall_thickness, @height * 0.4) - vec2(17, 0) }

// How far across the window the wall's face is.
pub fn Rig.face(self) -> F32 { @at(@wall, 0).x }

// The wall can be grabbed anywhere from its knob to its face.
pub fn Rig.is_on_wall(self, pixel: Vec2) -> Bool {
  @knob().x - 30 < pixel.x < @face() + 4 and @at(0, @height).y - 30 < pixel.y < @view.origin.y + 10
}

fn Rig.at(self, x: F32, y: F32) -> Vec2 { @view.to_window(vec2(x, y)) }

// The back of the box, which goes behind the sand.
pub fn Rig.pane(self) -> Plate {
  Plate {
    from: @at(-30, @height),
    to: @at(box_mm + 2, 0),
    top: glass.with_alpha(0.01),
    bottom: glass.with_alpha(0.022),
  }
}

// The screw and the knob. A kept box has neither, since its wall can't be held.
pub fn Rig.handle(self) -> List<Plate> {
  knob = @knob()
  [
    Plate {
      from: vec2(-9, knob.y - 5),
      to: knob + vec2(0, 5),
      top: steel.opaque(),
      bottom: dark_steel.opaque(),
    },
    Plate {
      from: knob - vec2(17, 24),
      to: knob + vec2(18, 24),
      top: brass.opaque(),
      bottom: dark_brass.opaque(),
      rounding: 8,
    },
  ]
}

// The wall, the far end and the base.
pub fn Rig.plates(self) -> List<Plate> {
  (metal, shadow) = (steel.opaque(), dark_steel.opaque())
  [
    Plate {
      from: @at(@wall - wall_thickness, @height + 4),
      to: @at(@wall, 0),
      top: metal,
      bottom: shadow,
    },
    Plate { from: @at(box_mm, @height + 4), to: @at(box_mm + 6, 0), top: metal, bottom: shadow },
    Plate {
      from: @at(-48, 0),
      to: @at(box_mm + 14, 0) + vec2(0, base_pixels),
      top: oak.opaque(),
      bottom: dark_oak.opaque(),
    },
  ]
}

pub fn Rig.add_markings(self, edit strokes: List<Stroke>) {
  @add_ruler(edit strokes)
  knob = @knob()
  for x in 24..knob.x.to_int_clamped(0, 9999) + 9 by 7 {
    thread = knob - vec2(F32(x), 0)
    add_line(
      edit strokes,
      [thread + vec2(1.5, -4), thread + vec2(-1.5, 4)],
      0.7,
      dark_steel.opaque(),
    )
  }

  for side in [F32(-1), 1] {
    arrow = [vec2(4 * side, -6), vec2(10 * side, 0), vec2(4 * side, 6)]
    add_line(edit strokes, arrow.map(point => knob + point), 1.2, dark_oak.opaque())
  }

  add_line(edit strokes, [@at(-30, @height), @at(box_mm, @height)], 0.5, white.with_alpha(0.14))
}

// There's a tick for each centimeter.
fn Rig.add_ruler(self, edit strokes: List<Stroke>) {
  for cm in 0..=(box_mm / 10).to_int_clamped() {
    top = @at(F32(cm) * 10, 0) + vec2(0, 2)
    reach: F32 = if cm % 10 == 0 { 13 } else if cm % 5 == 0 { 8 } else { 4 }
    add_line(edit strokes, [top, top + vec2(0, reach)], 0.5, brass.with_alpha(0.55))
  }
}
