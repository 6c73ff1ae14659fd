// Draws the sand, with a quad for each cell.
import graphics as g
import shading { Quad, Rgb, Rgba, Vec2, exp, mix, noise, rgb, saturate, smoothstep, vec2 }
import ./beds { bed_of_each_row }
import ./camera { Projection }
import ./places { box_mm, column_mm }
import ./poses { Pose }
import ./sand { home_row }
import ./timeline { Timeline }

// `cover` is how many cells lie on this one.
pub data Grain {
  before: Pose,
  after: Pose,
  home: Vec2,
  color: Rgb,
  cover: F32,
  is_wet: Bool = false,
}

// A grain's skirt has to be covered by whatever is under it. So each column is listed from the top
// down, and the sand that's moving comes before the sand that it rides over.
pub fn list_grains(timeline: Timeline, colors: [Rgb]) -> List<Grain> {
  box = timeline.box()
  wet_rows = bed_of_each_row(box.beds).map(bed => box.wet[bed])
  var moving = List<Grain>(), still = List<Grain>()
  for column in box.sand.columns {
    for y, cell in reverse column {
      after = timeline.after[cell] else panic("a cell in the box has a pose")
      before = timeline.before[cell] else after
      grain = Grain {
        before,
        after,
        home: places.home(cell),
        color: colors[cell],
        cover: F32(column.size - 1 - y),
        is_wet: wet_rows[home_row(cell)],
      }

      if before.at == after.at { still.push(grain) } else { moving.push(grain) }
    }
  }

  moving + still
}

// The cells that were shaved off, which are only drawn in the strip.
pub fn list_shavings(timeline: Timeline, colors: [Rgb]) -> List<Grain> {
  timeline.box().sand.shaved.map(cell => {
    home = Pose { at: places.home(cell) }
    Grain { before: home, after: home, home: home.at, color: colors[cell], cover: 0 }
  })
}

// Dims all the sand but the rows that were laid between two heights. `strength` is from 0 to 1.
pub data Spotlight { bottom: F32 = 0, top: F32 = 0, strength: F32 = 0 }

pub fn Spotlight.follow(edit self, rows: (Size, Size)?, seconds: F32) {
  @strength = saturate(@strength + seconds * (if rows is none { -4 } else { 4 }))
  if rows is some((bottom, top)) { (@bottom, @top) = (F32(bottom), F32(top)) }
}

// A dark bed needs more light to stand out. The rest fade to slate, since dim dyes look muddy.
fn Spotlight.color_of(self, grain: Grain, spot: Vec2) -> Rgb {
  dye = if grain.is_wet { soaked(grain.color, spot) } else { grain.color }
  lit = dye * max(0.6 / max(max(dye.r, dye.g), dye.b), 1.1)
  faded = rgb(0.5, 0.68, 1.2) * (0.045 + 0.05 * (dye.r + dye.g + dye.b)) + dye * 0.07
  dye.mix(if @bottom < grain.home.y < @top { lit } else { faded }, @strength)
}

// Beds that are `depth` deep in all began to fall into the box this many seconds ago.
pub data Pour { seconds: F32, depth: F32 }

pub const pour_seconds: F32 = 2.6

// How far above its place a grain still is. The beds land in order, each from left to right.
fn Pour.height_of(self, grain: Grain) -> F32 {
  order = 0.15
    + 0.5 * grain.home.y / @depth
    + 0.31 * grain.home.x / box_mm
    + 0.03 * noise(grain.home * 7.3)
  max(order * pour_seconds - @seconds, 0) * 700
}

// A cell's quad hangs down this many millimeters, and the cells below are drawn over it. That fills
// the gaps that leaning cells would leave along a fault.
const skirt: F32 = 5

pub fn Grain.quad_in_box(self, view: Projection, progress: F32, pour: Pour) -> Quad {
  falling = pour.height_of(self)
  if falling > 0 {
    sway = (noise(@home * 3.1) - 0.5) * 9
    return Quad.rectangle(
      view.to_window(@after.at + vec2(sway, falling)),
      vec2(0.8, 2.4) * view.scale,
      0,
    )
  }

  (left, right) =
    (mix(@before.left, @after.left, progress), mix(@before.right, @after.right, progress))
  top = @before.at.mix(@after.at, progress) + vec2(0, 1 + (left + right) / 4)
  Quad {
    center: view.to_window(top - vec2(0, skirt / 2)),
    across: view.stretch(vec2(column_mm, (right - left) / 2) * 0.505),
    down: view.stretch(vec2(0, -skirt / 2)),
  }
}

pub fn Grain.color_in_box(
  self,
  pixel: g.Fragment,
  view: Projection,
  spotlight: Spotlight,
) -> Rgba? {
  if pixel.position_2d().y > view.origin.y { return none }

  below_top = pixel.uv.y * skirt
  lit = 0.74 + 0.26 * exp(-@cover / 45) + 0.3 * smoothstep(2.5, 0, @cover)
  spot = @home + vec2((pixel.uv.x - 0.5) * column_mm, 1 - below_top)
  (spotlight.color_of(self, spot) * (lit * texture(spot))).with_alpha(
    saturate(below_top * view.scale.y)
  )
}

pub fn Grain.quad_in_strip(self, view: Projection) -> Quad {
  Quad.rectangle(view.to_window(@home), vec2(column_mm, 1) * view.scale * 1.02, 0)
}

pub fn Grain.color_in_strip(
  self,
  pixel: g.Fragment,
  view: Projection,
  spotlight: Spotlight,
) -> Rgba? {
  spot = view.to_box(pixel.position_2d())
  (spotlight.color_of(self, spot) * (0.8 * texture(spot))).opaque()
}

pub fn Grain.color_as_shaving(self, pixel: g.Fragment) -> Rgba? {
  hatch = ((pixel.position_2d().x + pixel.position_2d().y) * 0.9).sin()
  (@color * (0.03 + 0.4 * smoothstep(0.5, 0.95, hatch))).opaque()
}

// Speckles and fine laminae. They're tied to where the sand was laid, so they fold along with it.
fn texture(spot: Vec2) -> F32 {
  speckle = noise(spot * 1.15)
  laminae = noise(vec2(spot.x * 0.012, spot.y * 0.55))
  0.72 + speckle * 0.3 + laminae * 0.26
}

// Wet sand is a darker shade of its dye, with glints of water that fold along with it.
fn soaked(dye: Rgb, spot: Vec2) -> Rgb {
  glint = smoothstep(0.74, 0.92, noise(spot * vec2(0.12, 0.75)))
  (dye * 0.75).mix(rgb(0.3, 0.68, 1), 0.85 * glint)
}
