// Lays the box out in the window, and closes in on the sand as the wall leaves less of it.
import shading { Vec2, exp, mix, vec2 }
import ./places { box_mm, column_mm }
import ./sandbox { full_travel }

part layout

// Turns millimeters in the box into pixels in the window. `origin` is the box's bottom left corner.
pub data Projection { origin: Vec2, scale: Vec2 }

pub fn Projection.to_window(self, place: Vec2) -> Vec2 { @origin + @stretch(place) }

pub fn Projection.stretch(self, span: Vec2) -> Vec2 { vec2(span.x, -span.y) * @scale }

pub fn Projection.to_box(self, pixel: Vec2) -> Vec2 {
  vec2(pixel.x - @origin.x, @origin.y - pixel.y) / @scale
}

// This much sky stays in view above the sand, in millimeters.
const over_peak: F32 = 16

// The camera shows the box from `left` to its far end, and up to `top`. The sand now reaches
// `summit`, and was laid `depth` deep. Those are in millimeters, and `window` is in pixels.
// `beds` is how many the legend lists.
pub type Camera {
  pub window: Vec2 = vec2(1280, 800),
  pub has_kept: Bool = false,
  pub beds: Size = 6,
  pub readonly left: F32 = 0,
  top: F32 = 0,
  pub summit: F32 = 0,
  eased_summit: F32 = 0,
  pub readonly depth: F32 = 60,
}

pub fn Camera.new() -> Camera { Camera {} }

// `height` is that of the glass.
pub fn Camera.follow(edit self, left: F32, height: F32, depth: F32, seconds: F32) {
  ease = 1 - exp(-seconds * 2.5)

  // It draws back faster than it closes in, to keep up with a rewind.
  @left = mix(@left, left, if left < @left { 1 - exp(-seconds * 14) } else { ease })
  @top = mix(@top, max(@summit, height) + over_peak, ease)
  @eased_summit = mix(@eased_summit, @summit, ease)
  @depth = depth
}

// A tall window would show only a sliver of sand, so there the beds are drawn thicker.
fn Camera.wanted_stretch(self) -> F32 { (1.9 * @window.y / @window.x).clamp(1, 2.4) }

// Two boxes, or one in a narrow window, have so little height that they give up their stretch
// before any width. Any other box shrinks as a whole.
fn Camera.least_stretch(self) -> F32 {
  if @has_kept or @is_narrow() { 1 } else { @wanted_stretch() }
}

// The live box as it is now. It's as large as four limits allow.
pub fn Camera.on_box(self) -> Projection {
  (room, margin, span) = (@room(), @margin(), box_mm - @left)

  // Each limit is the most pixels to a millimeter at which one thing fits, so the least wins.
  length_fits = (room.right - margin) / span
  glass_fits = room.height / max(@top, 1)
  label_fits = room.for_labeled_peak / max(@eased_summit, 1)
  summit_fits = room.for_peak / max(@summit + 1, 1)

  // The first three follow the camera's easing, so they can set the width. The last doesn't, and
  // only flattens a peak that outgrows the view while the camera keeps still for a held wall.
  height_fits = min(glass_fits, label_fits)
  across = min(length_fits, height_fits / @least_stretch())
  up = min(across * @wanted_stretch(), min(height_fits, summit_fits))

  // A box that doesn't fill the length is in the middle of it, or as near as the legend allows.
  wall = min(margin + (@length() - span * across) / 2, room.right - span * across)
  Projection { origin: vec2(wall - @left * across, @floor()), scale: vec2(across, up) }
}

// The kept box lies straight above the live one, at the same scale.
pub fn Camera.on_kept(self) -> Projection {
  live = @on_box()
  Projection { ..live, origin: live.origin - vec2(0, @box_height(@shown()) + nameplate_height) }
}

// Whether a pixel is level with the kept box and its base, or above them.
pub fn Camera.is_over_kept(self, pixel: Vec2) -> Bool {
  @has_kept and pixel.y < @floor() - @box_height(@shown())
}

// The strip under the box, which shows the beds as they were laid. It's always the same height.
pub fn Camera.on_strip(self) -> Projection {
  scale = @length() / box_mm
  Projection {
    origin: vec2(@margin(), @window.y - @toolbar_height()),
    scale: vec2(scale, @window.y * strip_share / @depth),
  }
}
