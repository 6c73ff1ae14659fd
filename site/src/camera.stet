// Lays the box out in the window, and closes in on the sand as the wall leaves less of it.
import shading { Vec2, exp, mix, vec2 }
import ./places { box_mm, column_mm }
import ./sandbox { full_travel }

part layout

// Turns millimeters in the box into pixels in the window. `origin` is the box's bottom left corner.
pub data Projection { origin: Vec2, scale: Vec2 }

pub fn Projection.to_window(self, place: Vec2) -> Vec2 { @origin + @stretch(place) }

pub fn Projection.stretch(self, span: Vec2) -> Vec2 { vec2(span.x, -span.y) * @scale }

pub fn Projection.to_box(self, pixel: Vec2) -> Vec2 {
  vec2(pixel.x - @origin.x, @origin.y - pixel.y) / @scale
}

// This much sky stays in view above the sand, in millimeters.
const over_peak: F32 = 16

// The camera shows the box from `left` to its far end, and up to `top`. The sand now reaches
// `summit`, which `peak` eases toward, and was laid `depth` deep. Those are in millimeters, and
// `window` is in pixels. `beds` is how many the legend lists.
pub type Camera {
  pub window: Vec2 = vec2(1280, 800),
  pub has_kept: Bool = false,
  pub beds: Size = 6,
  pub readonly left: F32 = 0,
  top: F32 = 0,
  pub summit: F32 = 0,
  peak: F32 = 0,
  pub readonly depth: F32 = 60,
}

pub fn Camera.new() -> Camera { Camera {} }

// `height` is that of the glass.
pub fn Camera.follow(edit self, left: F32, height: F32, depth: F32, seconds: F32) {
  ease = 1 - exp(-seconds * 2.5)

  // It draws back faster than it closes in, to keep up with a rewind.
  @left = mix(@left, left, if left < @left { 1 - exp(-seconds * 14) } else { ease })
  @top = mix(@top, max(@summit, height) + over_peak, ease)
  @peak = mix(@peak, @summit, ease)
  @depth = depth
}

// A tall window would show only a sliver of sand, so there the beds are drawn thicker.
fn Camera.exaggeration(self) -> F32 { (1.9 * @window.y / @window.x).clamp(1, 2.4) }

// The pixels that are kept for the wall and its knob, and the pixels that are left for the sand.
fn Camera.margin(self) -> F32 { max(@window.x * 0.07, 50) }
fn Camera.room(self) -> F32 { max(@window.x * 0.975 - @margin(), 1) }

// How far down the window the live box's floor is, and the pixels above it that each box may fill.
fn Camera.floor(self) -> F32 { @on_strip().to_window(vec2(0, @depth)).y - bench_height }

fn Camera.story(self) -> F32 { @story_under(@shown()) }

fn Camera.story_under(self, shown: Shown) -> F32 {
  height = @floor() - @ceiling(shown)
  max(if @has_kept { (height - nameplate_height) / 2 } else { height }, 1)
}

// The pixels that a peak may rise. One box keeps its peak under the legend, and two stay beside
// that.
fn Camera.clearance(self) -> F32 {
  if @corner_legend() is some(legend) and not @has_kept {
    return (@floor() - legend.to.y).clamp(1, @story())
  }

  @story()
}

// The live box as it is now. Two boxes, or one in a narrow window, have so little height that they
// give up their stretch before any width.
pub fn Camera.on_box(self) -> Projection {
  span = box_mm - @left
  right = if @corner_legend() is some(legend) and @has_kept {
    legend.from.x
  } else {
    @margin() + @room()
  }

  under_label = max(min(@clearance(), @story() - @label_room()), 1)
  headroom = min(@story() / max(@top, 1), under_label / max(@peak, 1))
  least_stretch = if @has_kept or @is_narrow() { 1 } else { @exaggeration() }
  scale = min((right - @margin()) / span, headroom / least_stretch)
  wall = min(@margin() + (@room() - span * scale) / 2, right - span * scale)

  // A peak can outgrow the view while the camera keeps still, and then only its heights can give.
  tallest = min(headroom, @clearance() / max(@summit + 1, 1))
  Projection {
    origin: vec2(wall - @left * scale, @floor()),
    scale: vec2(scale, min(scale * @exaggeration(), tallest)),
  }
}

// The kept box lies straight above the live one, at the same scale.
pub fn Camera.on_kept(self) -> Projection {
  live = @on_box()
  Projection { ..live, origin: live.origin - vec2(0, @story() + nameplate_height) }
}

// Whether a pixel is level with the kept box and its base, or above them.
pub fn Camera.is_over_kept(self, pixel: Vec2) -> Bool {
  @has_kept and pixel.y < @floor() - @story()
}

// The strip under the box, which shows the beds as they were laid. It's always the same height.
pub fn Camera.on_strip(self) -> Projection {
  scale = @room() / box_mm
  Projection {
    origin: vec2(@margin(), @window.y - @toolbar_height()),
    scale: vec2(scale, @window.y * 0.1 / @depth),
  }
}
