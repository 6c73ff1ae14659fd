// Lays the box out in the window, and closes in on the sand as the wall leaves less of it.
import shading { Vec2, exp, mix, vec2 }
import ./places { box_mm }

// Turns millimeters in the box into pixels in the window. `origin` is the box's bottom left corner.
pub data Projection { origin: Vec2, scale: Vec2 }

pub fn Projection.to_window(self, place: Vec2) -> Vec2 { @origin + @stretch(place) }

pub fn Projection.stretch(self, span: Vec2) -> Vec2 { vec2(span.x, -span.y) * @scale }

pub fn Projection.to_box(self, pixel: Vec2) -> Vec2 {
  vec2(pixel.x - @origin.x, @origin.y - pixel.y) / @scale
}

// This much sky stays in view above the sand, in millimeters.
const over_peak: F32 = 16

// What the page's own parts take up, in pixels.
const toolbar_height: F32 = 84
const bench_height: F32 = 64

// The camera shows the box from `left` to its far end, and up to `top`. The beds were laid `depth`
// deep. Those are in millimeters, and `window` is in pixels.
pub type Camera {
  pub window: Vec2 = vec2(1280, 800),
  pub readonly left: F32 = 0,
  top: F32 = 0,
  pub readonly depth: F32 = 60,
}

pub fn Camera.new() -> Camera { Camera {} }

pub fn Camera.follow(edit self, left: F32, peak: F32, depth: F32, seconds: F32) {
  ease = 1 - exp(-seconds * 2.5)

  // It draws back faster than it closes in, to keep up with a rewind.
  @left = mix(@left, left, if left < @left { 1 - exp(-seconds * 14) } else { ease })
  @top = mix(@top, peak + over_peak, ease)
  @depth = depth
}

// A tall window would show only a sliver of sand, so there the beds are drawn thicker.
fn Camera.exaggeration(self) -> F32 { (1.9 * @window.y / @window.x).clamp(1, 2.4) }

// The pixels that are kept for the wall and its knob, and the pixels that are left for the sand.
fn Camera.margin(self) -> F32 { max(@window.x * 0.07, 50) }
fn Camera.room(self) -> F32 { max(@window.x * 0.975 - @margin(), 1) }

// The box as it is now.
pub fn Camera.on_box(self) -> Projection {
  floor = @on_strip().to_window(vec2(0, @depth)).y - bench_height
  span = box_mm - @left
  header_height = min(@window.y * 0.15, 130)
  headroom = max(floor - header_height, 1) / max(@top, 1)
  scale = min(@room() / span, headroom / @exaggeration())
  Projection {
    origin: vec2(@margin() + (@room() - span * scale) / 2 - @left * scale, floor),
    scale: vec2(1, @exaggeration()) * scale,
  }
}

// The strip under the box, which shows the beds as they were laid. It's always the same height.
pub fn Camera.on_strip(self) -> Projection {
  scale = @room() / box_mm
  Projection {
    origin: vec2(@margin(), max(@window.y - toolbar_height, @window.y * 0.8)),
    scale: vec2(scale, @window.y * 0.1 / @depth),
  }
}
