// The part of the camera that knows what the page's own parts take up, in pixels. These follow
// style.css, and fit.tests checks them against the page.
part of camera

pub data Area { from: Vec2, to: Vec2 }

pub fn Area.overlaps(self, other: Area) -> Bool {
  @from.x < other.to.x and other.from.x < @to.x and @from.y < other.to.y and other.from.y < @to.y
}

// The places that have the chart or a figure in them, which no tag may cover.
pub fn Camera.figures(self) -> List<Area> {
  var areas: List<Area> = [@header()]
  if @legend() is some(legend) { areas.push(legend) }
  if @has_kept {
    base = @on_kept().origin.y
    areas.push(Area { from: vec2(0, base), to: vec2(@window.x, base + nameplate_height) })
  }

  areas
}

fn Camera.is_short(self) -> Bool { @window.y <= 520 }
fn Camera.is_narrow(self) -> Bool { @window.x <= 760 }

// The title, the figures and the chart. A short window has only the title.
fn Camera.header(self) -> Area {
  size = if @is_short() {
    vec2(0, min(@window.y * 0.15, 130))
  } else if @is_narrow() {
    vec2(@window.x, if @has_kept { 160 } else { 146 })
  } else if @window.x <= 1120 {
    vec2(470, if @has_kept { 160 } else { 140 })
  } else {
    vec2(if @has_kept { 800 } else { 540 }, 147)
  }

  Area { from: Vec2.zero(), to: size }
}

// It's in the top right corner, or in a narrow window, under the header in two columns.
fn Camera.legend(self) -> Area? {
  if @is_short() { return none }
  if @is_narrow() {
    top = @header().to.y
    return Area {
      from: vec2(0, top),
      to: vec2(@window.x, top + 34 + F32(@beds.ceil_div(2)) * 19.2),
    }
  }

  Area { from: vec2(@window.x - 325, 0), to: vec2(@window.x, 56 + F32(@beds) * 21.6) }
}

// Below this, nothing is in the way but a legend that's in the corner.
fn Camera.ceiling(self) -> F32 {
  if @is_narrow() and @legend() is some(legend) { legend.to.y } else { @header().to.y }
}

fn Camera.corner_legend(self) -> Area? {
  if @is_narrow() { none } else { @legend() }
}

// A phone has two rows of buttons.
fn Camera.toolbar_height(self) -> F32 {
  if @window.x <= 560 { 118 } else { 84 }
}

// The gap between the live box and the strip.
const bench_height: F32 = 64

// The kept box's figures lie along its base.
const nameplate_height: F32 = 22

// A marker's label fits in this much sky. With two boxes, it's all on one line.
fn Camera.label_room(self) -> F32 {
  if @is_short() { 0 } else if @has_kept { 25 } else { 62 }
}
