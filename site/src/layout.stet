// The part of the camera that knows what the page's own parts take up, in pixels. These follow
// style.css, and fit.tests checks them against the page.
part of camera

pub data Area { from: Vec2, to: Vec2 }

pub fn Area.overlaps(self, other: Area) -> Bool {
  @from.x < other.to.x and other.from.x < @to.x and @from.y < other.to.y and other.from.y < @to.y
}

// The places that have the chart or a figure in them, which no tag may cover.
pub fn Camera.figures(self) -> List<Area> {
  var areas: List<Area> = [@header(@shown())]
  if @legend(@shown()) is some(legend) { areas.push(legend) }
  if @has_kept {
    base = @on_kept().origin.y
    areas.push(Area { from: vec2(0, base), to: vec2(@window.x, base + nameplate_height) })
  }

  areas
}

fn Camera.is_short(self) -> Bool { @window.y <= 520 }
fn Camera.is_narrow(self) -> Bool { @window.x <= 760 }

// What the page shows above the boxes, from the most to the least.
pub table Shown | has_legend: Bool | has_hint: Bool | has_figures: Bool {
  everything    | true             | true           | true
  no_legend     | false            | true           | true
  no_hint       | false            | false          | true
  title_only    | false            | false          | false
}

// In a narrow window the words lie above the boxes, so they give way until those have room. The
// figures outlast the room for a marker's label. No push changes this.
pub fn Camera.shown(self) -> Shown {
  if not @is_narrow() { return :everything }
  Shown.all.first_where(shown => {
    @story_under(shown) >= @least_story() + (if shown.has_hint { @label_height() } else { 0 })
  }) else :title_only
}

// No recipe's range is this high, with the sky over it. It's in millimeters.
const tallest_range: F32 = 230

const widest_phone: F32 = 430

// In this much height, any recipe's sand can span half of a phone's width, even when it's shortest.
fn Camera.least_story(self) -> F32 {
  shortest = box_mm - F32(full_travel) * column_mm
  min(@window.x, widest_phone) / 2 / shortest * tallest_range
}

// These are for a narrow window.
const title_height: F32 = 40
const hint_height: F32 = 44

// The title, the hint, the figures and the chart. A short window has only the first two.
fn Camera.header(self, shown: Shown) -> Area {
  size = if @is_short() {
    vec2(0, min(@window.y * 0.15, if shown.has_hint { 130 } else { title_height }))
  } else if not shown.has_figures {
    vec2(@window.x, title_height)
  } else if @is_narrow() {
    height: F32 = if @has_kept { 160 } else { 146 }
    vec2(@window.x, if shown.has_hint { height } else { height - hint_height })
  } else if @window.x <= 1120 {
    vec2(470, if @has_kept { 160 } else { 140 })
  } else {
    vec2(if @has_kept { 800 } else { 540 }, 147)
  }

  Area { from: Vec2.zero(), to: size }
}

// It's in the top right corner, or in a narrow window, under the header in two columns.
fn Camera.legend(self, shown: Shown) -> Area? {
  if @is_short() or not shown.has_legend { return none }
  if @is_narrow() {
    top = @header(shown).to.y
    return Area {
      from: vec2(0, top),
      to: vec2(@window.x, top + 34 + F32(@beds.ceil_div(2)) * 19.2),
    }
  }

  Area { from: vec2(@window.x - 325, 0), to: vec2(@window.x, 56 + F32(@beds) * 21.6) }
}

// Below this, nothing is in the way but a legend that's in the corner.
pub fn Camera.ceiling(self, shown: Shown) -> F32 {
  if @is_narrow() and @legend(shown) is some(legend) { legend.to.y } else { @header(shown).to.y }
}

fn Camera.corner_legend(self) -> Area? {
  if @is_narrow() { none } else { @legend(@shown()) }
}

// A phone has two rows of buttons.
fn Camera.toolbar_height(self) -> F32 {
  if @window.x <= 560 { 120 } else { min(@window.y * 0.2, 84) }
}

// The gap between the live box and the strip.
const bench_height: F32 = 64

// The kept box's figures lie along its base.
const nameplate_height: F32 = 22

// A marker's label fits in this much sky. With two boxes, it's all on one line.
fn Camera.label_height(self) -> F32 {
  if @is_short() { 0 } else if @has_kept { 25 } else { 62 }
}

// The sky that's kept above a peak. In a narrow window, the sand's width comes first.
fn Camera.label_room(self) -> F32 {
  if @is_narrow() { (@story() - @least_story()).clamp(0, @label_height()) } else { @label_height() }
}
