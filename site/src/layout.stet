// The part of the camera that knows what the page's own parts take up, in pixels, and so what's
// shown and what room is left for the boxes. Each measure names the rule in style.css that it
// follows, where a rem is 16 pixels. fit.tests and phone.tests check them against the page.
part of camera

pub data Area { from: Vec2, to: Vec2 }

pub fn Area.overlaps(self, other: Area) -> Bool {
  @from.x < other.to.x and other.from.x < @to.x and @from.y < other.to.y and other.from.y < @to.y
}

// The areas that have the chart or a figure in them, which no tag may cover.
pub fn Camera.figures(self) -> List<Area> {
  shown = @shown()
  var areas: List<Area> = [@header(shown)]
  if @legend(shown) is some(legend) { areas.push(legend) }
  if @has_kept {
    base = @on_kept().origin.y
    areas.push(Area { from: vec2(0, base), to: vec2(@window.x, base + nameplate_height) })
  }

  areas
}

// ## Kinds of window, which are the `@media` rules

type Width = narrow | medium | wide

fn Camera.width(self) -> Width {
  if @window.x <= 760 { :narrow } else if @window.x <= 1120 { :medium } else { :wide }
}

fn Camera.is_narrow(self) -> Bool { @width() is :narrow }
fn Camera.is_short(self) -> Bool { @window.y <= 520 }
fn Camera.has_two_button_rows(self) -> Bool { @window.x <= 560 }

// ## What's shown

// What the page shows above the boxes, besides its title. The figures include the chart and the
// comparison.
pub table Shown | has_legend: Bool | has_hint: Bool | has_figures: Bool {
  everything    | true             | true           | true
  no_legend     | false            | true           | true
  figures_only  | false            | false          | true
  hint_only     | false            | true           | false
  title_only    | false            | false          | false
}

// These go from the most to the least. A short window needs all of its height for the sand.
const tall_choices: List<Shown> = [:everything, :no_legend, :figures_only, :title_only]
const short_choices: List<Shown> = [:hint_only, :title_only]

// Nothing else decides what's hidden. In a narrow window the words lie above the boxes, so they
// give way until those have room. The figures outlast the room for a marker's label. No push
// changes this.
pub fn Camera.shown(self) -> Shown {
  choices = if @is_short() { short_choices[..] } else { tall_choices[..] }
  if not @is_narrow() { return choices[0] }
  choices.first_where(shown => {
    for_label: F32 = if shown.has_hint { @label_height() } else { 0 }
    @box_height(shown) >= @least_box_height() + for_label
  }) else :title_only
}

// No recipe's range is this high, with the sky over it. It's in millimeters.
const tallest_range: F32 = 230

const widest_phone: F32 = 430

// In this much height, any recipe's sand can span half of a phone's width, even when it's shortest.
fn Camera.least_box_height(self) -> F32 {
  shortest = box_mm - F32(full_travel) * column_mm
  min(@window.x, widest_phone) / 2 / shortest * tallest_range
}

// ## The header

// How far right and down all of `.title` reaches, with its hint and its figures.
table full_header(width: Width, has_kept: Bool) -> Vec2 {
  // With a kept run, `.comparison` stands beside the figures, from `left: 32.5rem` on.
  :wide   | false => vec2(540, 147)
  :wide   | true  => vec2(800, 147)
  // Here it's `position: static`, and takes a line under them.
  :medium | false => vec2(470, 140)
  :medium | true  => vec2(470, 160)
  // Here `.title` spans the window, and ends above `.legend`'s top of 9.2rem or 10.1rem.
  :narrow | false => vec2(760, 146)
  :narrow | true  => vec2(760, 160)
}

// In a narrow window, these are where `.title h1` ends, and the two lines of `.hint`.
const title_height: F32 = 40
const hint_height: F32 = 44

// In a short window, the title and the hint get this share of the height, whatever they take up.
const short_header_share: F32 = 0.15

// It has no width in a short window, where a tag may cover it.
fn Camera.header(self, shown: Shown) -> Area {
  full = full_header(@width(), @has_kept)
  (right, share) = (min(full.x, @window.x), @window.y * short_header_share)
  size = match shown {
    :everything | :no_legend => vec2(right, full.y)
    :figures_only => vec2(right, full.y - hint_height)
    :hint_only => vec2(0, share)
    :title_only => if @is_short() {
      vec2(0, min(share, title_height))
    } else {
      vec2(right, title_height)
    }
  }

  Area { from: Vec2.zero(), to: size }
}

// ## The legend

// `.legend` with its longest counts, and its `right: 1.2rem`.
const corner_legend_width: F32 = 325

// All of `.legend` but its rows: its padding, its heading, and in the corner its `top: 1.2rem`.
const corner_legend_trim: F32 = 56
const narrow_legend_trim: F32 = 34

// The `line-height` of `.legend button`, which is 1.35rem, or 1.2rem in a narrow window.
const corner_legend_row: F32 = 21.6
const narrow_legend_row: F32 = 19.2

// It's in the top right corner, or in a narrow window, under the header in two columns.
fn Camera.legend(self, shown: Shown) -> Area? {
  if not shown.has_legend { return none }
  if @is_narrow() {
    top = @header(shown).to.y
    bottom = top + narrow_legend_trim + F32(@beds.ceil_div(2)) * narrow_legend_row
    return Area { from: vec2(0, top), to: vec2(@window.x, bottom) }
  }

  bottom = corner_legend_trim + F32(@beds) * corner_legend_row
  Area { from: vec2(@window.x - corner_legend_width, 0), to: vec2(@window.x, bottom) }
}

// ## The rest, from the bottom up

// `.toolbar` with the gap under it. A window that's very short gives it only a share of its height.
const one_button_row: F32 = 84
const two_button_rows: F32 = 120
const toolbar_share: F32 = 0.2

fn Camera.toolbar_height(self) -> F32 {
  if @has_two_button_rows() {
    two_button_rows
  } else {
    min(@window.y * toolbar_share, one_button_row)
  }
}

// The strip takes this share of the window's height.
const strip_share: F32 = 0.1

// The gap between the strip and the live box, which has that box's base, `.notes` and `.caption`.
const bench_height: F32 = 64

// `.nameplate`, which lies along the kept box's base.
const nameplate_height: F32 = 22

// The sky that a `.marker` needs. It's on one line under `.has-kept`, and otherwise on two.
const one_line_label: F32 = 25
const two_line_label: F32 = 62

fn Camera.label_height(self) -> F32 {
  if @is_short() { 0 } else if @has_kept { one_line_label } else { two_line_label }
}

// ## The room that's left

// The wall and its knob have this margin on the left, and the sand has the length after that.
// `.notes` follows these, by `left: max(7vw, 50px)` and `right: 2.5vw`.
fn Camera.margin(self) -> F32 { max(@window.x * 0.07, 50) }
fn Camera.length(self) -> F32 { max(@window.x * 0.975 - @margin(), 1) }

// How far down the window the live box's floor is.
fn Camera.floor(self) -> F32 { @on_strip().to_window(vec2(0, @depth)).y - bench_height }

// Below this, nothing is in the way but a legend that's in the corner.
pub fn Camera.ceiling(self, shown: Shown) -> F32 {
  if @is_narrow() and @legend(shown) is some(legend) { legend.to.y } else { @header(shown).to.y }
}

// Two boxes share the height between the floor and the ceiling.
fn Camera.box_height(self, shown: Shown) -> F32 {
  height = @floor() - @ceiling(shown)
  max(if @has_kept { (height - nameplate_height) / 2 } else { height }, 1)
}

// What each box has to fit in. Its far end goes no farther than `right`. The rest are heights over
// its floor: all that it has, how high a peak can rise, and how high with a label over it too.
data Room { right: F32, height: F32, for_peak: F32, for_labeled_peak: F32 }

fn Camera.room(self) -> Room {
  shown = @shown()
  height = @box_height(shown)
  var right = @margin() + @length(), for_peak = height

  // Two boxes stay beside a legend that's in the corner, and one keeps its peak under it.
  if not @is_narrow() and @legend(shown) is some(legend) {
    if @has_kept {
      right = legend.from.x
    } else {
      for_peak = (@floor() - legend.to.y).clamp(1, height)
    }
  }

  // In a narrow window, a label only gets the sky that the sand's width can spare.
  spare = (height - @least_box_height()).clamp(0, @label_height())
  sky = if @is_narrow() { spare } else { @label_height() }
  Room { right, height, for_peak, for_labeled_peak: max(min(for_peak, height - sky), 1) }
}
