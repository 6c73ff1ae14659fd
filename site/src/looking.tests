// Helpers for the tests that open the page and look at its picture.
import shading { Rgb }
import test_tabs { BrowserTab, TestColor, css, open_blank_tab, wait }
import ./beds { Dye }

// In this window, the box's floor and the bottom of the strip are at these heights, in pixels.
pub const floor_y = 392
pub const strip_y = 516

// The GPU is drawn in software, so it only draws when a test is about to look.
pub fn open_page(width: Int = 800, height: Int = 600, has_touch: Bool = false) -> BrowserTab {
  tab = open_blank_tab()
  tab.add_gpu()
  if has_touch { tab.add_touch_screen() }
  tab.resize(width, height)
  tab.set_frame_rate(10)
  tab.visit("/")
  tab.set_gpu_drawing(false)
  wait(200ms)
  tab
}

pub fn look(tab: BrowserTab) {
  tab.set_gpu_drawing(true)
  wait(200ms)
}

pub fn look_after(tab: BrowserTab, time: Duration) {
  tab.set_gpu_drawing(false)
  wait(time)
  look(tab)
}

pub fn color(tab: BrowserTab, x: Int, y: Int) -> TestColor {
  tab.color_at(css("canvas"), F64(x), F64(y))
}

// Which dye a pixel has, however it's lit.
pub fn dye_at(tab: BrowserTab, x: Int, y: Int) -> Dye? {
  seen = color(tab, x, y)
  light = shading.srgb(u32(Int(seen.r) * 65_536 + Int(seen.g) * 256 + Int(seen.b)))
  Dye.all.first_where(dye => is_shade_of(light, shading.srgb(dye.hex)))
}

fn is_shade_of(seen: Rgb, dye: Rgb) -> Bool {
  brightness = (seen.r + seen.g + seen.b) / (dye.r + dye.g + dye.b)
  error = seen / max(brightness, 0.01) - dye
  0.5 < brightness < 2.5 and error.r.abs() + error.g.abs() + error.b.abs() < 0.06
}

// The beds that are met on the way up from `bottom` to `top`.
pub fn dyes_up(tab: BrowserTab, x: Int, bottom: Int, top: Int) -> List<Dye> {
  var dyes = List<Dye>()
  for rise in 2..bottom - top by 4 {
    if dye_at(tab, x, bottom - rise) is some(dye) and dyes.last() != dye { dyes.push(dye) }
  }

  dyes
}

// The first column, from left to right, where a row of pixels passes a test.
pub fn find_across(
  tab: BrowserTab,
  y: Int,
  from: Int,
  to: Int,
  test_color: fn(TestColor) -> Bool,
) -> Int? {
  for x in from..to {
    if test_color(color(tab, x, y)) { return x }
  }

  none
}

pub fn is_white(seen: TestColor) -> Bool { seen.r > 235 and seen.g > 235 and seen.b > 215 }
pub fn is_magenta(seen: TestColor) -> Bool { seen.r > 190 and seen.g < 80 and seen.b > 150 }
pub fn is_dark(seen: TestColor) -> Bool { seen.r < 130 and seen.g < 130 and seen.b < 130 }

pub fn point_at(tab: BrowserTab, x: Int, y: Int) { tab.point_at(css("canvas"), F64(x), F64(y)) }

// Presses at one place, and holds the pointer at another for two seconds.
pub fn drag(tab: BrowserTab, from: (Int, Int), to: (Int, Int)) {
  tab.set_gpu_drawing(false)
  point_at(tab, from.0, from.1)
  tab.pointer_down()
  wait(100ms)
  point_at(tab, to.0, to.1)
  wait(2s)
  tab.pointer_up()
}

// Moves the wall by the arrow keys, and waits until it has got there.
pub fn nudge(tab: BrowserTab, columns: Int) {
  tab.set_gpu_drawing(false)
  for _ in 0..columns.abs() {
    tab.press(if columns > 0 { "right" } else { "left" })
  }

  wait(1s + 25ms * columns.abs())
}

pub fn push_all_the_way(tab: BrowserTab) {
  tab.set_gpu_drawing(false)
  tab.click("Push")
  wait(51s)
}

// The sand that the page opens with, after a Rewind and a Wipe.
pub fn open_flat_page(width: Int = 800, height: Int = 600, has_touch: Bool = false) -> BrowserTab {
  tab = open_page(width: width, height: height, has_touch: has_touch)
  tab.click("Rewind")
  wait(4s)
  tab.click("Wipe")
  tab
}
