// Helpers that look at the page's picture.
import shading { Rgb }
import test_tabs { BrowserTab, TestColor, css, wait }
import ./beds { Dye }

// In the window that `open_page` gives, the kept box's floor, the live one's and the bottom of the
// strip are this many pixels down.
pub const kept_y = 265
pub const floor_y = 392
pub const strip_y = 516

pub const thrust_belt_dyes: List<Dye> = [:brick, :cream, :teal, :ochre, :plum, :coral]

pub fn look(tab: BrowserTab) {
  tab.set_gpu_drawing(true)
  wait(200ms)
}

pub fn look_after(tab: BrowserTab, time: Duration) {
  tab.set_gpu_drawing(false)
  wait(time)
  look(tab)
}

pub fn color(tab: BrowserTab, x: Int, y: Int) -> TestColor {
  tab.color_at(css("canvas"), F64(x), F64(y))
}

// Which dye a pixel has, however it's lit.
pub fn dye_at(tab: BrowserTab, x: Int, y: Int) -> Dye? {
  seen = color(tab, x, y)
  light = shading.srgb(u32(Int(seen.r) * 65_536 + Int(seen.g) * 256 + Int(seen.b)))
  Dye.all.first_where(dye => is_shade_of(light, shading.srgb(dye.hex)))
}

fn is_shade_of(seen: Rgb, dye: Rgb) -> Bool {
  brightness = (seen.r + seen.g + seen.b) / (dye.r + dye.g + dye.b)
  error = seen / max(brightness, 0.01) - dye
  0.5 < brightness < 2.5 and error.r.abs() + error.g.abs() + error.b.abs() < 0.06
}

// The beds that are met on the way up from `bottom` to `top`.
pub fn dyes_up(tab: BrowserTab, x: Int, bottom: Int, top: Int) -> List<Dye> {
  var dyes = List<Dye>()
  for rise in 2..bottom - top by 4 {
    if dye_at(tab, x, bottom - rise) is some(dye) and dyes.last() != dye { dyes.push(dye) }
  }

  dyes
}

// The first column, from left to right, where a row of pixels passes a test.
pub fn find_across(
  tab: BrowserTab,
  y: Int,
  from: Int,
  to: Int,
  test_color: fn(TestColor) -> Bool,
) -> Int? {
  for x in from..to {
    if test_color(color(tab, x, y)) { return x }
  }

  none
}

pub fn is_white(seen: TestColor) -> Bool { seen.r > 235 and seen.g > 235 and seen.b > 215 }
pub fn is_magenta(seen: TestColor) -> Bool { seen.r > 190 and seen.g < 80 and seen.b > 150 }
pub fn is_dark(seen: TestColor) -> Bool { seen.r < 130 and seen.g < 130 and seen.b < 130 }
