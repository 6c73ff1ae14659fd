// Helpers that open the page, work it, and read its words.
import shading { vec2 }
import test_tabs { BoundingBox, BrowserTab, css, open_blank_tab, wait }
import ./camera { Area, Camera }

// ## Opening it

// The GPU is drawn in software, so it only draws when a test is about to look.
pub fn open_page(width: Int = 800, height: Int = 600, has_touch: Bool = false) -> BrowserTab {
  tab = open_blank_tab()
  tab.add_gpu()
  if has_touch { tab.add_touch_screen() }
  tab.resize(width, height)
  tab.set_frame_rate(10)
  tab.visit("/")
  tab.set_gpu_drawing(false)
  wait(200ms)
  tab
}

// The sand that the page opens with, after a Rewind and a Wipe.
pub fn open_flat_page(width: Int = 800, height: Int = 600, has_touch: Bool = false) -> BrowserTab {
  tab = open_page(width: width, height: height, has_touch: has_touch)
  tab.click("Rewind")
  wait(4s)
  tab.click("Wipe")
  tab
}

// Where the browser has the saved run.
pub const saved_key = "kept run"

pub fn open_beside(saved: Str) -> BrowserTab {
  tab = open_page()
  tab.store(:local, saved_key, saved)
  reload(tab)
  tab
}

pub fn reload(tab: BrowserTab) {
  tab.reload()
  tab.set_gpu_drawing(false)
  wait(200ms)
}

// ## Working it

pub fn resize(tab: BrowserTab, width: Int, height: Int) {
  tab.resize(width, height)
  wait(1s)
}

pub fn point_at(tab: BrowserTab, x: Int, y: Int) { tab.point_at(css("canvas"), F64(x), F64(y)) }

// Presses at one pixel, and holds the pointer at another for two seconds.
pub fn drag(tab: BrowserTab, from: (Int, Int), to: (Int, Int)) {
  tab.set_gpu_drawing(false)
  point_at(tab, from.0, from.1)
  tab.pointer_down()
  wait(100ms)
  point_at(tab, to.0, to.1)
  wait(2s)
  tab.pointer_up()
}

// Moves the wall by the arrow keys, and waits until it has got there.
pub fn nudge(tab: BrowserTab, columns: Int) {
  tab.set_gpu_drawing(false)
  for _ in 0..columns.abs() {
    tab.press(if columns > 0 { "right" } else { "left" })
  }

  wait(1s + 25ms * columns.abs())
}

pub fn push_all_the_way(tab: BrowserTab) {
  tab.set_gpu_drawing(false)
  tab.click("Push")
  wait(51s)
}

// ## Reading it

pub fn header_figures(tab: BrowserTab) -> List<Text> { tab.texts(css(".title dd"))[..3] }

pub fn kept_figures(tab: BrowserTab) -> List<Text> { tab.texts(css(".nameplate.kept p > *")) }

pub fn compared(tab: BrowserTab) -> List<Text> { tab.texts(css(".percent, .slips")) }

pub fn legend_rows(tab: BrowserTab) -> List<Text> { tab.texts(css(".legend li")) }

// ## Measuring it

// Whether all of a part of the page is in an area.
pub fn holds(area: Area, box: BoundingBox) -> Bool {
  F64(area.from.x) <= box.x
    and box.x + box.width <= F64(area.to.x)
    and F64(area.from.y) <= box.y
    and box.y + box.height <= F64(area.to.y)
}

// A camera that lays things out as the page's own does.
pub fn camera_for(tab: BrowserTab, width: Int, height: Int, beds: Size) -> Camera {
  var camera = Camera.new()
  (camera.window, camera.beds) = (vec2(F32(width), F32(height)), beds)
  camera.has_kept = tab.is_enabled("Forget")
  camera
}
