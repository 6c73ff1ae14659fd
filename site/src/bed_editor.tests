// Works Beds by finger, in the middle of a run.
import test_tabs { BoundingBox, BrowserTab, css, wait }
import ./looking { nudge, open_flat_page }
import ./two_boxes { header_figures }

with test_tabs

const drawer = "dialog.beds"

fn open_beds_at_40(width: Int, height: Int) -> BrowserTab {
  tab = open_flat_page(width: width, height: height, has_touch: true)
  nudge(tab, 40)
  tab.click("Beds")
  wait(1s)
  tab
}

fn expect_range_kept(tab: BrowserTab) {
  expect header_figures(tab) == ["12.0 cm 13%", "11.5 cm", "21.3 cm"]
  for bed in Recipe.thrust_belt.beds() { expect tab.value("Thickness of {bed.dye.label}") == "10" }
}

// Rests a finger on a pixel of the window, slides it through some places that are measured from
// there, and lifts it.
fn touch(tab: BrowserTab, x: F64, y: F64, path: [(F64, F64)] = [], rest: Duration = 0s) {
  left = tab.bounding_box(css(drawer)).x
  tab.finger_down(css(drawer), x - left, y)
  wait(rest)
  for (right, down) in path { tab.finger_move(css(drawer), x - left + right, y + down) }
  tab.finger_up()
  wait(500ms)
}

fn scroll_to_top(tab: BrowserTab) {
  tab.scroll_by(css(drawer), 0.0, -999.0)
  wait(500ms)
}

test "a swipe up from a thickness slider brings Done into reach, and keeps the range" {
  set_time_limit(8m)
  tab = open_beds_at_40(390, 664)
  tab.tap("Wet Plum")
  slider = tab.bounding_box("Thickness of Teal")
  for along in [2.0, slider.width / 2.0, slider.width - 2.0] {
    for drift in [0.0, 20.0] {
      expect tab.bounding_box("Done").y > 664.0
      touch(tab, slider.x + along, slider.y + slider.height / 2.0, path: [(drift, -150.0)])
      done = tab.bounding_box("Done")
      expect done.y + done.height <= 664.0 and tab.is_checked("Wet Plum")
      expect_range_kept(tab)
      scroll_to_top(tab)
    }
  }
}

// Long and short, straight and slanting, hooked at the start, and there and back.
const swipes: List<List<(F64, F64)>> = [
  [(0.0, -60.0)],
  [(-45.0, 60.0)],
  [(50.0, -60.0)],
  [(1.0, -30.0)],
  [(24.0, 0.0), (30.0, -90.0)],
  [(-24.0, 0.0), (-24.0, 60.0), (-24.0, 0.0)],
]

// Every part of Plum's row but its handle, the blanks on each side of that, and a recipe.
fn starting_places(tab: BrowserTab) -> List<BoundingBox> {
  handle = tab.bounding_box("Move Plum")
  blanks = [
    BoundingBox { ..handle, x: handle.x - 8.0, width: 6.0 },
    BoundingBox { ..handle, y: handle.y - 6.0, height: 0.0 },
    BoundingBox { ..handle, y: handle.y + handle.height + 6.0, height: 0.0 },
  ]

  parts = ".beds li:nth-child(2) :is(i, select, input, .bed button), .recipes > :nth-child(2)"
  tab.bounding_boxes(css(parts)) + blanks
}

test "wherever it starts but on a handle, a swipe that's mainly up or down changes nothing" {
  set_time_limit(8m)

  // The drawer has to be scrolled in the first window, and can't be in the second.
  (width, height) = each((360, 640), (820, 1000))
  tab = open_beds_at_40(width, height)
  before = tab.screen()
  for part in starting_places(tab) {
    for k, swipe in swipes {
      x = part.x + part.width * (F64(k) + 0.5) / F64(swipes.size)
      touch(tab, x, part.y + part.height / 2.0, path: swipe, rest: 1s * (k % 2))
      scroll_to_top(tab)
      expect tab.screen() == before
    }
  }
}
