// Looks at the page in about the room that a small phone's browser leaves.
import test_tabs { BrowserTab, css, wait }
import ./looking { dye_at, look_after }
import ./pages { nudge, open_flat_page, point_at, push_all_the_way }

with test_tabs

// How far down the window each box's floor is. A nameplate lies along each, if there are two.
fn floors(tab: BrowserTab) -> List<Int> {
  if tab.is_disabled("Forget") {
    return [tab.bounding_box(css(".notes")).y.to_int_clamped() - 23]
  }

  tab.bounding_boxes(css(".nameplate")).map(plate => plate.y.to_int_clamped())
}

// How far the sand reaches along a floor. The brass knob could pass for Ochre or Cream, so those
// don't count, and it looks at two heights.
fn sand_width(tab: BrowserTab, floor: Int) -> Int {
  sand = List.filled_by(90, k => 4 * k).filter(x => {
    [8, 13].any(up => dye_at(tab, x, floor - up) is some(:brick | :teal | :plum | :coral | :moss))
  })

  (sand.last() else return 0) - sand[0]
}

fn expect_boxes(tab: BrowserTab, count: Int, least_width: Int) {
  look_after(tab, 3s)
  expect floors(tab).size == count
  for floor in floors(tab) { expect sand_width(tab, floor) >= least_width }
  tab.set_gpu_drawing(false)
}

test "at 375 by 553, one box or two can be seen and traced, under the figures" {
  set_time_limit(8m)
  tab = open_flat_page(width: 375, height: 553, has_touch: true)
  nudge(tab, 75)
  expect_boxes(tab, 1, 188)
  tab.click("Keep")
  expect_boxes(tab, 2, 188)
  expect tab.is_visible("Highest peak") and tab.is_visible("Same slips so far")
  for floor in floors(tab) {
    point_at(tab, 280, floor - 12)
    wait(200ms)
    expect tab.has_text(css(".trace"), "Live: Teal") and tab.has_text(css(".trace"), "Kept: Teal")
  }
}

test "at 360 by 560, Layer cake can be seen, and so can the lowest bed in its strip" {
  set_time_limit(8m)
  tab = open_flat_page(width: 360, height: 560, has_touch: each(true, false))
  for button in ["Beds", "Layer cake", "Done"] { tab.click(button) }
  expect_boxes(tab, 1, 180)
  look_after(tab, 0s)
  buttons = tab.bounding_box(css(".toolbar")).y.to_int_clamped()
  expect any y in buttons - 16..buttons { dye_at(tab, 150, y) == :ice }

  push_all_the_way(tab)
  tab.click("Keep")
  expect_boxes(tab, 2, 180)
}
