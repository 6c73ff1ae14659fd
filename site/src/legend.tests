import test_tabs { css, wait }
import ./looking { dyes_up, find_across, look_after, strip_y }
import ./pages { legend_rows, open_page }

with test_tabs

test "the legend counts each bed's cells, and traces the one that's pointed at" {
  set_time_limit(8m)
  tab = open_page()
  rows = legend_rows(tab)
  expect rows.size == 6 and rows[0] == "Coral strong 3,200" and rows[5] == "Brick weak 3,200"
  tab.hover("Ochre strong 3,200")
  look_after(tab, 500ms)
  expect dyes_up(tab, 62, strip_y, 456) == [:ochre]

  // The bed's threads cross the dark gap between the box and the strip.
  expect find_across(tab, 430, 700, 735, seen => seen.r > 80) is not none
}

test "the legend traces the bed that has the focus, until Tab leaves it" {
  set_time_limit(8m)
  tab = open_page(width: 1280, height: 720)
  tab.press("r")
  wait(4s)
  traced = css(".legend .traced")
  tab.focus("Ochre strong 3,200")
  expect tab.texts(traced) == ["Ochre strong 3,200"]
  tab.press("tab")
  expect tab.texts(traced) == ["Teal weak 3,200"]
  for _ in 0..3 { tab.press("tab") }
  expect tab.count(css(".legend :focus")) == 0 and tab.count(traced) == 0
}
