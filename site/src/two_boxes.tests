// Opens the page, and keeps a run there.
import test_tabs { BrowserTab, css, wait }
import ./looking {
  color, dyes_up, find_across, floor_y, is_magenta, is_white, kept_y, look_after, thrust_belt_dyes,
}
import ./pages {
  compared, drag, header_figures, kept_figures, nudge, open_flat_page, point_at, push_all_the_way,
}

with test_tabs

test "the kept box lies above the live one with its own sand and paint, until it's forgotten" {
  set_time_limit(8m)
  tab = open_flat_page()
  expect ["Keep", "Swap", "Forget"].all(button => tab.is_disabled(button))
  expect (tab.attribute("Keep", "data-tip") else "").contains("replaces")
  tab.click("Paint")
  drag(tab, (660, 320), (660, floor_y))
  nudge(tab, 20)
  tab.click("Keep")
  expect tab.is_enabled("Swap") and tab.is_enabled("Forget")

  for button in ["Beds", "Remove Cream", "Remove Teal", "Done", "Wipe"] { tab.click(button) }
  look_after(tab, 3s)
  expect dyes_up(tab, 300, floor_y, 350) == [:brick, :ochre, :plum, :coral]
  expect dyes_up(tab, 300, kept_y, 220) == thrust_belt_dyes
  expect is_magenta(color(tab, 405, kept_y - 8)) and not is_magenta(color(tab, 405, floor_y - 8))

  tab.set_gpu_drawing(false)
  tab.press("s")
  look_after(tab, 0s)
  expect header_figures(tab)[0] == "6.0 cm 6%" and tab.count(css(".legend li")) == 6
  expect dyes_up(tab, 300, kept_y, 220) == [:brick, :ochre, :plum, :coral]
  expect is_magenta(color(tab, 405, floor_y - 8)) and not is_magenta(color(tab, 405, kept_y - 8))

  tab.set_gpu_drawing(false)
  tab.click("Forget")
  look_after(tab, 0s)
  expect dyes_up(tab, 300, kept_y, 220).is_empty() and tab.is_disabled("Swap")
}

test "K keeps a run, and the S that picks a kind of bed doesn't swap it" {
  set_time_limit(8m)
  tab = open_flat_page()
  nudge(tab, 2)
  tab.press("k")
  nudge(tab, 1)
  expect tab.is_enabled("Swap")
  tab.click("Beds")
  tab.press_in("Kind of Teal", "s")
  wait(1s)
  expect header_figures(tab)[0] != "0.6 cm 1%"
}

// How far down the chart each of a line's points is.
fn chart_line(tab: BrowserTab, selector: Str) -> List<F64> {
  points = tab.attribute(css(selector), "points") else panic("a line has points")
  points.words().list().map(point => point.cut(',').1?.to_float() else panic("a point has a y"))
}

test "a slippery floor is compared with the plain run, in figures and on one chart" {
  set_time_limit(8m)
  tab = open_flat_page()
  push_all_the_way(tab)
  tab.click("Keep")
  tab.click("Beds")
  tab.type("Kind of Brick", "Slippery")
  tab.click("Done")
  expect compared(tab) == ["Same slips so far"]
  nudge(tab, 60)
  expect header_figures(tab) == ["18.0 cm 19%", "10.2 cm", "42.0 cm"]
  expect kept_figures(tab) == ["Kept", "Peak 12.9 cm", "Width 28.5 cm", "0 shaved"]
  expect compared(tab) == ["68% of kept", "First slipped differently at 0.3 cm"]

  (live, kept) = (chart_line(tab, "polyline:not(.dashed)"), chart_line(tab, "polyline.dashed"))
  expect live.size == 60 and kept.size == 60 and kept.min() == 0.0
  expect ((30.0 - live[59]) / (30.0 - kept[59]) - 0.68).abs() < 0.01
}

test "a notched run is kept, ends before the live one, and is swapped back and forth" {
  set_time_limit(8m)
  tab = open_flat_page()
  tab.click("Shave")
  drag(tab, (283, 349), (283, 349))
  nudge(tab, 40)
  tab.click("Keep")
  tab.click("Rewind")
  wait(3s)
  expect tab.texts(css(".legend b")) == List.filled(6, "3,200")
  expect kept_figures(tab) == ["Kept", "Peak 6.0 cm", "Width 0.0 cm", "414 shaved"]

  nudge(tab, 40)
  at_its_end = kept_figures(tab)
  expect at_its_end.size == 4 and compared(tab).size == 2
  nudge(tab, 20)
  expect kept_figures(tab) == at_its_end + ["Ends at 12.0 cm"] and compared(tab).size == 1

  before = tab.screen()
  tab.click("Swap")
  wait(1s)
  expect header_figures(tab)[0] == "12.0 cm 13%" and tab.is_visible("Push")
  expect tab.texts(css(".legend b"))[..2] == ["2,960 + 240 shaved", "3,026 + 174 shaved"]
  expect kept_figures(tab) == ["Kept", "Peak 11.5 cm", "Width 21.3 cm", "0 shaved"]
  tab.click("Swap")
  wait(1s)
  expect tab.screen() == before

  tab.click("Rewind")
  wait(3s)
  tab.click("Swap")
  expect kept_figures(tab) == ["Kept", "Peak 6.0 cm", "Width 0.0 cm", "0 shaved", "Ends at 0.0 cm"]
}

test "pointing at the kept box rings a cell in both, and the tag speaks of each" {
  set_time_limit(8m)
  tab = open_flat_page()
  nudge(tab, 1)
  tab.click("Keep")
  tab.click("Rewind")
  wait(3s)
  point_at(tab, 300, kept_y - 15)
  look_after(tab, 1s)
  expect tab.texts(css(".trace span"))
    == ["Kept", "Live"].map(run => "{run}: Teal, a weak bed This cell hasn't moved")

  // This row runs through the top of each ring, and above the dots that the threads hang from.
  for floor in [kept_y, floor_y] {
    expect find_across(tab, floor - 21, 295, 305, is_white) is not none
    expect find_across(tab, floor - 21, 270, 290, is_white) is none
  }
}
