// Opens the page, and works the Wet switches in Beds.
import test_tabs { BrowserTab, css, wait }
import ./looking { color, dye_at, find_across, floor_y, is_white, kept_y, look_after, strip_y }
import ./pages { compared, header_figures, legend_rows, nudge, open_flat_page, push_all_the_way }

with test_tabs

fn flip(tab: BrowserTab, dye: Str) {
  for button in ["Beds", "Wet {dye}", "Done"] { tab.click(button) }
}

fn wet_rows(tab: BrowserTab) -> List<Text> { legend_rows(tab).filter(row => row.contains("wet")) }

test "a switch wets and dries a bed beside the plain run, and leaves the range standing" {
  set_time_limit(8m)
  tab = open_flat_page()
  push_all_the_way(tab)
  for button in ["Keep", "Rewind"] { tab.click(button) }
  wait(6s)
  nudge(tab, 40)
  flip(tab, "Brick")
  expect header_figures(tab) == ["12.0 cm 13%", "11.5 cm", "21.3 cm"]
  expect compared(tab) == ["100% of kept", "Same slips so far"]
  expect wet_rows(tab) == ["Brick wet 3,200"]
  nudge(tab, 1)
  expect compared(tab) == ["66% of kept", "First slipped differently at 12.3 cm"]
  expect header_figures(tab)[2] == "30.9 cm"

  nudge(tab, 39)
  flip(tab, "Brick")
  expect compared(tab)[0] == "67% of kept" and legend_rows(tab)[5] == "Brick weak 3,200"
  nudge(tab, 1)
  expect compared(tab)[0] == "95% of kept"
}

test "Tab and Space work a switch, and the motor and the wind carry on" {
  set_time_limit(8m)
  tab = open_flat_page()
  for button in ["Wind", "Push", "Beds"] { tab.click(button) }
  expect tab.has_text(css(".beds .muted"), "Any other change starts the box afresh")
  tab.focus("Thickness of Teal")
  tab.press("tab")
  for is_wet in [true, false, true] {
    tab.press("space")
    wait(1s)
    expect tab.is_focused("Wet Teal") and tab.is_checked("Wet Teal") == is_wet
  }

  tab.click("Done")
  expect wet_rows(tab) == ["Teal wet 3,200"] and tab.is_visible("Pause")
  expect tab.attribute("Wind", "aria-pressed") == "true"
}

test "any other change in Beds lays the box flat and dry, and a slippery bed can't be wetted" {
  set_time_limit(8m)
  tab = open_flat_page()
  nudge(tab, 40)
  for button in ["Beds", "Wet Brick"] { tab.click(button) }
  tab.type("Thickness of Coral", "12")
  expect tab.count(css(".beds input:checked")) == 0
  tab.click("Done")
  expect header_figures(tab) == ["0.0 cm 0%", "6.2 cm", "0.0 cm"] and wet_rows(tab).is_empty()

  for button in ["Beds", "Wet Plum", "Salt floor"] { tab.click(button) }
  expect tab.count(css(".beds input:checked")) == 0 and tab.is_disabled("Wet Ice")
  expect ["Plum", "Coral", "Cream", "Brick", "Ochre"].all(dye => tab.is_enabled("Wet {dye}"))
}

test "the switches follow the box when the wall is pulled back, and Rewind dries the first" {
  set_time_limit(8m)
  tab = open_flat_page()
  flip(tab, "Teal")
  nudge(tab, 2)
  flip(tab, "Brick")
  nudge(tab, -2)
  tab.click("Beds")
  expect tab.is_checked("Wet Teal") and not tab.is_checked("Wet Brick")
  for button in ["Done", "Rewind"] { tab.click(button) }
  wait(200ms)
  expect wet_rows(tab).is_empty() and tab.is_disabled("Rewind")
}

// Whether a row of pixels through Brick has glints of water in it. Most of it is Brick either way.
fn glistens(tab: BrowserTab, y: Int) -> Bool {
  columns = List.filled_by(30, k => 200 + 8 * k)
  expect columns.count(x => dye_at(tab, x, y) == :brick) > 15
  columns.any(x => color(tab, x, y).b > color(tab, x, y).r)
}

test "a wet bed glistens in its own color, in the strip and in the box of the run that has it" {
  set_time_limit(8m)
  tab = open_flat_page()
  nudge(tab, 1)
  tab.click("Keep")
  rows = [kept_y - 4, floor_y - 4, strip_y - 5]
  flip(tab, "Brick")
  look_after(tab, 2s)
  expect rows.map(y => glistens(tab, y)) == [false, true, true]

  tab.set_gpu_drawing(false)
  tab.click("Swap")
  look_after(tab, 0s)
  expect rows.map(y => glistens(tab, y)) == [true, false, false]
}

test "with the wall standing still, the glowing line moves out as soon as the floor is wet" {
  set_time_limit(8m)
  tab = open_flat_page()
  nudge(tab, 40)
  look_after(tab, 3s)
  dry = find_across(tab, floor_y - 35, 56, 780, is_white) else panic("the line glows")
  tab.set_gpu_drawing(false)
  flip(tab, "Brick")
  look_after(tab, 0s)
  wet = find_across(tab, floor_y - 35, 56, 780, is_white) else panic("the line glows")
  expect (dry, wet) == (165, 281)
}
