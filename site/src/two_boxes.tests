// Opens the page, and keeps a run there.
import test_tabs { css, wait }
import ./looking { color, drag, dyes_up, floor_y, is_magenta, look_after, nudge, open_flat_page }

with test_tabs

// In the usual window, the kept box's floor is at this height.
const kept_y = 265

test "the kept box lies above the live one with its own sand and paint, until it's forgotten" {
  set_time_limit(8m)
  tab = open_flat_page()
  expect ["Keep", "Swap", "Forget"].all(button => tab.is_disabled(button))
  expect (tab.attribute("Keep", "data-tip") else "").contains("replaces")
  tab.click("Paint")
  drag(tab, (660, 320), (660, floor_y))
  nudge(tab, 20)
  tab.click("Keep")
  expect tab.is_enabled("Swap") and tab.is_enabled("Forget")

  for button in ["Beds", "Remove Cream", "Remove Teal", "Done", "Wipe"] { tab.click(button) }
  look_after(tab, 3s)
  expect dyes_up(tab, 300, floor_y, 350) == [:brick, :ochre, :plum, :coral]
  expect dyes_up(tab, 300, kept_y, 220) == [:brick, :cream, :teal, :ochre, :plum, :coral]
  expect is_magenta(color(tab, 405, kept_y - 8)) and not is_magenta(color(tab, 405, floor_y - 8))

  tab.set_gpu_drawing(false)
  tab.press("s")
  look_after(tab, 0s)
  expect tab.texts(css(".title dd"))[0] == "6.0 cm 6%" and tab.count(css(".legend li")) == 6
  expect dyes_up(tab, 300, kept_y, 220) == [:brick, :ochre, :plum, :coral]
  expect is_magenta(color(tab, 405, floor_y - 8)) and not is_magenta(color(tab, 405, kept_y - 8))

  tab.set_gpu_drawing(false)
  tab.click("Forget")
  look_after(tab, 0s)
  expect dyes_up(tab, 300, kept_y, 220).is_empty() and tab.is_disabled("Swap")
}

test "K keeps a run, and the S that picks a kind of bed doesn't swap it" {
  set_time_limit(8m)
  tab = open_flat_page()
  nudge(tab, 2)
  tab.press("k")
  nudge(tab, 1)
  expect tab.is_enabled("Swap")
  tab.click("Beds")
  tab.press_in("Kind of Teal", "s")
  wait(1s)
  expect tab.texts(css(".title dd"))[0] != "0.6 cm 1%"
}
