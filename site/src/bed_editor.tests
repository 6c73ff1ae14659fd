// Works Beds by mouse and keys. fingers.tests works it by finger, and wet_switch.tests has the
// water.
import test_tabs { css }
import ./looking { dye_at, dyes_up, floor_y, look_after }
import ./pages { legend_rows, open_page }

with test_tabs

test "beds can be changed, added, removed and put in another order" {
  set_time_limit(8m)
  tab = open_page()
  tab.click("Beds")
  tab.type("Kind of Teal", "Slippery")
  tab.type("Thickness of Teal", "16")
  for dye in ["Cream", "Ochre", "Coral"] { tab.click("Remove {dye}") }
  tab.click("Add a bed")
  tab.focus(css(".beds li:first-child .sortable-handle"))
  for key in ["space", "down", "space"] { tab.press(key) }
  tab.click("Done")
  look_after(tab, 2s)
  expect legend_rows(tab)
    == ["Plum weak 3,200", "Cream weak 2,560", "Teal slippery 5,120", "Brick weak 3,200"]
  expect dyes_up(tab, 250, floor_y, 330) == [:brick, :teal, :cream, :plum]
}

test "a recipe's beds are poured in from the floor up" {
  set_time_limit(8m)
  tab = open_page()
  tab.click("Beds")
  tab.click("Thin skin")
  look_after(tab, 800ms)
  expect dye_at(tab, 250, floor_y - 4) == :teal and dye_at(tab, 250, floor_y - 35) != :moss
  look_after(tab, 2s)
  expect dyes_up(tab, 300, floor_y, 340) == [:teal, :cream, :brick, :ochre, :moss]
}
