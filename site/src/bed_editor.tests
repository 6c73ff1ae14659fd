// Works Beds by mouse and keys. fingers.tests works it by finger, and wet_switch.tests has the
// water.
import test_tabs { css }
import ./looking { dye_at, dyes_up, floor_y, look_after }
import ./pages { header_figures, legend_rows, nudge, open_flat_page, open_page }

with test_tabs

test "beds can be changed, added, removed and put in another order" {
  set_time_limit(8m)
  tab = open_page()
  tab.click("Beds")
  tab.type("Kind of Teal", "Slippery")
  tab.type("Thickness of Teal", "16")
  for dye in ["Cream", "Ochre", "Coral"] { tab.click("Remove {dye}") }
  tab.click("Add a bed")
  tab.focus(css(".beds li:first-child .sortable-handle"))
  for key in ["space", "down", "space"] { tab.press(key) }
  tab.click("Done")
  look_after(tab, 2s)
  expect legend_rows(tab)
    == ["Plum weak 3,200", "Cream weak 2,560", "Teal slippery 5,120", "Brick weak 3,200"]
  expect dyes_up(tab, 250, floor_y, 330) == [:brick, :teal, :cream, :plum]
}

test "a recipe's beds are poured in from the floor up" {
  set_time_limit(8m)
  tab = open_page()
  tab.click("Beds")
  tab.click("Thin skin")
  look_after(tab, 800ms)
  expect dye_at(tab, 250, floor_y - 4) == :teal and dye_at(tab, 250, floor_y - 35) != :moss
  look_after(tab, 2s)
  expect dyes_up(tab, 300, floor_y, 340) == [:teal, :cream, :brick, :ochre, :moss]
}

test "two more beds fill the stack, and are pushed with the rest" {
  set_time_limit(8m)
  tab = open_flat_page(width: 1280, height: 720)
  for button in ["Beds", "Add a bed", "Add a bed"] { tab.click(button) }
  expect legend_rows(tab)[..2] == ["Ice weak 2,560", "Moss weak 2,560"]
  expect header_figures(tab)[1] == "7.6 cm" and tab.is_disabled("Add a bed")
  tab.click("Done")
  nudge(tab, 40)
  expect header_figures(tab)[1..] == ["12.6 cm", "27.3 cm"]
}

test "the last bed can't be removed, and a new one takes the first dye that's free" {
  set_time_limit(8m)
  tab = open_flat_page(width: 1280, height: 720)
  tab.click("Beds")
  for dye in ["Brick", "Cream", "Ochre", "Plum", "Coral"] { tab.click("Remove {dye}") }
  expect header_figures(tab)[1] == "1.0 cm" and tab.is_disabled("Remove Teal")
  tab.click("Add a bed")
  expect legend_rows(tab) == ["Brick weak 2,560", "Teal weak 3,200"]
  expect header_figures(tab)[1] == "1.8 cm"
}
