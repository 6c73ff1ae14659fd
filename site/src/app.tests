import test_tabs { css, open_tab, wait }
import ./looking {
  color, dye_at, dyes_up, find_across, floor_y, is_dark, is_magenta, is_white, look, look_after,
  strip_y, thrust_belt_dyes,
}
import ./pages {
  compared, drag, header_figures, kept_figures, legend_rows, open_flat_page, open_page, point_at,
  push_all_the_way,
}

test "the page opens on a range, with flat beds beyond it and in the strip below" with test_tabs {
  set_time_limit(8m)
  tab = open_page()
  look(tab)
  expect dyes_up(tab, 740, floor_y, 200) == thrust_belt_dyes
  expect dyes_up(tab, 100, strip_y, 440) == thrust_belt_dyes

  // A thrust has stacked the beds on top of themselves.
  expect dyes_up(tab, 190, floor_y, 150).count(dye => dye == :teal) == 2
}

test "the wall has a brass knob, the box has an oak base, and snowy peaks stand behind"
    with test_tabs {
  set_time_limit(8m)
  tab = open_page()
  look(tab)
  (knob, base, sky) = (color(tab, 36, 288), color(tab, 400, floor_y + 17), color(tab, 400, 60))
  expect knob.r > 200 and knob.g > 150 and knob.b < 140
  expect color(tab, 52, 180).r > 140  // This is the wall's steel.
  expect base.r > base.g > base.b
  expect sky.b > sky.g > sky.r
  expect any x in 0..40 { color(tab, x * 20, 140).r > 120 }
}

test "the active fault glows, and old ones leave scars in the box and in the strip" with test_tabs {
  set_time_limit(8m)
  tab = open_page()
  look(tab)
  expect find_across(tab, floor_y - 70, 385, 405, is_white) is not none

  // These rows run through the cream bed, which has nothing else dark in it.
  expect find_across(tab, floor_y - 20, 205, 230, is_dark) is not none
  expect find_across(tab, strip_y - 15, 330, 345, is_dark) is not none
  expect find_across(tab, strip_y - 15, 350, 365, is_dark) is none
}

test "pointing at a bed dims the others, and says how far its cell has come" with test_tabs {
  set_time_limit(8m)
  tab = open_page()
  tab.click("Pause")
  point_at(tab, 700, floor_y - 35)
  look_after(tab, 1s)
  expect tab.texts(css(".trace")) == ["Teal, a weak bed This cell hasn't moved"]
  expect dyes_up(tab, 768, floor_y, 300) == [:teal]
  expect dyes_up(tab, 62, strip_y, 456) == [:teal]

  // The thread passes under the box, on its way to a place that's a little farther along.
  expect find_across(tab, 440, 700, 720, is_white) is not none

  // The sand at the wall has come as far as the wall has.
  point_at(tab, 64, floor_y - 60)
  wait(200ms)
  expect tab.has_text(css(".trace"), "Carried 22.8 cm")
}

test "shaving the peaks raises dust, marks the strip, and moves the next fault" with test_tabs {
  set_time_limit(8m)
  tab = open_page()
  tab.click("Pause")
  tab.click("Shave")
  drag(tab, (130, 335), (130, 335))
  drag(tab, (200, 335), (200, 335))
  look(tab)
  expect dye_at(tab, 235, 250) is none
  expect tab.has_text(css(".legend li"), "shaved")

  // The strip is hatched where the coral bed has gone.
  expect find_across(tab, 460, 100, 110, is_dark) is not none
  expect find_across(tab, 460, 100, 110, seen => seen.r > 120) is not none

  // The slip has left the front of the range, and comes out where the blade was.
  expect find_across(tab, floor_y - 70, 385, 405, is_white) is none
  expect find_across(tab, floor_y - 35, 150, 170, is_white) is not none

  // The blade's bright edge is at the pointer.
  expect color(tab, 200, 333).b > 220

  tab.pointer_down()
  point_at(tab, 600, 335)
  look_after(tab, 300ms)
  expect find_across(tab, 285, 620, 680, seen => seen.r > 150) is not none
}

test "a painted marker shows in both panels, and says how far it's torn" with test_tabs {
  set_time_limit(8m)
  tab = open_flat_page()
  tab.click("Paint")
  drag(tab, (135, 320), (135, floor_y))
  look(tab)
  expect is_magenta(color(tab, 135, floor_y - 10)) and is_magenta(color(tab, 135, strip_y - 50))
  expect not is_magenta(color(tab, 451, floor_y - 10)) and tab.count(css(".marker")) == 0

  // Eight pushes up a ramp carry its top 24 mm along and 16 mm up. Its nearest cell is then a
  // column less than that away, and 21 by 16 mm is 26 mm.
  tab.set_gpu_drawing(false)
  for _ in 0..8 { tab.press("right") }
  look_after(tab, 3s)
  expect tab.texts(css(".marker")) == ["Torn 2.6 cm apart 2 pieces"]
  expect is_magenta(color(tab, 119, floor_y - 10)) and not is_magenta(color(tab, 119, floor_y - 55))
  expect is_magenta(color(tab, 137, floor_y - 55))

  // A tie covers the glowing fault between the torn ends, and the brush has the next paint on it.
  expect is_magenta(color(tab, 128, 354))
  point_at(tab, 600, 250)
  look(tab)
  expect color(tab, 600, 250).g > 180
}

test "a marker that the blade cuts through is tied across its widest gap" with test_tabs {
  set_time_limit(8m)
  tab = open_flat_page()
  tab.click("Paint")
  drag(tab, (130, 333), (660, 333))
  tab.click("Shave")
  drag(tab, (283, 349), (283, 349))
  expect tab.texts(css(".marker")) == ["Gap of 6.6 cm 2 pieces, ends lost"]
  drag(tab, (509, 370), (509, 370))
  point_at(tab, 700, 250)
  look_after(tab, 2s)
  expect tab.texts(css(".marker")) == ["Gap of 10.8 cm 3 pieces, ends lost"]

  // Only the wider notch has a tie across it, and the label is over that without hiding it.
  expect is_magenta(color(tab, 509, 337)) and not is_magenta(color(tab, 283, 337))
  label = tab.bounding_box(css(".marker"))
  expect label.x < 509.0 < label.x + label.width and 310.0 < label.y + label.height < 333.0
}

test "Rewind, by its button or by R, undoes shaving that came before the first push"
    with test_tabs {
  set_time_limit(8m)
  tab = open_flat_page()
  tab.click("Paint")
  drag(tab, (130, 333), (660, 333))
  tab.click("Shave")
  for by_key in [false, true] {
    expect tab.is_disabled("Rewind")
    drag(tab, (283, 349), (283, 349))
    expect tab.has_text(css(".legend li"), "240 shaved") and tab.count(css(".marker")) == 1
    expect not tab.is_disabled("Rewind")
    if by_key { tab.press("r") } else { tab.click("Rewind") }
    wait(200ms)
    expect tab.texts(css(".legend b")) == List.filled(6, "3,200") and tab.count(css(".marker")) == 0
  }

  // The notch is filled in the picture too, and the cells that came back still have their paint.
  point_at(tab, 700, 250)
  look_after(tab, 3s)
  expect tab.is_disabled("Rewind") and is_magenta(color(tab, 283, 333))
  expect dyes_up(tab, 283, floor_y, 338) == thrust_belt_dyes[..5]
}

test "while there are four markers, Paint's hint says that the next replaces the oldest"
    with test_tabs {
  set_time_limit(8m)
  usual = "Paint a marker across the beds, then push to see how far it tears."
  warning = "There are four markers, so the next one replaces the oldest."
  tab = open_page()
  for button in ["Pause", "Wipe", "Paint"] { tab.click(button) }
  for k, hint in [usual, usual, usual, warning, warning] {
    drag(tab, (200 + 40 * k, strip_y - 60), (200 + 40 * k, strip_y))
    expect tab.texts(css(".hint")) == [hint] and tab.attribute("Paint", "data-tip") == hint
  }

  tab.click("Shave")
  expect tab.has_text(css(".hint"), "Drag across the peaks")
  for button in ["Paint", "Wipe"] { tab.click(button) }
  expect tab.texts(css(".hint")) == [usual] and tab.attribute("Paint", "data-tip") == usual
}

test "the picture comes back after the GPU is lost" with test_tabs {
  set_time_limit(8m)
  tab = open_page()
  tab.lose_gpu(missing_for: 1s)
  look_after(tab, 4s)
  expect dyes_up(tab, 740, floor_y, 200) == thrust_belt_dyes
}

test "a browser with no GPU is told so" with test_tabs {
  tab = open_tab("/")
  wait(1s)
  expect tab.is_visible("This page needs WebGPU.")
}

test "README.md's first experiment shows the figures that it gives" with test_tabs {
  set_time_limit(8m)
  tab = open_page(width: 1280, height: 720)
  wait(30s)
  tab.click("Rewind")
  wait(5s)
  expect tab.texts(css(".title dt"))[..3] == ["Shortened", "Highest peak", "Width"]
  expect header_figures(tab) == ["0.0 cm 0%", "6.0 cm", "0.0 cm"]
  push_all_the_way(tab)
  expect header_figures(tab) == ["45.0 cm 47%", "13.7 cm", "47.4 cm"]
  for button in ["Keep", "Rewind"] { tab.click(button) }
  wait(5s)
  tab.click("Wind")
  push_all_the_way(tab)
  expect header_figures(tab) == ["45.0 cm 47%", "12.6 cm", "39.0 cm"]
  expect kept_figures(tab) == ["Kept", "Peak 13.7 cm", "Width 47.4 cm", "0 shaved"]
  expect compared(tab) == ["60% of kept", "First slipped differently at 4.8 cm"]
  expect legend_rows(tab)[0] == "Coral strong 1,857 + 1,343 shaved"
}
