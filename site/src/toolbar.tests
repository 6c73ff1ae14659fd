// Works the page by its keys.
import test_tabs { css, wait }
import ./pages { header_figures, open_flat_page, open_page, push_all_the_way }

with test_tabs

test "the motor and the keys move the wall" {
  set_time_limit(8m)
  tab = open_page()
  tab.click("Pause")
  wait(1s)
  expect header_figures(tab)[0] == "22.8 cm 24%"
  for key in ["right", "right", "left"] { tab.press(key) }
  wait(1s)
  expect header_figures(tab)[0] == "23.1 cm 24%"
  expect (tab.attribute(css("polyline"), "points") else "").words().list().size == 77
  tab.click("Push")
  wait(950ms)
  expect header_figures(tab)[0] == "24.0 cm 25%"
}

test "an arrow key that's pressed at the end of the wall's travel isn't owed afterward" {
  set_time_limit(8m)
  tab = open_flat_page(width: 1280, height: 720)
  for key in ["left", "left", "left", "right"] { tab.press(key) }
  wait(1s)
  expect header_figures(tab)[0] == "0.3 cm 0%"
  push_all_the_way(tab)
  expect tab.is_disabled("Push")
  for key in ["right", "right", "right", "left"] { tab.press(key) }
  wait(1s)
  expect header_figures(tab)[0] == "44.7 cm 47%" and tab.is_enabled("Push")
}

test "the number keys pick the tools, and W and P start the wind and the motor" {
  set_time_limit(8m)
  tab = open_flat_page(width: 1280, height: 720)
  for (key, tool, hint) in [
    ("2", "Shave", "Drag across the peaks, and watch where the glowing fault breaks next."),
    ("3", "Paint", "Paint a marker across the beds, then push to see how far it tears."),
    ("1", "Trace", "Drag the brass knob to move the wall. Point at a bed to see where it lay."),
  ] {
    tab.press(key)
    expect tab.texts(css(".toolbar [aria-pressed=true]")) == [tool]
    expect tab.texts(css(".hint")) == [hint]
  }

  for key in ["w", "p"] { tab.press(key) }
  wait(51s)
  expect header_figures(tab) == ["45.0 cm 47%", "12.6 cm", "39.0 cm"]
  expect tab.texts(css(".legend b small"))
    == ["1,343", "1,103", "865", "521", "302", "109"].map(count => "+ {count} shaved")
}
