// Keeps a run on the page, and comes back to it after a reload.
import shading
import test_tabs { BrowserTab, css, open_blank_tab, role, wait }
import ./beds
import ./pages {
  compared, header_figures, kept_figures, legend_rows, nudge, open_beside, open_flat_page,
  open_page, push_all_the_way, reload, saved_key,
}
import ./saving { to_text }
import ./worlds { flat_world, push_to }

with test_tabs

// The page has opened on its usual range, and is pushing it on by itself.
fn expect_tour(tab: BrowserTab) {
  expect tab.is_disabled("Forget") and kept_figures(tab).is_empty() and tab.is_visible("Pause")
  expect header_figures(tab)[0].starts_with("22.")
}

// Thrust belt in the wind, with a level stroke that's more exact than a pointer's.
fn windy_run(pushes: Int) -> Text {
  var world = flat_world(beds.Recipe.thrust_belt.beds())
  world.paint([shading.vec2(0, 30), shading.vec2(700, 30)])
  world.toggle_wind()
  push_to(edit world, pushes)
  to_text(world.live.run())
}

test "a kept run outlasts a reload with its wind and its marker, until it's forgotten" {
  set_time_limit(8m)
  tab = open_beside(windy_run(150))

  // The page itself saves it again, after it has been live.
  tab.click("Swap")
  expect tab.attribute("Wind", "aria-pressed") == "true"
  tab.click("Keep")
  reload(tab)
  wait(10s)
  expect header_figures(tab) == ["0.0 cm 0%", "6.0 cm", "0.0 cm"]
  expect kept_figures(tab) == ["Kept", "Peak 6.0 cm", "Width 0.0 cm", "0 shaved"]
  expect tab.attribute("Wind", "aria-pressed") == "false"

  push_all_the_way(tab)
  expect header_figures(tab)[1] == "13.7 cm"
  expect kept_figures(tab) == ["Kept", "Peak 12.6 cm", "Width 39.0 cm", "4,243 shaved"]
  expect tab.texts(css(".marker.kept")) == ["Torn 17.1 cm apart 5 pieces"]
  expect compared(tab)[1] == "First slipped differently at 4.8 cm"

  tab.click("Forget")
  reload(tab)
  expect_tour(tab)
}

test "a saved run that's cut short or is nonsense is ignored" {
  set_time_limit(8m)
  (tab, whole) = (open_page(), windy_run(3))
  for text in [whole[..whole.size - 1], "sand"] {
    tab.store(:local, saved_key, text)
    reload(tab)
    expect_tour(tab)
  }
}

test "a run that the browser won't save is kept until the page closes, and the page says so" {
  set_time_limit(8m)
  tab = open_flat_page()
  nudge(tab, 1)
  tab.click("Keep")
  expect tab.count(role(:alert)) == 0 and tab.stored(:local, saved_key) is not none

  tab.set_storage_full(true)
  nudge(tab, 1)
  tab.click("Keep")
  nudge(tab, 1)
  expect tab.texts(role(:alert)) == ["Couldn't save. Kept until this page closes."]
  expect kept_figures(tab).last() == "Ends at 0.6 cm" and tab.stored(:local, saved_key) is none

  tab.set_storage_full(false)
  tab.click("Swap")
  expect tab.count(role(:alert)) == 0 and tab.stored(:local, saved_key) is not none
}

test "another tab's Keep, Swap or Forget counts only at the next reload" {
  set_time_limit(8m)
  (first, second) = (open_flat_page(), open_flat_page())
  nudge(first, 2)
  first.click("Keep")
  nudge(first, 1)

  // These do nothing in a tab with no push and no kept run, so they save nothing either.
  for unable in ["k", "s"] { second.press(unable) }
  expect kept_figures(second).is_empty()
  reload(second)
  nudge(second, 4)
  expect kept_figures(second).last() == "Ends at 0.6 cm"

  for button in ["Swap", "Forget"] {
    second.click(button)
    wait(1s)
    expect kept_figures(first).last() == "Ends at 0.6 cm"
  }

  reload(first)
  expect_tour(first)
}

test "in a browser with no GPU, a key doesn't change the saved run" {
  (tab, saved) = (open_blank_tab(), windy_run(2))
  tab.store(:local, saved_key, saved)
  tab.visit("/")
  wait(1s)
  tab.press("s")
  expect tab.is_visible("This page needs WebGPU.") and tab.stored(:local, saved_key) == saved
}

test "a kept run's wet bed outlasts a reload, and the live beds open dry" {
  set_time_limit(8m)
  tab = open_flat_page()
  for button in ["Beds", "Wet Brick", "Done"] { tab.click(button) }
  nudge(tab, 2)
  tab.click("Keep")
  reload(tab)
  expect legend_rows(tab)[5] == "Brick weak 3,200" and tab.is_disabled("Rewind")
  tab.click("Swap")
  expect legend_rows(tab)[5] == "Brick wet 3,200"
}

test "a Swap that's made just to look at the saved run doesn't lose it" {
  set_time_limit(8m)
  tab = open_flat_page()
  push_all_the_way(tab)
  tab.click("Keep")
  for _ in 0..2 {
    reload(tab)
    tab.click("Swap")
    expect header_figures(tab) == ["45.0 cm 47%", "13.7 cm", "47.4 cm"]
    expect kept_figures(tab)
      == ["Kept", "Peak 6.0 cm", "Width 0.0 cm", "0 shaved", "Ends at 0.0 cm"]
  }
}

test "a run that's swapped in and pushed on is saved as it was, until another Swap or Forget" {
  set_time_limit(8m)
  tab = open_flat_page()
  nudge(tab, 40)
  for button in ["Keep", "Rewind"] { tab.click(button) }
  wait(3s)
  tab.click("Swap")
  nudge(tab, 20)

  last = each("Trace", "Swap", "Forget")
  tab.click(last)
  reload(tab)
  if last == "Forget" { return expect_tour(tab) }
  tab.click("Swap")
  at_40: List<Text> = ["12.0 cm 13%", "11.5 cm", "21.3 cm"]
  at_60: List<Text> = ["18.0 cm 19%", "12.9 cm", "28.5 cm"]
  expect header_figures(tab) == (if last == "Swap" { at_60 } else { at_40 })
}
