// Measures the page in the two windows in which it all has to fit.
import shading { vec2 }
import test_tabs { BrowserTab, css, open_tab, wait }
import ./beds { Recipe }
import ./camera { Area }
import ./pages {
  camera_for, holds, kept_figures, legend_rows, nudge, open_beside, open_flat_page, open_page,
  push_all_the_way, resize,
}
import ./saving { to_text }
import ./stacks { thickest_beds }
import ./world { World }
import ./worlds { flat_world, notch, push_to }

with test_tabs

const windows = [(1280, 720), (390, 800)]

// Nothing is out of the window or on top of anything else. The header and the legend are within
// what the camera allows them, and camera.tests has the ranges clear of that.
fn expect_fit(tab: BrowserTab, width: Int, height: Int) {
  camera = camera_for(tab, width, height, tab.count(css(".legend li")))
  expect tab.is_visible(css(".hint"))
  allowed = camera.figures()
  for box in tab.bounding_boxes(css(".title dl > div, .chart, .comparison p")) {
    expect holds(allowed[0], box)
  }

  expect holds(allowed[1], tab.bounding_box(css(".legend")))
  parts = tab.bounding_boxes(
    css(
      ".title dl > div, .comparison p, .nameplate p, .legend, .notes p, .caption, .tag, .toolbar button"
    )
  )

  for k, part in parts {
    expect holds(Area { from: vec2(0, 0), to: camera.window }, part)
    expect parts[..k].filter(other => other.overlaps(part)) == []
  }
}

test "one box fits each window, and the page says how much its heights are stretched" {
  set_time_limit(8m)
  tab = open_page()
  tab.click("Pause")
  for ((width, height), box, strip) in [
    (windows[0], "Heights stretched 1.07×", "Where it all lay"),
    (windows[1], "Heights stretched 2.40×", "Where it all lay Heights stretched 3.88×"),
  ] {
    resize(tab, width, height)
    expect_fit(tab, width, height)
    expect tab.texts(css(".stretch")) == [box] and tab.texts(css(".caption")) == [strip]
  }
}

test "Salt floor beside Two stories fits each window" {
  set_time_limit(8m)
  var world = World.new(Recipe.two_stories.beds(), travel: 150)
  tab = open_beside(to_text(world.live.run()))
  for button in ["Beds", "Salt floor", "Done"] { tab.click(button) }
  wait(3s)
  resize(tab, 390, 800)
  expect tab.has_text(css(".stretch"), "Heights stretched 1.")

  // Keep's tip lies over this button.
  tab.hover("Keep")
  wait(2s)
  expect tab.has_text(css("[role=tooltip]"), "It replaces")
  push_all_the_way(tab)
  for (width, height) in windows {
    resize(tab, width, height)
    expect_fit(tab, width, height)
  }
}

test "eight beds, eight labels, a trace and the longest figures all fit each window" {
  set_time_limit(8m)
  var world = flat_world(thickest_beds(:slippery))
  for row in [F32(60), 80, 100, 120] { world.paint([vec2(0, row), vec2(900, row)]) }
  push_to(edit world, 40)
  for column in [100, 125, 150, 175, 200] { notch(edit world, column, 3) }
  tab = open_beside(to_text(world.live.run()))
  tab.click("Swap")
  tab.set_storage_full(true)
  tab.click("Keep")
  for key in ["right", "right"] { tab.press(key) }
  for (width, height) in windows {
    resize(tab, width, height)
    expect tab.count(css(".marker")) == 8 and tab.has_text(css(".nameplate"), "Ends at")
    expect_fit(tab, width, height)

    // This is high in each box's beds, where a tag that's straight above would cover a figure.
    for base in tab.bounding_boxes(css(".nameplate p")) {
      tab.point_at(css("canvas"), base.x + base.width - 20.0, base.y - 45.0)
      wait(200ms)
      trace = tab.bounding_box(css(".trace"))
      expect not tab.bounding_boxes(
        css(".title dl > div, .comparison, .nameplate.kept p, .legend, .marker")
      ).any(figure => figure.overlaps(trace))
    }

    tab.hover("Trace")
  }
}

test "eight wet beds with the longest counts fit the legend in each window" {
  set_time_limit(8m)
  var world = flat_world(thickest_beds(:strong))
  world.shave(List.filled(160, 0))
  for bed in 0..8 { world.set_wet(bed, true) }
  tab = open_beside(to_text(world.live.run()))
  tab.click("Swap")
  for (width, height) in windows {
    resize(tab, width, height)
    expect legend_rows(tab).count(row => row.ends_with("wet 2,560 + 2,560 shaved")) == 8
    expect_fit(tab, width, height)
    (rows, counts) = (tab.bounding_boxes(css(".legend li")), tab.bounding_boxes(css(".legend b")))
    expect every k, row in rows { counts[k].x + counts[k].width <= row.x + row.width }
  }
}

test "a short window has only the title, the hint and the kept box's figures" {
  set_time_limit(8m)
  tab = open_flat_page(width: 1280, height: 720)
  nudge(tab, 40)
  tab.click("Keep")
  parts = [".title h1", ".hint", ".title dl", ".comparison", ".legend"]
  for (width, height) in [(1093, 521), (1093, 520), (844, 390)] {
    resize(tab, width, height)
    shown = parts.filter(part => tab.is_visible(css(part)))
    expect shown == parts[..if height > 520 { 5 } else { 2 }]

    expect tab.is_visible(css(".nameplate.kept p"))
    expect kept_figures(tab) == ["Kept", "Peak 11.5 cm", "Width 21.3 cm", "0 shaved"]
  }
}

test "with no GPU, a short window hides the figures too, but a narrow one hides nothing" {
  tab = open_tab("/")
  for (width, height) in [(1093, 521), (1093, 520), (360, 521), (360, 400)] {
    resize(tab, width, height)
    expect tab.is_visible("This page needs WebGPU.") and tab.is_visible(css(".hint"))
    expect tab.is_visible(css(".title dl")) == (height > 520)
  }
}
