// Tries the rules for a touch, and then works Beds by finger, in the middle of a run.
import test_tabs { BoundingBox, BrowserTab, css, wait }
import ./beds { Recipe, thickest, thinnest }
import ./pages { header_figures, nudge, open_flat_page, open_page, resize }

test "a touch is a scroll if it has gone mainly up or down, or if it's a tap that stops one" {
  (path, at_rest, in_a_glide) = each<(List<Vec2>, Bool, Bool)>(
    ([vec2(1, -3)], false, true),
    ([vec2(1, -8)], true, true),
    ([vec2(-30, 20)], false, false),
    ([vec2(30, 0), vec2(2, 9)], false, false),
    ([vec2(24, 0), vec2(24, 90), vec2(24, 0)], true, true),
  )

  // It takes a second scroll to make a glide.
  var sheet = Drawer.new()
  for is_scroll in [at_rest, at_rest, in_a_glide] {
    var finger = Finger.land(vec2(200, 500), sheet, draft: 7)
    for offset in path { finger.move_to(vec2(200, 500) + offset) }
    expect finger.lift() == (if is_scroll { none } else { some(7) })
    sheet.scroll()
  }
}

test "once the browser scrolls for a finger, it sets nothing, however it goes on" {
  var finger = Finger.land(vec2(200, 500), Drawer.new(), draft: 7)
  finger.yield_to_browser()
  expect finger.draft is none
  finger.move_to(vec2(300, 500))
  finger.draft = 16
  expect finger.lift() is none
}

// ## On the page

const drawer = "dialog.beds"

fn open_beds_at_40(width: Int, height: Int) -> BrowserTab {
  tab = open_flat_page(width: width, height: height, has_touch: true)
  nudge(tab, 40)
  tab.click("Beds")
  wait(1s)
  tab
}

fn expect_range_kept(tab: BrowserTab) {
  expect header_figures(tab) == ["12.0 cm 13%", "11.5 cm", "21.3 cm"]
  for bed in Recipe.thrust_belt.beds() { expect tab.value("Thickness of {bed.dye.label}") == "10" }
}

// Rests a finger on a pixel of the window, slides it through some places that are measured from
// there, as far as the drawer's sides, and lifts it.
fn touch(tab: BrowserTab, x: F64, y: F64, path: [(F64, F64)] = [], rest: Duration = 0s) {
  sheet = tab.bounding_box(css(drawer))
  tab.finger_down(css(drawer), x - sheet.x, y)
  wait(rest)
  for (right, down) in path {
    // The drawer itself follows a finger that sets off to the right, so it's measured again.
    to = (x + right).clamp(sheet.x + 1.0, sheet.x + sheet.width - 1.0)
    tab.finger_move(css(drawer), to - tab.bounding_box(css(drawer)).x, y + down)
  }

  tab.finger_up()
  wait(500ms)
}

fn scroll_to_top(tab: BrowserTab) {
  tab.scroll_by(css(drawer), 0.0, -999.0)
  wait(500ms)
}

test "a swipe up from a thickness slider brings Done into reach, and keeps the range"
    with test_tabs {
  set_time_limit(8m)
  tab = open_beds_at_40(390, 664)
  tab.tap("Wet Plum")
  slider = tab.bounding_box("Thickness of Teal")
  for along in [2.0, slider.width / 2.0, slider.width - 2.0] {
    for drift in [0.0, 20.0] {
      expect tab.bounding_box("Done").y > 664.0
      touch(tab, slider.x + along, slider.y + slider.height / 2.0, path: [(drift, -150.0)])
      done = tab.bounding_box("Done")
      expect done.y + done.height <= 664.0 and tab.is_checked("Wet Plum")
      expect_range_kept(tab)
      scroll_to_top(tab)
    }
  }
}

// Long and short, straight and slanting, hooked at the start, and there and back.
const swipes: List<List<(F64, F64)>> = [
  [(0.0, -60.0)],
  [(-45.0, 60.0)],
  [(50.0, -60.0)],
  [(1.0, -30.0)],
  [(24.0, 0.0), (30.0, -90.0)],
  [(-24.0, 0.0), (-24.0, 60.0), (-24.0, 0.0)],
]

// Every part of Plum's row but its handle, the blanks on each side of that, and a recipe.
fn starting_places(tab: BrowserTab) -> List<BoundingBox> {
  handle = tab.bounding_box("Move Plum")
  blanks = [
    BoundingBox { ..handle, x: handle.x - 8.0, width: 6.0 },
    BoundingBox { ..handle, y: handle.y - 6.0, height: 0.0 },
    BoundingBox { ..handle, y: handle.y + handle.height + 6.0, height: 0.0 },
  ]

  parts = ".beds li:nth-child(2) :is(i, select, input, .bed button), .recipes > :nth-child(2)"
  tab.bounding_boxes(css(parts)) + blanks
}

test "wherever it starts but on a handle, a swipe that's mainly up or down changes nothing"
    with test_tabs {
  set_time_limit(16m)

  // The drawer has to be scrolled in the first window, and can't be in the second.
  (width, height) = each((360, 640), (820, 1000))
  tab = open_beds_at_40(width, height)
  before = tab.screen()
  for part in starting_places(tab) {
    for k, swipe in swipes {
      x = part.x + part.width * (F64(k) + 0.5) / F64(swipes.size)
      touch(tab, x, part.y + part.height / 2.0, path: swipe, rest: 1s * (k % 2))
      scroll_to_top(tab)
      expect tab.screen() == before
    }
  }
}

test "a slider follows a finger and lays the box when that lifts, and the mouse and keys at once"
    with test_tabs {
  set_time_limit(8m)
  tab = open_beds_at_40(1280, 720)
  (teal, slider) = ("Thickness of Teal", tab.bounding_box("Thickness of Teal"))
  tab.finger_down(teal, slider.width / 2.0, 10.0)
  tab.finger_move(teal, slider.width + 20.0, 20.0)
  expect tab.texts(css(".bed small"))[3] == "16 mm" and header_figures(tab)[1] == "11.5 cm"
  tab.cancel_touch()
  expect_range_kept(tab)

  touch(tab, slider.x + slider.width / 2.0, slider.y + 10.0, path: [(slider.width, 10.0)])
  expect header_figures(tab) == ["0.0 cm 0%", "6.6 cm", "0.0 cm"]
  tab.press_in(teal, "left")
  expect header_figures(tab)[1] == "6.5 cm"

  tab.point_at(teal, 1.0, 10.0)
  tab.pointer_down()
  expect header_figures(tab)[1] == "5.3 cm"
  tab.point_at(teal, slider.width + 20.0, 90.0)
  expect header_figures(tab)[1] == "6.6 cm"
}

test "a tap on a slider sets nothing while the drawer is still moving" with test_tabs {
  set_time_limit(8m)
  tab = open_beds_at_40(390, 664)
  for _ in 0..2 {
    tab.scroll_by(css(drawer), 0.0, 10.0)
    wait(100ms)
  }

  slider = tab.bounding_box("Thickness of Teal")
  touch(tab, slider.x + 1.0, slider.y + 10.0)
  expect_range_kept(tab)
  touch(tab, slider.x + 1.0, slider.y + 10.0)
  expect header_figures(tab)[1] == "5.3 cm"
}

test "a finger on a row's handle still moves the row" with test_tabs {
  set_time_limit(8m)
  tab = open_beds_at_40(390, 664)
  handle = tab.bounding_box("Move Plum")
  touch(tab, handle.x + handle.width - 2.0, handle.y + 2.0, path: [(0.0, -60.0)])
  expect tab.name_of(css(".beds li:first-child .sortable-handle")) == "Move Plum"
}

fn wet_count(tab: BrowserTab) -> Int { tab.count(css(".beds input:checked")) }

test "a tap that just misses a Wet switch keeps the range, and a finger can still set a thickness"
    with test_tabs {
  set_time_limit(8m)
  (width, height) = each((390, 800), (360, 640))
  tab = open_beds_at_40(width, height)
  wet = tab.bounding_box("Wet Teal")
  (x, y) = (wet.x + wet.width / 2.0, wet.y + wet.height / 2.0)
  for miss in [6.0, 10.0] {
    (across, along) = (wet.width / 2.0 + miss, wet.height / 2.0 + miss)
    for (right, down) in [(-across, 0.0), (across, 0.0), (0.0, -along), (0.0, along)] {
      touch(tab, x + right, y + down)
      expect_range_kept(tab)
      expect wet_count(tab) == (if tab.is_checked("Wet Teal") { 1 } else { 0 })
    }
  }

  slider = tab.bounding_box("Thickness of Teal")
  for (along, peak) in [(1.0, "5.3 cm"), (slider.width - 1.0, "6.6 cm")] {
    touch(tab, slider.x + along, slider.y + slider.height / 2.0)
    expect header_figures(tab) == ["0.0 cm 0%", peak, "0.0 cm"]
  }
}

// Chromium gives a wide fingertip to a control that's up to this many pixels from its middle.
const fingertip = 16.0

fn grown(box: BoundingBox, by: F64) -> BoundingBox {
  BoundingBox {
    x: box.x - by,
    y: box.y - by,
    width: box.width + 2.0 * by,
    height: box.height + 2.0 * by,
  }
}

test "in any window, nothing that lays beds is under a fingertip within 10 pixels of a switch"
    with test_tabs {
  set_time_limit(8m)
  tab = open_page(has_touch: each(true, false))
  for button in ["Beds", "Layer cake"] { tab.click(button) }
  for width in [320, 360, 390, 430, 760, 761, 1280] {
    resize(tab, width, 1000)
    controls = tab.bounding_boxes(css(".beds :is(button, select, [type=range])"))
    switches = tab.bounding_boxes(css(".beds [role=switch]"))
    expect switches.size == 8 and not tab.overflows_horizontally(css(drawer))
    for wet in switches {
      expect controls.filter(control => control.overlaps(grown(wet, 10.0 + fingertip))) == []
    }
  }
}

// A laptop with a touch screen has the closer rows that a mouse gets.
test "a tap 10 pixels off any side or corner of a switch works no other, even if it's disabled"
    with test_tabs {
  set_time_limit(8m)
  tab = open_page(width: 390, height: 800, has_touch: each(true, false))
  for button in ["Beds", "Two stories"] { tab.click(button) }
  wait(1s)
  for name in ["Wet Teal", "Wet Ice"] {
    around = grown(tab.bounding_box(name), 10.0)
    for across in [0.0, 0.5, 1.0] {
      for down in [0.0, 0.5, 1.0] {
        touch(tab, around.x + across * around.width, around.y + down * around.height)
        expect wet_count(tab) == (if tab.is_checked(name) { 1 } else { 0 })
      }
    }

    expect tab.attribute("Two stories", "aria-pressed") == "true"
    if tab.is_checked(name) { tab.tap(name) }
  }
}

test "a finger can set every thickness, also on the narrowest phone" with test_tabs {
  set_time_limit(8m)
  tab = open_page(width: each(320, 360), height: 800, has_touch: true)
  tab.click("Beds")
  wait(1s)
  (teal, width) = ("Thickness of Teal", tab.bounding_box("Thickness of Teal").width)
  var seen = Set<Text>()
  for x in 0..width.to_int_clamped() {
    tab.finger_down(teal, F64(x) + 0.5, 10.0)
    tab.finger_up()
    seen.add(tab.value(teal))
  }

  expect every thickness in thinnest..=thickest { seen.has("{thickness}") }
}

test "a row that's been lifted by a tap isn't dropped by a tap on or near a Wet switch"
    with test_tabs {
  set_time_limit(8m)
  width = each(390, 820)
  tab = open_page(width: width, height: 800, has_touch: true)
  for button in ["Pause", "Beds"] { tab.click(button) }
  wait(1s)
  around = grown(tab.bounding_box("Wet Coral"), 10.0)
  for across in [0.5, 0.0, 1.0] {
    for down in [0.5, 0.0, 1.0] {
      tab.tap("Move Teal")
      touch(tab, around.x + across * around.width, around.y + down * around.height)
      expect header_figures(tab)[0] == "22.8 cm 24%"
      if tab.attribute("Move Teal", "aria-pressed") == "true" { tab.tap("Move Teal") }
    }
  }

  // A row can still be moved after that, by taps or by keys.
  if width == 390 {
    for control in ["Move Plum", "Move Coral"] { tab.tap(control) }
  } else {
    tab.focus("Move Plum")
    for key in ["space", "up", "space"] { tab.press(key) }
  }

  expect tab.name_of(css(".beds li:first-child .sortable-handle")) == "Move Plum"
}
