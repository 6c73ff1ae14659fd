// A phone's layout: where the camera puts the sand, what the page fits round it, and the picture.
import shading { vec2 }
import test_tabs { BrowserTab, css, wait }
import ./beds { Recipe }
import ./camera { Area, Camera }
import ./looking { dye_at, look_after, strip_y }
import ./pages {
  camera_for, drag, holds, nudge, open_flat_page, open_page, point_at, push_all_the_way, resize,
}
import ./places { box_mm, column_mm }
import ./worlds { flat_world, push_to }

// ## The camera

// On a touch screen, a phone's buttons take up this many pixels.
const phone_buttons: F32 = 119.2

// In every phone's window, the sand spans half of the width from `wall`, with its heights at least
// to scale, and the strip is clear of the buttons.
fn expect_room_on_phones(take camera: Camera, wall: F32) {
  for width in 360..=430 by 10 {
    for height in 500..=800 {
      camera.window = vec2(F32(width), F32(height))
      view = camera.on_box()
      expect (box_mm - wall) * view.scale.x >= F32(width) / 2 and view.scale.y >= view.scale.x
      expect camera.on_strip().origin.y <= F32(height) - phone_buttons

      highest = if camera.has_kept { camera.on_kept() } else { view }
      expect highest.to_window(vec2(0, camera.summit)).y > camera.ceiling(camera.shown())
    }
  }
}

test "on any phone, each recipe fills half of the width, alone or beside a longer or shorter run" {
  set_time_limit(4m)
  var world = flat_world(each(Recipe.all).beds())
  for pushes in [0, 1, 40, 75, 110, 150] {
    push_to(edit world, pushes)
    expect_room_on_phones(world.camera, world.rig().wall)
  }

  for end in [150, 1] {
    push_to(edit world, end)
    world.keep()
    for pushes in [150, 75, 0] {
      push_to(edit world, pushes)
      expect_room_on_phones(world.camera, F32(min(pushes, end)) * column_mm)
    }
  }
}

// In 295 layings of the recipes, over half of them with water, the tallest was 200 mm.
type Peak = Int where 0 <= it <= 210

type Pushes = Int where 0 <= it <= 150

test "on any phone, a range of any height that a recipe reaches fills half of the width" (
  recipe: Recipe,
  pushes: Pushes,
  peak: Peak,
  has_kept: Bool,
) {
  set_time_limit(4m)
  (beds, wall) = (recipe.beds(), F32(pushes) * column_mm)
  depth = F32(beds.sum(bed => bed.thickness))
  var camera = Camera.new()
  (camera.has_kept, camera.beds, camera.summit) = (has_kept, beds.size, max(F32(peak), depth))
  camera.follow(wall, depth * 2 + 40, depth, 60)
  expect_room_on_phones(camera, wall)
}

// ## The page

test "on a phone, every button is in reach and the legend is clear of the title" with test_tabs {
  set_time_limit(8m)
  tab = open_page()
  tab.resize(390, 800)
  for button in tab.bounding_boxes(css(".toolbar button")) {
    expect button.x >= 0.0 and button.x + button.width <= 390.0
  }

  title = tab.bounding_box(css(".title"))
  expect tab.bounding_box(css(".legend")).y >= title.y + title.height
}

test "on a phone, either way up, each of four markers' labels can be read" with test_tabs {
  set_time_limit(8m)
  tab = open_page()
  tab.click("Pause")
  tab.click("Paint")
  for x in [110, 130, 150] { drag(tab, (x, strip_y - 60), (x, strip_y)) }
  for (width, height) in [(844, 390), (390, 800)] {
    resize(tab, width, height)
    labels = tab.bounding_boxes(css(".marker"))
    expect labels.size == 4
    for k, a in labels {
      expect a.y >= 0.0 and a.x >= 0.0 and a.x + a.width <= F64(width)
      for b in labels[..k] {
        expect a.x + a.width <= b.x
          or b.x + b.width <= a.x
          or a.y + a.height <= b.y
          or b.y + b.height <= a.y
      }
    }
  }
}

test "on a phone, the legend says that a bed is wet, and each bed's controls are in reach"
    with test_tabs {
  set_time_limit(8m)
  tab = open_page(width: 390, height: 800)
  for button in ["Beds", "Salt floor", "Wet Plum"] { tab.click(button) }
  wait(1s)
  controls = tab.bounding_boxes(css(".beds li :is(button, select, input, .sortable-handle)"))
  expect controls.size == 6 * 5
  for k, control in controls {
    expect holds(Area { from: vec2(0, 0), to: vec2(390, 800) }, control) and control.width >= 20.0
    expect not controls[..k].any(other => other.overlaps(control))
  }

  tab.click("Done")
  expect tab.texts(css(".legend span")) == ["Ochre", "Brick", "Cream", "Coral", "Plum wet", "Ice"]
}

test "on a smaller phone the legend, the hint and then the figures give way, and the rest fits"
    with test_tabs {
  set_time_limit(8m)
  tab = open_page(has_touch: each(true, false))
  for button in ["Beds", "Layer cake", "Done"] { tab.click(button) }
  nudge(tab, 20)
  var seen = Set<List<Bool>>()
  for has_kept in [false, true] {
    if has_kept { tab.click("Keep") }
    for width in [360, 430] {
      for height in [500, 521, 560, 640, 720, 800] {
        resize(tab, width, height)
        camera = camera_for(tab, width, height, 8)
        ceiling = F64(camera.figures()[if tab.is_visible(css(".legend")) { 1 } else { 0 }].to.y)
        for words in tab.bounding_boxes(css(".title, .legend")) {
          expect words.y + words.height <= ceiling
        }

        expect tab.bounding_box(css(".toolbar")).y >= F64(camera.on_strip().origin.y)
        if height > 520 {
          seen.add([".legend", ".hint", ".title dl"].map(part => tab.is_visible(css(part))))
        }
      }
    }
  }

  expect seen.size == 4 and every shows in seen { shows == shows.sorted() }
}

// ## The picture, in about the room that a small phone's browser leaves

// How far down the window each box's floor is. A nameplate lies along each, if there are two.
fn floors(tab: BrowserTab) -> List<Int> {
  if tab.is_disabled("Forget") {
    return [tab.bounding_box(css(".notes")).y.to_int_clamped() - 23]
  }

  tab.bounding_boxes(css(".nameplate")).map(plate => plate.y.to_int_clamped())
}

// How far the sand reaches along a floor. The brass knob could pass for Ochre or Cream, so those
// don't count, and it looks at two heights.
fn sand_width(tab: BrowserTab, floor: Int) -> Int {
  sand = List.filled_by(90, k => 4 * k).filter(x => {
    [8, 13].any(up => dye_at(tab, x, floor - up) is some(:brick | :teal | :plum | :coral | :moss))
  })

  (sand.last() else return 0) - sand[0]
}

fn expect_boxes(tab: BrowserTab, count: Int, least_width: Int) {
  look_after(tab, 3s)
  expect floors(tab).size == count
  for floor in floors(tab) { expect sand_width(tab, floor) >= least_width }
  tab.set_gpu_drawing(false)
}

test "at 375 by 553, one box or two can be seen and traced, under the figures" with test_tabs {
  set_time_limit(8m)
  tab = open_flat_page(width: 375, height: 553, has_touch: true)
  nudge(tab, 75)
  expect_boxes(tab, 1, 188)
  tab.click("Keep")
  expect_boxes(tab, 2, 188)
  expect tab.is_visible("Highest peak") and tab.is_visible("Same slips so far")
  for floor in floors(tab) {
    point_at(tab, 280, floor - 12)
    wait(200ms)
    expect tab.has_text(css(".trace"), "Live: Teal") and tab.has_text(css(".trace"), "Kept: Teal")
  }
}

test "at 360 by 560, Layer cake can be seen, and so can the lowest bed in its strip"
    with test_tabs {
  set_time_limit(16m)
  tab = open_flat_page(width: 360, height: 560, has_touch: each(true, false))
  for button in ["Beds", "Layer cake", "Done"] { tab.click(button) }
  expect_boxes(tab, 1, 180)
  look_after(tab, 0s)
  buttons = tab.bounding_box(css(".toolbar")).y.to_int_clamped()
  expect any y in buttons - 16..buttons { dye_at(tab, 150, y) == :ice }

  push_all_the_way(tab)
  tab.click("Keep")
  expect_boxes(tab, 2, 180)
}
