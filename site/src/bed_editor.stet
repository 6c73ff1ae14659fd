// A drawer for laying down beds. Each change but a Wet switch lays the box afresh, so it shows at
// once. fingers.stet decides when a touch counts.
import browser
import icons { Icon }
import shading { Vec2, vec2 }
import extra/sortable { Sortable }
import widgets/dialog
import ./beds { Bed, Dye, Kind, Recipe, Thickness, thickest, thinnest, with_new_bed }
import ./fingers { Drawer, Finger, Target }

// `wet` says which of the beds are wet, and `on.wet` gives a bed's index among them and its switch.
pub view BedEditor(
  beds: [Bed],
  wet: [Bool],
  on.lay: List<Bed>,
  on.pour: List<Bed>,
  on.wet: (Size, Bool),
  on.close,
) {
  var drawer = Drawer.new()

  action note_scroll() {
    restart if running

    @drawer.scroll()
    await sleep(fingers.rest_time)
    @drawer.come_to_rest()
  }

  fn replace_bed(changed: Bed) {
    on.lay(beds.map(bed => if bed.dye == changed.dye { changed } else { bed }))
  }

  // The list on the page runs from the top down, as the beds are seen.
  fn reorder(move: sortable.Move<Dye>) {
    if not @drawer.may_drop_row() { return }
    var top_down = beds.reversed()
    move.apply(edit top_down, bed => bed.dye)
    on.lay(top_down.reversed())
  }

  <dialog.Sheet
    side={:right}
    class="beds"
    aria-label="Lay down beds"
    on.pointerdown={@drawer.aim_at(target_of(event))}
    on.keydown={@drawer.aim_at(:other)}
    on.scroll={note_scroll()}
    on.close={on.close()}
  >
    <h2>"Lay down beds"</h2>
    <p class="muted">
      "Faults cut steeply up through strong beds, and run along slippery ones. Wet makes a bed slippery from the next push on, and keeps the range. Any other change starts the box afresh, with every bed dry."
    </p>
    <div class="recipes" role="group" aria-label="Recipes">
      for recipe in Recipe.all key recipe {
        <button aria-pressed={recipe.beds() == beds} on.click={on.pour(recipe.beds())}>
          {recipe.label}
        </button>
      }
    </div>
    <Sortable
      items={beds.reversed()}
      id={bed => bed.dye}
      name={bed => bed.dye.label}
      label="Beds, from the top down"
      by_handle_only
      on.move={reorder(value)}
    >
      view row(bed) {
        index = beds.find_where(laid => laid.dye == bed.dye) else return

        <BedRow
          bed={bed}
          is_wet={wet[index]}
          is_last={beds.size == 1}
          drawer={@drawer}
          on.change={replace_bed(value)}
          on.wet={on.wet((index, value))}
          on.remove={on.lay(beds.filter(other => other.dye != bed.dye))}
        />
      }
    </Sortable>
    <footer>
      <button disabled={beds.size == Dye.all.size} on.click={on.lay(with_new_bed(beds))}>
        <Icon name={icons.plus}/>"Add a bed"
      </button>
      <button class="primary" on.click={on.close()}>"Done"</button>
    </footer>
  </dialog.Sheet>
}

view BedRow(
  bed: Bed,
  is_wet: Bool,
  is_last: Bool,
  drawer: Drawer,
  on.change: Bed,
  on.wet: Bool,
  on.remove,
) {
  // The finger that's on the slider. With none, as for the mouse and the keys, it acts at once.
  var finger: Finger? = none
  live thickness = @finger?.draft else bed.thickness

  fn set_thickness(wanted: Thickness) {
    if edit @finger is some(finger) {
      finger.draft = wanted
    } else {
      on.change(Bed { ..bed, thickness: wanted })
    }
  }

  fn lift_finger() {
    if @finger.take()?.lift() is some(wanted) and wanted != bed.thickness { set_thickness(wanted) }
  }

  name = bed.dye.label

  <div class="bed">
    <Mat/>
    <i style.background-color={bed.dye.css} style.height="{@thickness * 2}px"></i>
    <select
      aria-label="Kind of {name}"
      value={bed.kind}
      on.change={on.change(Bed { ..bed, kind: value })}
    >
      for kind in Kind.all key kind { <option value={kind.name}>{kind.label}</option> }
    </select>
    <input
      type="range"
      aria-label="Thickness of {name}"
      min={thinnest}
      max={thickest}
      value={@thickness}
      on.input={set_thickness(value)}
      on.touchstart={@finger = Finger.land(landing_of(event), drawer, draft: @finger?.draft)}
      on.pointermove={if edit @finger is some(finger) { finger.move_to(pixel_of(event)) }}
      on.pointercancel={if edit @finger is some(finger) { finger.yield_to_browser() }}
      on.touchend={lift_finger()}
      on.touchcancel={@finger = none}
    />
    <small>"{@thickness} mm"</small>
    <label class="wet-switch">
      "Wet"
      <input
        type="checkbox"
        role="switch"
        aria-label="Wet {name}"
        checked={is_wet}
        disabled={not bed.can_be_wet()}
        on.change={on.wet(checked)}
      />
    </label>
    <button
      class="ghost icon small"
      aria-label="Remove {name}"
      disabled={is_last}
      on.click={on.remove()}
    >
      <Icon name={icons.x}/>
    </button>
  </div>
}

// It lies behind a row and a little beyond it, and takes the touches that just miss a control,
// which the browser would otherwise give to a handle or the next row's switch. Its :active style is
// what makes it count as something that answers a touch.
view Mat() { <span class="mat"></span> }

// ## Reading events

fn target_of(event: PointerEvent) -> Target {
  label = browser.event_of(event.handle)?.target_element?.closest(".wet-switch")
  if label is none { :other } else { :wet_switch }
}

fn pixel_of(event: PointerEvent) -> Vec2 { vec2(F32(event.client_x), F32(event.client_y)) }

fn landing_of(event: BasicEvent) -> Vec2 {
  touch = browser.event_of(event.handle)?.as<TouchEvent>()?.changed_touches.first()
    else panic("a touchstart has a touch")
  vec2(F32(touch.client_x), F32(touch.client_y))
}
