// A drawer for laying down beds. Each change but a Wet switch lays the box afresh, so it shows at
// once.
import browser
import icons { Icon }
import shading { Vec2, vec2 }
import extra/sortable { Sortable }
import widgets/dialog
import ./beds { Bed, Dye, Kind, Recipe, Thickness, thickest, thinnest, with_new_bed }
import ./slide { Slide }

// `wet` says which of the beds are wet, and `on.wet` gives a bed's place among them and its switch.
pub view BedEditor(
  beds: [Bed],
  wet: [Bool],
  on.lay: List<Bed>,
  on.pour: List<Bed>,
  on.wet: (Size, Bool),
  on.close,
) {
  var is_scrolling = false

  // A tap on a handle lifts its row, and the next tap drops it, even if that's on a Wet switch.
  var is_aiming_at_switch = false

  action await_rest() {
    restart if running

    await sleep(200ms)
    @is_scrolling = false
  }

  // One jump, as when the focus moves, doesn't count.
  fn note_scroll() {
    @is_scrolling = await_rest.running
    await_rest()
  }

  fn replace_bed(changed: Bed) {
    on.lay(beds.map(bed => if bed.dye == changed.dye { changed } else { bed }))
  }

  // The list on the page runs from the top down, as the beds are seen.
  fn reorder(move: sortable.Move<Dye>) {
    if @is_aiming_at_switch { return }
    var top_down = beds.reversed()
    move.apply(edit top_down, bed => bed.dye)
    on.lay(top_down.reversed())
  }

  <dialog.Sheet
    side={:right}
    class="beds"
    aria-label="Lay down beds"
    on.pointerdown={@is_aiming_at_switch = is_on_switch(event)}
    on.keydown={@is_aiming_at_switch = false}
    on.scroll={note_scroll()}
    on.close={on.close()}
  >
    <h2>"Lay down beds"</h2>
    <p class="muted">
      "Faults cut steeply up through strong beds, and run along slippery ones. Wet makes a bed slippery from the next push on, and keeps the range. Any other change starts the box afresh, with every bed dry."
    </p>
    <div class="recipes" role="group" aria-label="Recipes">
      for recipe in Recipe.all key recipe {
        <button aria-pressed={recipe.beds() == beds} on.click={on.pour(recipe.beds())}>
          {recipe.label}
        </button>
      }
    </div>
    <Sortable
      items={beds.reversed()}
      id={bed => bed.dye}
      name={bed => bed.dye.label}
      label="Beds, from the top down"
      by_handle_only
      on.move={reorder(value)}
    >
      view row(bed) {
        index = beds.find_where(laid => laid.dye == bed.dye) else return

        <BedRow
          bed={bed}
          is_wet={wet[index]}
          is_last={beds.size == 1}
          is_scrolling={@is_scrolling}
          on.change={replace_bed(value)}
          on.wet={on.wet((index, value))}
          on.remove={on.lay(beds.filter(other => other.dye != bed.dye))}
        />
      }
    </Sortable>
    <footer>
      <button disabled={beds.size == Dye.all.size} on.click={on.lay(with_new_bed(beds))}>
        <Icon name={icons.plus}/>"Add a bed"
      </button>
      <button class="primary" on.click={on.close()}>"Done"</button>
    </footer>
  </dialog.Sheet>
}

fn is_on_switch(event: PointerEvent) -> Bool {
  browser.event_of(event.handle)?.target_element?.closest(".bed label") is not none
}

fn pixel_of(event: PointerEvent) -> Vec2 { vec2(F32(event.client_x), F32(event.client_y)) }

view BedRow(
  bed: Bed,
  is_wet: Bool,
  is_last: Bool,
  is_scrolling: Bool,
  on.change: Bed,
  on.wet: Bool,
  on.remove,
) {
  // A browser moves a slider's thumb as soon as a finger lands, before it knows whether that's a
  // scroll. So what a finger sets is only a draft until it lifts.
  var is_touched = false
  var draft: Thickness? = none
  var slide: Slide? = none
  live thickness = @draft else bed.thickness

  fn set_thickness(wanted: Thickness) {
    if @is_touched { @draft = wanted } else { on.change(Bed { ..bed, thickness: wanted }) }
  }

  fn end_slide() {
    ended = @slide.take() else return
    if not ended.is_scroll() and @thickness != bed.thickness {
      on.change(Bed { ..bed, thickness: @thickness })
    }
  }

  fn end_touch() { (@is_touched, @draft) = (false, none) }

  name = bed.dye.label

  <div
    class="bed"
    on.pointermove={if edit @slide is some(slide) { slide.move_to(pixel_of(event)) }}
  >
    <span class="mat"></span>
    <i style.background-color={bed.dye.css} style.height="{@thickness * 2}px"></i>
    <select
      aria-label="Kind of {name}"
      value={bed.kind}
      on.change={on.change(Bed { ..bed, kind: value })}
    >
      for kind in Kind.all key kind { <option value={kind.name}>{kind.label}</option> }
    </select>
    <input
      type="range"
      aria-label="Thickness of {name}"
      min={thinnest}
      max={thickest}
      value={@thickness}
      on.input={set_thickness(value)}
      on.pointerdown={@slide = Slide.new(pixel_of(event), is_scrolling)}
      on.pointerup={end_slide()}
      on.pointercancel={(@slide, @draft) = (none, none)}
      on.touchstart={@is_touched = true}
      on.touchend={end_touch()}
      on.touchcancel={end_touch()}
    />
    <small>"{@thickness} mm"</small>
    <label>
      "Wet"
      <input
        type="checkbox"
        role="switch"
        aria-label="Wet {name}"
        checked={is_wet}
        disabled={not bed.can_be_wet()}
        on.change={on.wet(checked)}
      />
    </label>
    <button
      class="ghost icon small"
      aria-label="Remove {name}"
      disabled={is_last}
      on.click={on.remove()}
    >
      <Icon name={icons.x}/>
    </button>
  </div>
}
