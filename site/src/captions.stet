// The words that lie along the boxes and the strip.
import shading { vec2 }
import ./camera { Projection }
import ./lengths { columns_in_cm, in_cm }
import ./places { box_mm }
import ./world { World }

// Says which box is which, and gives the kept one's figures.
pub view Nameplates(world: World) {
  kept = world.kept else return
  sand = kept.exhibit.timeline.box().sand

  <Nameplate box={world.camera.on_kept()} class="kept">
    <b>"Kept "</b>
    <span>"Peak {in_cm(F32(sand.peak()))} "</span>
    <span>"Width {columns_in_cm(sand.range_width())} "</span>
    <span>"{sand.shaved.size.with_commas()} shaved "</span>
    if world.live.timeline.pushes() > kept.last_push() {
      <em>"Ends at {columns_in_cm(kept.last_push())}"</em>
    }
  </Nameplate>
  <Nameplate box={world.camera.on_box()}><b>"Live"</b></Nameplate>
}

// It lies on a box's base, at the far end.
view Nameplate(box: Projection, children: view(), ...div) {
  end = box.to_window(vec2(box_mm, 0))

  <div class="nameplate" style.width="{end.x.round()}px" style.top="{end.y.round()}px" ...>
    <p>children()</p>
  </div>
}

// A line under the live box.
pub view Notes(world: World, is_unsaved: Bool) {
  <div class="notes" style.top="{world.camera.on_box().origin.y.round()}px">
    if is_unsaved {
      <p role="alert">"Couldn't save. Kept until this page closes."</p>
    }
    if stretch_note(world.camera.on_box()) is some(note) { <p class="stretch">{note}</p> }
  </div>
}

pub view StripCaption(world: World) {
  live corner = world.camera.on_strip().to_window(vec2(0, world.camera.depth))

  <p class="caption" style.left="{@corner.x.round()}px" style.top="{@corner.y.round()}px">
    "Where it all lay "
    if stretch_note(world.camera.on_strip()) is some(note) { <small>{note}</small> }
  </p>
}

fn stretch_note(view: Projection) -> Text? {
  percent = (view.scale.y / view.scale.x * 100).round().to_int_clamped()
  if percent > 100 { "Heights stretched {(F64(percent) / 100.0).to_fixed(2)}×" } else { none }
}

expect stretch_note(Projection { origin: vec2(0, 0), scale: vec2(0.5, 1.2) })
  == "Heights stretched 2.40×"

expect stretch_note(Projection { origin: vec2(0, 0), scale: vec2(2, 2) }) is none
