// The words and figures that come with a kept run.
import shading { vec2 }
import ./camera { Projection }
import ./comparison { first_difference, percent_of_kept }
import ./places { box_mm }
import ./readout { columns_in_cm, in_cm }
import ./world { World }

// It stands by the chart, and is its key too.
pub view Comparison(world: World) {
  kept = world.kept else return
  (live_history, kept_history) = (world.live.timeline.history, kept.run.history)

  <div class="comparison">
    <p class="key"><i></i>"Live " <i class="dashed"></i>"Kept"</p>
    if percent_of_kept(live_history, kept_history) is some(percent) {
      <p class="percent">"{percent}% of kept"</p>
    }
    <p class="slips">
      if first_difference(live_history, kept_history) is some(push) {
        "First slipped differently at {columns_in_cm(push)}"
      } else {
        "Same slips so far"
      }
    </p>
  </div>
}

// Says which box is which, and gives the kept one's figures.
pub view Nameplates(world: World) {
  kept = world.kept else return
  sand = kept.exhibit.timeline.box().sand

  <Nameplate box={world.camera.on_kept()} class="kept">
    <b>"Kept "</b>
    <span>"Peak {in_cm(F32(sand.peak()))} "</span>
    <span>"Width {columns_in_cm(sand.range_width())} "</span>
    <span>"{sand.shaved.size.with_commas()} shaved "</span>
    if world.live.timeline.pushes() > kept.last_push() {
      <em>"Ends at {columns_in_cm(kept.last_push())}"</em>
    }
  </Nameplate>
  <Nameplate box={world.camera.on_box()}><b>"Live"</b></Nameplate>
}

// It lies on a box's base, at the far end.
view Nameplate(box: Projection, children: view(), ...div) {
  end = box.to_window(vec2(box_mm, 0))

  <div class="nameplate" style.width="{end.x.round()}px" style.top="{end.y.round()}px" ...>
    <p>children()</p>
  </div>
}
