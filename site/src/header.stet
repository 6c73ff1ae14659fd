// The title, the hint and the live run's figures, and how those compare with the kept run's.
import ./comparison { first_difference, percent_of_kept }
import ./force_chart { ForceChart }
import ./lengths { columns_in_cm, in_cm }
import ./places { box_mm, column_mm }
import ./world { World }

pub view Header(world: World) {
  live pushed = F32(world.live.timeline.pushes()) * column_mm
  live peak = F32(world.live.timeline.box().sand.peak())
  live width = world.live.timeline.box().sand.range_width()

  <header class="title">
    <h1>"Crumpling Sand Into Mountains"</h1>
    <p class="hint">
      if world.tool is :trace and not world.live.timeline.box().can_push() {
        "The wall is all the way in. Trace a bed, rewind, or lay new beds."
      } else {
        {world.tool.hint(world.live.paintwork)}
      }
    </p>
    <dl>
      <div>
        <dt>"Shortened"</dt>
        <dd>"{in_cm(@pushed)}" <small>" {F64(@pushed / box_mm * 100).to_fixed(0)}%"</small></dd>
      </div>
      <div><dt>"Highest peak"</dt><dd>{in_cm(@peak)}</dd></div>
      <div><dt>"Width"</dt><dd>{columns_in_cm(@width)}</dd></div>
      <div><dt>"Push needed"</dt><dd><ForceChart world={world}/></dd></div>
    </dl>
    <Comparison world={world}/>
  </header>
}

// It stands by the chart, and is its key too.
view Comparison(world: World) {
  kept = world.kept else return
  (live_history, kept_history) = (world.live.timeline.history, kept.run.history)

  <div class="comparison">
    <p class="key"><i></i>"Live " <i class="dashed"></i>"Kept"</p>
    if percent_of_kept(live_history, kept_history) is some(percent) {
      <p class="percent">"{percent}% of kept"</p>
    }
    <p class="slips">
      if first_difference(live_history, kept_history) is some(push) {
        "First slipped differently at {columns_in_cm(push)}"
      } else {
        "Same slips so far"
      }
    </p>
  </div>
}
