// Lists the beds from the top down, with a count of each one's cells. Pointing at a bed traces it.
import ./world { World }

pub view Legend(world: World, on.single_out: Size?) {
  live beds = world.live.timeline.box().beds
  live wet = world.live.timeline.box().wet
  live tallies = world.live.timeline.tallies
  live traced = world.trace()?.bed

  <section class="legend" aria-label="Cells in each bed">
    <h2>"Cells in each bed"</h2>
    <ul>
      for index, bed in reverse @beds {
        tally = @tallies[index]
        <li>
          <button
            class="plain"
            class.traced={@traced == index}
            class.wet={@wet[index]}
            on.pointerenter={on.single_out(index)}
            on.pointerleave={on.single_out(none)}
            on.focus={on.single_out(index)}
            on.blur={on.single_out(none)}
          >
            <i style.background-color={bed.dye.css}></i>
            <span>
              "{bed.dye.label} " <small>"{world.live.timeline.box().kind_name(index)} "</small>
            </span>
            <b>
              {tally.in_box.with_commas()}
              if tally.shaved > 0 { <small>" + {tally.shaved.with_commas()} shaved"</small> }
            </b>
          </button>
        </li>
      }
    </ul>
  </section>
}
