// A small chart of the work that each push took. It climbs while a wedge grows, and falls back
// each time a new fault wears in.
import ./sandbox { full_travel }
import ./world { World }

const height = 30

pub view ForceChart(world: World) {
  live works = world.live.timeline.works
  live kept_works = world.kept.map(kept => kept.exhibit.timeline.works)
  live hardest = (@works + (@kept_works else [])).max() else 1
  live line = points(@works, @hardest)
  live kept_line = @kept_works.map(works => points(works, @hardest))

  <svg
    class="chart"
    viewBox="0 0 {full_travel} {height}"
    width={full_travel}
    height={height}
    role="img"
    aria-label="The work of each push so far"
  >
    <line x1="0" x2={full_travel} y1={height} y2={height}/>
    <polyline points={@line}/>
    if @kept_line is some(kept_line) { <polyline class="dashed" points={kept_line}/> }
  </svg>
}

// The hardest push of either run reaches the top of the chart.
fn points(works: [Int], hardest: Int) -> Text {
  List
    .filled_by(works.size, k => {
      share = F64(max(works[k], 0)) / F64(max(hardest, 1))
      "{k + 1},{(F64(height) * (1.0 - share)).to_fixed(1)}"
    })
    .join(" ")
}

expect points([10, 40, 30], 40) == "1,22.5 2,0.0 3,7.5"
expect points([10, 40], 80) == "1,26.3 2,15.0"
expect points([], 1) == "" and points([0], 0) == "1,30.0"
