// A small chart of the work that each push took. It climbs while a wedge grows, and falls back
// each time a new fault wears in.
import ./sandbox { full_travel }
import ./world { World }

const height = 30

pub view ForceChart(world: World) {
  live works = world.timeline.works
  live line = points(@works)

  <svg
    viewBox="0 0 {full_travel} {height}"
    width={full_travel}
    height={height}
    role="img"
    aria-label="The work of each push so far"
  >
    <line x1="0" x2={full_travel} y1={height} y2={height}/>
    <polyline points={@line}/>
  </svg>
}

// The hardest push reaches the top of the chart.
fn points(works: [Int]) -> Text {
  hardest = max(works.max() else 1, 1)
  List
    .filled_by(works.size, k => {
      "{k + 1},{(F64(height) * (1.0 - F64(max(works[k], 0)) / F64(hardest))).to_fixed(1)}"
    })
    .join(" ")
}

expect points([10, 40, 30]) == "1,22.5 2,0.0 3,7.5"
expect points([]) == "" and points([0]) == "1,30.0"
