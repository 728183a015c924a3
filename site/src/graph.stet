// Distance against time. Each drawing is a step, as high as its tick and as wide as its hold.
import ./chart { Chart, travel }
import ./workbench { workbench }

pub view Graph(bench: workbench) {
  live frames = bench.chart.frames()

  <figure class="paper light">
    <div class="poses" aria-hidden="true"><b>"B"</b><b>"A"</b></div>
    <svg
      viewBox="0 0 {@frames} {travel}"
      preserveAspectRatio="none"
      role="img"
      aria-label="Distance against time"
    >
      <path class="grid" d={List.filled_by(@frames + 1, frame => "M{frame} 0V{travel}").join("")}/>
      if bench.frame >= 0 { <rect x={bench.frame} width="1" height={travel}/> }
      if bench.is_handed_in {
        <path class="original steps" d={steps(bench.original)}/>
      }
      <path class="mine steps" d={steps(bench.chart)}/>
    </svg>
    <figcaption>"Your distance over time. Steeper is faster."</figcaption>
  </figure>
}

fn steps(chart: Chart) -> Text {
  var path = "M0 {travel}"
  for drawing, tick in chart.ticks { path.add("V{travel - tick}H{chart.edges[drawing + 1]}") }
  path
}
