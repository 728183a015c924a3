// Drawings of a chart. Each takes the color of the text round it.
import ./chart { Chart, travel }

// A chart as it's penciled in the corner of a key drawing: ticks on a line, joined by arcs.
pub view TickLine(chart: Chart, ...svg) {
  <svg viewBox="0 0 {travel} 40" preserveAspectRatio="none" aria-hidden="true" ...>
    <path d="M0 30H{travel}"/>
    <path class="arcs" d={arcs(chart.ticks)}/>
    <path class="ticks" d={chart.ticks.map(tick => "M{tick} 22v16").join("")}/>
  </svg>
}

// A longer step gets a higher arc.
fn arcs(ticks: [Int]) -> Text {
  var path = "M0 30"
  for i in 1..ticks.size {
    (from, to) = (ticks[i - 1], ticks[i])
    path.add("Q{(from + to) / 2} {20 - min((to - from) / 9, 44)} {to} 30")
  }

  path
}
