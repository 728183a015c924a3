// The chart on the desk or in the draft, laid along the motion's path on the stage.
import ./chart { Chart }
import ./motion_path { beside, outline }
import ./shots { Scene }

pub view Guide(scene: Scene, chart: Chart) {
  // A ball's labels have to clear the ball itself.
  live clearance = if scene is :temari | :balloon { 46.0 } else { 19.0 }

  <g class="guide">
    <polyline points={outline(scene)}/>
    for drawing, tick in chart.ticks key drawing {
      (inner, outer) = (beside(scene, tick, -7.0), beside(scene, tick, 7.0))
      label = beside(scene, tick, @clearance)
      <g class.key={not chart.is_in_between(drawing)}>
        <line x1={inner.x} y1={inner.y} x2={outer.x} y2={outer.y}/>
        <text x={label.x} y={label.y}>{chart.label(drawing)}</text>
      </g>
    }
  </g>
}
