// The chart's holds. Frames only ever pass from one drawing to another.
import icons { Icon }
import page
import extra/panes/divider { Divider }
import ./chart { Chart, percent }
import ./exposure { Exposure, share }
import ./workbench { workbench }

pub view HoldEditor(bench: workbench) {
  live holds = bench.chart.holds()

  <section class="editor" aria-label="Holds">
    <header>
      <h3>"Holds"</h3>
      <p>"A frame that one drawing gains, another gives up."</p>
      <p class="total">
        "{@holds.map(hold => "{hold}").join(" + ")} = " <b>"{@holds.sum()} frames"</b>
      </p>
    </header>
    <Strip bench={bench}/>
    <ol>
      for drawing, hold in @holds key drawing {
        <Stepper
          bench={bench}
          drawing={drawing}
          hold={hold}
          label={bench.chart.label(drawing)}
          tick={bench.chart.ticks[drawing]}
        />
      }
    </ol>
  </section>
}

view Strip(bench: workbench) {
  <div class="strip" id="strip">
    if bench.is_handed_in { <Exposure class="original" chart={bench.original}/> }
    <Exposure chart={bench.chart}/>
    if bench.frame >= 0 {
      <div
        class="playhead"
        style.left="{share(bench.chart, bench.frame)}%"
        style.width="{share(bench.chart, 1)}%"
      ></div>
    }
    if not bench.is_handed_in {
      for drawing in 1..bench.chart.drawings() {
        <Edge bench={bench} drawing={drawing} frame={bench.chart.edges[drawing]}/>
      }
    }
  </div>
}

// The place in the strip where a drawing comes up. A Divider counts in pixels, and this in frames.
view Edge(bench: workbench, drawing: Int, frame: Int) {
  live frames = bench.chart.frames()
  var frame_pixels = 30.0

  // Only a pointer needs this. A key's step is `frame_pixels`, so it comes to one frame whatever
  // that is, as long as it doesn't change during the press.
  fn measure() {
    strip = page.rect("#strip") else return
    @frame_pixels = strip.width / F64(@frames)
  }

  fn follow(pixels: Int) {
    moved = (F64(pixels) / @frame_pixels).round().to_int_clamped(-@frames, @frames)
    bench.move(:edge(drawing), moved)
  }

  <Divider
    class="edge"
    style.left="{share(bench.chart, frame)}%"
    style.--room-before="{room_across(bench.chart, drawing - 1)}cqw"
    style.--room-after="{room_across(bench.chart, drawing)}cqw"
    label="Frames before drawing {bench.chart.label(drawing)}"
    size={frame}
    least={drawing}
    most={@frames - (bench.chart.drawings() - drawing)}
    step={@frame_pixels.round().to_int_clamped(1, 1000)}
    on.pointerdown={measure()}
    on.grab={bench.pick_up(:edge(drawing))}
    on.move={follow(value)}
    on.release={bench.drop(:edge(drawing))}
  />
}

// How far across a drawing's hold a press is nearest to the edge on one side, as a percentage of
// the strip. An in-between has an edge on both sides, and a key pose on only one.
fn room_across(chart: Chart, drawing: Int) -> F64 {
  if chart.is_in_between(drawing) { share(chart, chart.holds()[drawing]) / 2.0 } else { 100.0 }
}

view Stepper(bench: workbench, drawing: Int, label: Str, tick: Int, hold: Int) {
  live longest = bench.chart.frames() - (bench.chart.drawings() - 1)

  <li>
    <span class="name"><b>{label}</b>" at {tick / percent}%"</span>
    <button
      class="plain"
      aria-label="Hold {label} shorter"
      disabled={bench.is_handed_in or hold == 1}
      on.click={bench.make(:shorten(drawing))}
    >
      <Icon name={icons.minus}/>
    </button>
    <span class="hold">"{hold}"</span>
    <button
      class="plain"
      aria-label="Hold {label} longer"
      disabled={bench.is_handed_in or hold == @longest}
      on.click={bench.make(:lengthen(drawing))}
    >
      <Icon name={icons.plus}/>
    </button>
    if bench.is_handed_in {
      original = bench.original
      <span class="original answer">
        <span class="sr-only">"Original: "</span>
        "{original.ticks[drawing] / percent}% for "
        <b>"{original.holds()[drawing]}"</b>
      </span>
    }
  </li>
}
