// The chart's holds. Frames only ever pass from one drawing to another.
import icons { Icon }
import page
import extra/panes/divider { Divider }
import ./chart { percent }
import ./desk
import ./exposure { Exposure, share }

pub view HoldEditor() {
  live holds = desk.chart.holds()

  <section class="editor" aria-label="Holds">
    <header>
      <h3>"Holds"</h3>
      <p>"A frame that one drawing gains, another gives up."</p>
      <p class="total">
        "{@holds.map(hold => "{hold}").join(" + ")} = " <b>"{@holds.sum()} frames"</b>
      </p>
    </header>
    <Strip/>
    <ol>
      for drawing, hold in @holds key drawing {
        <Stepper
          drawing={drawing}
          hold={hold}
          label={desk.chart.label(drawing)}
          tick={desk.chart.ticks[drawing]}
        />
      }
    </ol>
  </section>
}

view Strip() {
  <div class="strip" id="strip">
    if desk.is_handed_in { <Exposure class="original" chart={desk.shot.original}/> }
    <Exposure chart={desk.chart}/>
    if desk.frame >= 0 {
      <div
        class="playhead"
        style.left="{share(desk.chart, desk.frame)}%"
        style.width="{share(desk.chart, 1)}%"
      ></div>
    }
    if not desk.is_handed_in {
      for drawing in 1..desk.chart.drawings() {
        <Edge drawing={drawing} frame={desk.chart.edges[drawing]}/>
      }
    }
  </div>
}

// The place in the strip where a drawing comes up. A Divider counts in pixels, and this in frames.
view Edge(drawing: Int, frame: Int) {
  live frames = desk.chart.frames()
  var frame_pixels = 30.0
  var grabbed_frame = 0

  // Only a pointer needs this. A key's step is `frame_pixels`, so it comes to one frame whatever
  // that is, as long as it doesn't change during the press.
  fn measure() {
    strip = page.rect("#strip") else return
    @frame_pixels = strip.width / F64(@frames)
  }

  fn pick_up() {
    desk.pick_up(:edge(drawing))
    @grabbed_frame = frame
  }

  fn follow(pixels: Int) {
    moved = (F64(pixels) / @frame_pixels).round().to_int_clamped(-@frames, @frames)
    desk.drag(:edge(drawing), @grabbed_frame + moved)
  }

  <Divider
    class="edge"
    style.left="{share(desk.chart, frame)}%"
    label="Frames before drawing {desk.chart.label(drawing)}"
    size={frame}
    least={drawing}
    most={@frames - (desk.chart.drawings() - drawing)}
    step={@frame_pixels.round().to_int_clamped(1, 1000)}
    on.pointerdown={measure()}
    on.grab={pick_up()}
    on.move={follow(value)}
    on.release={desk.drop(:edge(drawing))}
  />
}

view Stepper(drawing: Int, label: Str, tick: Int, hold: Int) {
  live longest = desk.chart.frames() - (desk.chart.drawings() - 1)

  <li>
    <span class="name"><b>{label}</b>" at {tick / percent}%"</span>
    <button
      class="plain"
      aria-label="Hold {label} shorter"
      disabled={desk.is_handed_in or hold == 1}
      on.click={desk.make(:shorten(drawing))}
    >
      <Icon name={icons.minus}/>
    </button>
    <span class="hold">"{hold}"</span>
    <button
      class="plain"
      aria-label="Hold {label} longer"
      disabled={desk.is_handed_in or hold == @longest}
      on.click={desk.make(:lengthen(drawing))}
    >
      <Icon name={icons.plus}/>
    </button>
    if desk.is_handed_in {
      original = desk.shot.original
      <span class="original answer">
        <span class="sr-only">"Original: "</span>
        "{original.ticks[drawing] / percent}% for "
        <b>"{original.holds()[drawing]}"</b>
      </span>
    }
  </li>
}
