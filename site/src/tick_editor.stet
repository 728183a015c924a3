// The ticks of the chart on the desk or in the draft, which are dragged or moved with the arrow
// keys.
import icons { Icon }
import page
import ./chart { percent, travel }
import ./figures { TickLine }
import ./workbench { workbench }

pub view TickEditor(bench: workbench) {
  <section class="editor" aria-label="Spacing">
    <header>
      <h3>"Spacing"</h3>
      if bench.is_handed_in {
        <p>"The original's chart is blue, and yours is red."</p>
      } else {
        <p>"Drag each tick to show how far its drawing has moved."</p>
      }
    </header>
    if bench.is_handed_in { <OriginalTicks bench={bench}/> }
    <div class="track" id="tick-track">
      <TickLine chart={bench.chart}/>
      <span class="key first" data-tip="Key poses never move">"A"<Icon name={icons.lock}/></span>
      for drawing in 1..bench.chart.drawings() - 1 {
        <Handle bench={bench} drawing={drawing} tick={bench.chart.ticks[drawing]}/>
      }
      <span class="key last" data-tip="Key poses never move">"B"<Icon name={icons.lock}/></span>
    </div>
  </section>
}

// A thread joins each of the original's ticks to the apprentice's tick for the same drawing.
view OriginalTicks(bench: workbench) {
  <div class="track original">
    <TickLine chart={bench.original}/>
    <svg class="threads" viewBox="0 0 {travel} 10" preserveAspectRatio="none" aria-hidden="true">
      for drawing in 1..bench.original.drawings() - 1 {
        <line x1={bench.original.ticks[drawing]} x2={bench.chart.ticks[drawing]} y2="10"/>
      }
    </svg>
  </div>
}

view Handle(bench: workbench, drawing: Int, tick: Int) {
  fn pick_up(event: PointerEvent) {
    if event.button == 0 {
      bench.pick_up(:tick(drawing, event.id), start_x: event.client_x)
    }
  }

  fn follow(event: PointerEvent) {
    held = bench.drag else return
    track = page.rect("#tick-track") else return
    moved = (100.0 * (event.client_x - held.start_x) / track.width).round()
    bench.move(:tick(drawing, event.id), moved.to_int_clamped(-100, 100) * percent)
  }

  // A finger that has taken over on an edge isn't the one that was interrupted, so it holds on.
  fn interrupt() {
    if bench.drag?.grip is some(:edge(_)) { bench.discard_so_far() } else { bench.call_off() }
  }

  fn nudge(event: KeyEvent) {
    step = if event.shift { 5 * percent } else { percent }
    goal = match event.key {
      "ArrowLeft" | "ArrowDown" => tick - step
      "ArrowRight" | "ArrowUp" => tick + step
      "Home" => 0
      "End" => travel
      else => return
    }

    event.prevent_default()
    bench.make(:move_tick(drawing, goal))
  }

  <div
    class="handle"
    class.low={drawing % 2 == 0}
    style.left="{tick / percent}%"
    role="slider"
    tabindex="0"
    aria-disabled={bench.is_handed_in}
    aria-label="Tick {drawing}"
    aria-valuenow={tick / percent}
    aria-valuetext="{tick / percent}% of the way to B"
    on.pointerdown={pick_up(event)}
    on.pointermove={follow(event)}
    on.pointerup={bench.drop(:tick(drawing, event.id))}
    on.pointercancel={interrupt()}
    on.keydown={if event.key == "Escape" { interrupt() } else { nudge(event) }}
  >
    <b>"{drawing}"</b>
  </div>
}
