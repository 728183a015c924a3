// The stage of the desk or the draft, and the controls that play it.
import icons { Icon }
import ./cels { Cel }
import ./desk { Showing }
import ./draft
import ./guide { Guide }
import ./tool_button { ToolButton }
import ./projector { Speed }
import ./shots { Scene }
import ./stage { Motion, Stage }
import ./workbench { workbench }

pub view Viewer() {
  live scene = desk.shot.scene

  <PegBar bench={desk.bench}/>
  <Stage id="stage" scene={@scene} label={desk.shot.title}>
    <Underlay bench={desk.bench} scene={@scene}/>
    if desk.showing != :mine {
      <Motion scene={@scene} chart={desk.shot.original} frame={desk.bench.frame} finish={:painted}/>
    }
    if desk.showing != :original {
      <Motion scene={@scene} chart={desk.bench.chart} frame={desk.bench.frame} finish={:pencil}/>
    }
  </Stage>
  if desk.verdict is some(verdict) {
    <p class="stamp" class.passed={verdict.passes()}>
      if verdict.passes() { "OK" } else { "Retake" }
    </p>
  }
  <div class="transport">
    <Playback bench={desk.bench}/>
    <Showings/>
    if desk.is_handed_in { <FrameSteps/> } else { <Tools bench={desk.bench}/> }
  </div>
}

// A draft has no original but itself, so it's painted.
pub view DraftViewer() {
  <PegBar bench={draft.bench}/>
  <Stage id="stage" scene={draft.scene} label="The shot that you're timing">
    <Underlay bench={draft.bench} scene={draft.scene}/>
    <Motion
      scene={draft.scene}
      chart={draft.bench.chart}
      frame={draft.bench.frame}
      finish={:painted}
    />
  </Stage>
  <div class="transport"><Playback bench={draft.bench}/><Tools bench={draft.bench}/></div>
}

view Underlay(bench: workbench, scene: Scene) {
  if bench.has_onion_skin and not bench.is_handed_in {
    for drawing, tick in bench.chart.ticks key drawing {
      <Cel scene={scene} distance={tick} finish={:onion}/>
    }
  }
  <Guide scene={scene} chart={bench.chart}/>
}

view PegBar(bench: workbench) {
  <div class="pegs">
    <span></span>
    <svg viewBox="0 0 200 10" aria-hidden="true">
      <rect y="1" width="30" height="8" rx="4"/>
      <circle cx="100" cy="5" r="5"/>
      <rect x="170" y="1" width="30" height="8" rx="4"/>
    </svg>
    <span class="counter">
      if bench.frame < 0 { "Ready" } else { "Frame {bench.frame + 1} / {bench.original.frames()}" }
    </span>
  </div>
}

view Playback(bench: workbench) {
  <button class="small play" on.click={bench.toggle_playing()}>
    if bench.is_playing {
      <Icon name={icons.pause}/>"Pause"
    } else {
      <Icon name={icons.play}/>"Play"
    }
  </button>
  <div class="segmented" role="group" aria-label="Speed">
    for speed in Speed.all {
      <button class="small" aria-pressed={speed == bench.speed} on.click={bench.set_speed(speed)}>
        {speed.label}
      </button>
    }
  </div>
}

view Tools(bench: workbench) {
  <div class="tools">
    <ToolButton
      label="Onion skin"
      icon={icons.layers}
      aria-pressed={bench.has_onion_skin}
      on.click={bench.toggle_onion_skin()}
    />
    <ToolButton
      label="Undo"
      icon={icons.undo_2}
      disabled={not bench.can_undo}
      on.click={bench.undo_change()}
    />
    <ToolButton
      label="Redo"
      icon={icons.redo_2}
      disabled={not bench.can_redo}
      on.click={bench.redo_change()}
    />
    <ToolButton label="Start over" icon={icons.eraser} on.click={bench.make(:start_over)}/>
  </div>
}

view Showings() {
  <div class="segmented" role="group" aria-label="Show">
    for showing in Showing.all {
      if showing == :both and not desk.is_handed_in { continue }
      <button class="small" aria-pressed={showing == desk.showing} on.click={desk.cue(showing)}>
        <i class="swatch swatch-{showing.name}"></i>{showing.label}
      </button>
    }
  </div>
}

view FrameSteps() {
  <div class="tools">
    <ToolButton label="Previous frame" icon={icons.step_back} on.click={desk.bench.step_frame(-1)}/>
    <ToolButton label="Next frame" icon={icons.step_forward} on.click={desk.bench.step_frame(1)}/>
  </div>
}
