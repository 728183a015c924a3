// The desk's stage, and the controls that play it.
import icons { Icon }
import ./desk
import ./projector { Speed }
import ./stage { Motion, Stage }

pub view Viewer() {
  live scene = desk.shot.scene

  <div class="pegs">
    <span></span>
    <svg viewBox="0 0 200 10" aria-hidden="true">
      <rect y="1" width="30" height="8" rx="4"/>
      <circle cx="100" cy="5" r="5"/>
      <rect x="170" y="1" width="30" height="8" rx="4"/>
    </svg>
    <span class="counter">
      if desk.frame < 0 {
        "Ready"
      } else {
        "Frame {desk.frame + 1} / {desk.shot.original.frames()}"
      }
    </span>
  </div>
  <Stage id="stage" scene={@scene} label={desk.shot.title}>
    <Motion scene={@scene} chart={desk.shot.original} frame={desk.frame} finish={:painted}/>
  </Stage>
  <Transport/>
}

view Transport() {
  <div class="transport">
    <button class="small play" on.click={desk.toggle_playing()}>
      if desk.is_playing {
        <Icon name={icons.pause}/>"Pause"
      } else {
        <Icon name={icons.play}/>"Play"
      }
    </button>
    <div class="segmented" role="group" aria-label="Speed">
      for speed in Speed.all {
        <button class="small" aria-pressed={speed == desk.speed} on.click={desk.set_speed(speed)}>
          {speed.label}
        </button>
      }
    </div>
  </div>
}
