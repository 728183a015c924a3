// The picture in which motions are played.
import ./backdrops { Backdrop }
import ./cels { Cel, Finish }
import ./chart { Chart }
import ./shots { Scene }

pub view Stage(scene: Scene, label: Str, children: view(), ...svg) {
  <svg viewBox="0 0 720 300" role="img" aria-label={label} ...>
    <Backdrop scene={scene}/>
    children()
  </svg>
}

// The drawing that a chart has at a frame. Outside the shot, key pose A waits faintly, so that the
// first and last holds can be seen to begin and end.
pub view Motion(scene: Scene, chart: Chart, frame: Int, finish: Finish) {
  live is_in_shot = 0 <= frame < chart.frames()
  live distance = if @is_in_shot { chart.ticks[chart.drawing_at(frame)] } else { 0 }

  <Cel scene={scene} distance={@distance} finish={finish} is_waiting={not @is_in_shot}/>
}
