// One clip of a pair. Its chart stays hidden until the pair is answered.
import ./eye
import ./exposure { Exposure }
import ./figures { TickLine }
import ./quality { Quality }
import ./round { Clip }
import ./stage { Motion, Stage }

table caption(quality: Quality, is_wanted: Bool) -> Str {
  :easing  | true  => "Slows down"
  :easing  | false => "Speeds up"
  :spacing | true  => "Even all the way"
  :spacing | false => "Eased at both ends"
  :holds   | true  => "One long hold"
  :holds   | false => "Steady holds"
}

pub view ClipCard(clip: Clip) {
  live chart = eye.current.chart_of(clip)
  live scene = eye.current.deal.scene
  live frame = eye.frame_of(clip)
  live is_wanted = clip == eye.current.deal.wanted

  <div
    class="paper light clip clip-{clip.name}"
    class.running={0 <= @frame < @chart.frames() and not eye.is_answered}
  >
    <Stage scene={@scene} label="Clip {clip.number}">
      <Motion scene={@scene} chart={@chart} frame={@frame} finish={:painted}/>
    </Stage>
    <div class="below">
      if eye.is_answered {
        <h3 class.wanted={@is_wanted}>
          "Clip {clip.number}: {caption(eye.current.quality, @is_wanted)}"
          if eye.current.picked == clip { <small>" (your choice)"</small> }
        </h3>
        <TickLine chart={@chart}/>
        <Exposure chart={@chart}/>
      } else {
        <button on.click={eye.pick(clip)}>"It's clip {clip.number}"</button>
      }
    </div>
  </div>
}
