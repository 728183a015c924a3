// A chart's holds, as a strip of film with a block for each drawing and a cell for each frame.
import ./chart { Chart }

pub view Exposure(chart: Chart, ...div) {
  <div class="exposure" aria-hidden="true" ...>
    for drawing, hold in chart.holds() key drawing {
      <div
        class="block"
        class.key={not chart.is_in_between(drawing)}
        style.width="{share(chart, hold)}%"
      >
        for _ in 0..hold { <i></i> }
        <b>{chart.label(drawing)}</b>
      </div>
    }
  </div>
}

// A number of frames as a percentage of the shot.
pub fn share(chart: Chart, frames: Int) -> F64 { 100.0 * F64(frames) / F64(chart.frames()) }
