// A senior's chart is edited as an attempt at a blank shot, which says only how large it is.
import ./attempt { Attempt }
import ./chart { Chart, percent, travel }
import ./marks
import ./rhythm { stretched }
import ./shots { Shot }

// An untouched chart of this size.
pub fn blank(frames: Int, in_betweens: Int) -> Attempt {
  require 0 <= in_betweens < 100 and frames >= in_betweens + 2
  claim result.chart.frames() == frames and result.chart.drawings() == in_betweens + 2
  claim not result.is_handed_in

  last = in_betweens + 1
  original = Chart(
    List.filled_by(last + 1, i => if i == last { travel } else { i * percent }),
    List.filled_by(last + 2, i => if i > last { frames } else { i }),
  )
  Attempt(Shot { title: "", hint: "", scene: :temari, kind: :draft, original })
}

// The same ticks, with the holds stretched to this many frames. Holds that are an untouched chart's
// haven't been set yet, so they stay an untouched chart's.
pub fn with_frames(chart: Chart, frames: Int) -> Attempt {
  require chart.drawings() <= min(frames, 101)
  claim result.chart.ticks == chart.ticks and result.chart.frames() == frames
  claim if chart.edges == blank(chart.frames(), chart.drawings() - 2).chart.edges {
    result.chart.edges == blank(frames, chart.drawings() - 2).chart.edges
  } else {
    result.chart.holds() == stretched(chart.holds(), frames)
  }

  // Coming back to the first length gives back just the chart that was there.
  claim if frames == chart.frames() { result.chart == chart }

  untouched = blank(frames, chart.drawings() - 2)
  edges = if chart.edges == blank(chart.frames(), chart.drawings() - 2).chart.edges {
    untouched.chart.edges
  } else {
    marks.from_gaps(stretched(chart.holds(), frames))
  }

  if frames == chart.frames() {
    proof marks.gaps_fix_the_marks(edges, chart.edges, edges.size - 1)
  }

  Attempt.resume(untouched.shot, Chart(chart.ticks, edges), is_handed_in: false)
    else panic("it has the blank's drawings and frames")
}
