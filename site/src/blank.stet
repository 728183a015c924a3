// The charts that a senior's draft begins with, and has after a change of its size.
import ./attempt { Attempt }
import ./chart { Chart, percent, travel }
import ./marks
import ./rhythm { stretched }
import ./shots { Shot }

// An untouched chart of this size.
pub fn blank(frames: Int, in_betweens: Int) -> Chart {
  require 0 <= in_betweens < 100 and frames >= in_betweens + 2
  claim result.frames() == frames and result.drawings() == in_betweens + 2

  last = in_betweens + 1
  bunched = Chart(
    List.filled_by(last + 1, i => if i == last { travel } else { i * percent }),
    List.filled_by(last + 2, i => if i > last { frames } else { i }),
  )
  bunched.evened()
}

// The same ticks, with the holds stretched to this many frames. Holds that are an untouched chart's
// haven't been set yet, so they stay an untouched chart's.
pub fn with_frames(chart: Chart, frames: Int) -> Chart {
  require chart.drawings() <= min(frames, 101)
  claim result.ticks == chart.ticks and result.frames() == frames
  claim if chart.edges == blank(chart.frames(), chart.drawings() - 2).edges {
    result.edges == blank(frames, chart.drawings() - 2).edges
  } else {
    result.holds() == stretched(chart.holds(), frames)
  }

  // Coming back to the first length gives back just the chart that was there.
  claim if frames == chart.frames() { result == chart }

  in_betweens = chart.drawings() - 2
  edges = if chart.edges == blank(chart.frames(), in_betweens).edges {
    blank(frames, in_betweens).edges
  } else {
    marks.from_gaps(stretched(chart.holds(), frames))
  }

  if frames == chart.frames() {
    proof marks.gaps_fix_the_marks(edges, chart.edges, edges.size - 1)
  }

  Chart(chart.ticks, edges)
}

// A draft is edited as an attempt at a shot whose original says only how large it is.
pub fn as_draft(chart: Chart) -> Attempt {
  claim result.chart == chart and not result.is_handed_in

  shot = Shot { title: "", hint: "", scene: :temari, kind: :draft, original: chart }
  Attempt.resume(shot, chart, is_handed_in: false) else panic("a chart fits itself")
}
