// A timing chart says how far each drawing has moved, and how many frames it holds. Drawing 0 is
// key pose A, the last drawing is key pose B, and the rest are the in-betweens.
import bytes { Bytes }
import json { Json }
import ./marks

// The distance from key pose A to key pose B, and one hundredth of it.
pub const travel = 1000
pub const percent = 10

// `ticks` has each drawing's distance from A. `edges` has the frame on which each drawing comes up,
// counting from zero, and then the frame count.
pub type Chart { pub readonly ticks: List<Int>, pub readonly edges: List<Int> }
  // The key poses are at the two ends, and the in-betweens are in order between them.
  claim marks.is_ruler(@ticks, percent) and @ticks[@ticks.size - 1] == travel
  claim marks.is_ruler(@edges, 1) and @edges.size == @ticks.size + 1

// Reading a chart checks those claims.
pub Chart is Json
pub Chart is Bytes

pub fn Chart.new(take ticks: List<Int>, take edges: List<Int>) -> Chart {
  require marks.are_spread(ticks, percent) and ticks[ticks.size - 1] == travel
  require marks.are_spread(edges, 1) and edges.size == ticks.size + 1
  claim result.ticks == ticks and result.edges == edges

  Chart { ticks, edges }
}

// A chart as an animator would write it: the in-betweens in percent, and every drawing's hold.
pub fn Chart.written(in_betweens: [Int], holds: [Int]) -> Chart {
  ticks = [0] + in_betweens.map(tick => tick * percent) + [travel]
  Chart(ticks, marks.from_gaps(holds))
}

pub fn Chart.drawings(self) -> Int { @ticks.size }

pub fn Chart.frames(self) -> Int { @edges[@edges.size - 1] }

pub fn Chart.is_in_between(self, drawing: Int) -> Bool { 0 < drawing < @drawings() - 1 }

pub fn Chart.holds(self) -> List<Int> {
  claim result.sum() == @frames()
  claim result.size == @drawings() and every frames in result { frames >= 1 }
  claim every i in 0..@drawings() { result[i] == hold(self, i) }

  marks.gaps(@edges)
}

pub spec fn hold(chart: Chart, drawing: Int) -> Int {
  chart.edges[drawing + 1] - chart.edges[drawing]
}

// Whether two charts could be for the same shot.
pub fn Chart.fits(self, other: Chart) -> Bool {
  @drawings() == other.drawings() and @frames() == other.frames()
}

// The drawing that's on the screen at a frame.
pub fn Chart.drawing_at(self, frame: Int) -> Int {
  require 0 <= frame < @frames()
  claim 0 <= result < @drawings() and @edges[result] <= frame < @edges[result + 1]

  var drawing = 0
  while @edges[drawing + 1] <= frame { drawing += 1 }
  drawing
}

// Moves an in-between's tick. A key pose stays where it is.
pub fn Chart.move_tick(edit self, drawing: Int, goal: Int) {
  claim @edges == old @edges
  claim if @is_in_between(drawing)
      and drawing * percent <= goal <= travel - (@drawings() - 1 - drawing) * percent {
    @ticks[drawing] == goal
  }

  if @is_in_between(drawing) { @ticks = marks.slide(@ticks, drawing, goal, percent) }
}

// Changes the frame on which a drawing comes up. Key pose A always opens the shot.
pub fn Chart.move_edge(edit self, drawing: Int, frame: Int) {
  claim @ticks == old @ticks and @frames() == old @frames()
  claim if 0 < drawing < @drawings() and drawing <= frame <= @frames() - (@drawings() - drawing) {
    @edges[drawing] == frame
  }

  if 0 < drawing < @drawings() { @edges = marks.slide(@edges, drawing, frame, 1) }
}

// Holds a drawing for one more frame. That comes from a later drawing if any can spare it, so that
// someone who works from left to right never disturbs what they've done.
pub fn Chart.lengthen(edit self, drawing: Int) {
  require 0 <= drawing < @drawings()
  claim @ticks == old @ticks and @frames() == old @frames()
  claim hold(self, drawing) == min(hold(old self, drawing) + 1, @frames() - (@drawings() - 1))

  end = @edges[drawing + 1]
  later_drawings = @drawings() - 1 - drawing
  if @frames() - end > later_drawings {
    @move_edge(drawing + 1, end + 1)
  } else {
    @move_edge(drawing, @edges[drawing] - 1)
  }
}

// Passes one of a drawing's frames to the next drawing, or from key pose B to the one before.
pub fn Chart.shorten(edit self, drawing: Int) {
  require 0 <= drawing < @drawings()
  claim @ticks == old @ticks and @frames() == old @frames()
  claim hold(self, drawing) == max(hold(old self, drawing) - 1, 1)

  (start, end) = (@edges[drawing], @edges[drawing + 1])
  if end - start == 1 { return }
  if end == @frames() { @move_edge(drawing, start + 1) } else { @move_edge(drawing + 1, end - 1) }
}

// The same drawings and frames, shared out as evenly as whole percents and whole frames allow.
pub fn Chart.evened(self) -> Chart {
  claim result.fits(self)

  var even = self
  steps = @drawings() - 1
  for drawing in 1..@drawings() {
    invariant even.fits(self)

    even.move_tick(drawing, (100 * drawing + steps / 2) / steps * percent)
    even.move_edge(drawing, @frames() * drawing / @drawings())
  }

  even
}

// What's written beside a drawing: "A", "1", "2" and so on, and then "B".
pub fn Chart.label(self, drawing: Int) -> Text {
  if @is_in_between(drawing) { "{drawing}" } else if drawing == 0 { "A" } else { "B" }
}
