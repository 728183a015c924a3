// A chart that's being worked on, and every change that can be made to it. It's an apprentice's
// chart for a shot, or else a senior's draft, which is never handed in.
import ./chart { Chart, hold, percent, travel }
import ./checker { Verdict, check_chart }
import ./shots { Shot }

pub type Change =
  | move_tick(drawing: Int, distance: Int)
  | move_edge(drawing: Int, frame: Int)
  | lengthen(drawing: Int)
  | shorten(drawing: Int)
  | start_over

pub type Attempt {
  pub readonly shot: Shot,
  pub readonly chart: Chart,
  pub readonly is_handed_in: Bool = false,
}
  claim @chart.fits(@shot.original)
  claim every method { @shot == old @shot }

// An attempt begins with even ticks and even holds, which give nothing away.
pub fn Attempt.new(shot: Shot) -> Attempt {
  claim result.shot == shot and not result.is_handed_in

  Attempt { shot, chart: shot.original.evened() }
}

// Takes up an earlier attempt. Returns none if the chart isn't one for this shot.
pub fn Attempt.resume(shot: Shot, chart: Chart, is_handed_in: Bool) -> Attempt? {
  if not chart.fits(shot.original) { return none }
  Attempt { shot, chart, is_handed_in }
}

pub fn Attempt.apply(edit self, change: Change) {
  claim @shot == old @shot and @is_handed_in == old @is_handed_in

  // The original's chart is on show after a hand-in, so the apprentice's is locked.
  claim if old @is_handed_in { self == old self }

  // Until then, every change that has room is made, and leaves the other half of the chart alone.
  spec was = old @chart
  spec last = was.drawings() - 1
  claim old @is_handed_in or match change {
    :move_tick(drawing, distance) => @chart.edges == was.edges
      and if 0 < drawing < last
          and drawing * percent <= distance <= travel - (last - drawing) * percent {
            @chart.ticks[drawing] == distance
          }
    :move_edge(drawing, frame) => @chart.ticks == was.ticks
      and if 0 < drawing <= last and drawing <= frame < was.frames() - (last - drawing) {
        @chart.edges[drawing] == frame
      }
    :lengthen(drawing) => @chart.ticks == was.ticks
      and hold(@chart, drawing) == min(hold(was, drawing) + 1, was.frames() - last)
    :shorten(drawing) =>
      @chart.ticks == was.ticks and hold(@chart, drawing) == max(hold(was, drawing) - 1, 1)
    :start_over => self == Attempt(@shot)
  }

  if @is_handed_in { return }
  match change {
    :move_tick(drawing, distance) => @chart.move_tick(drawing, distance)
    :move_edge(drawing, frame) => @chart.move_edge(drawing, frame)
    :lengthen(drawing) => @chart.lengthen(drawing)
    :shorten(drawing) => @chart.shorten(drawing)
    :start_over => @chart = @shot.original.evened()
  }
}

// Returns none if it had been handed in already.
pub fn Attempt.hand_in(edit self) -> Verdict? {
  claim @is_handed_in and @chart == old @chart
  claim if old @is_handed_in {
    result is none
  } else {
    result == check_chart(@chart, @shot.original)
  }

  if @is_handed_in { return none }
  @is_handed_in = true
  @verdict()
}

pub fn Attempt.take_back(edit self) {
  claim not @is_handed_in and @chart == old @chart

  @is_handed_in = false
}

pub fn Attempt.verdict(self) -> Verdict? {
  // Nobody gets the checker's notes while they can still change the chart.
  claim (result is none) == not @is_handed_in
  claim if @is_handed_in { result == check_chart(@chart, @shot.original) }

  if @is_handed_in { check_chart(@chart, @shot.original) } else { none }
}

// This is about every Attempt that can exist, so it holds after any series of changes.
pub proof fn keeps_the_shot(attempt: Attempt) {
  spec ticks = attempt.chart.ticks
  claim attempt.chart.holds().sum() == attempt.shot.original.frames()
  claim ticks[0] == 0 and ticks[ticks.size - 1] == travel

  // No drawing is lost, by getting no frames or by hiding behind its neighbor.
  claim ticks.size == attempt.shot.original.drawings()
  claim every hold in attempt.chart.holds() { hold >= 1 }
  claim every i in 1..ticks.size { ticks[i - 1] < ticks[i] }
}
