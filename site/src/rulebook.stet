// The checker's rules as README.md gives them, for claims to hold the code to. None of this runs.
// A function in checker.stet that shares a name with one here claims to give the same answer.
//
// The figures are written out, so 5% of the travel is 50 here and not the checker's `tolerance`. If
// the two shared a threshold or a function, one slip would change both and still be proved.
import ./chart { Chart, travel }
import ./checker { Jerk }

pub spec fn is_stray(mine: Chart, original: Chart, drawing: Int) -> Bool {
  (mine.ticks[drawing] - original.ticks[drawing]).abs() > 50
}

// How far a tick is past its even place, multiplied by the number of steps.
pub spec fn pull(chart: Chart, drawing: Int) -> Int {
  chart.ticks[drawing] * (chart.drawings() - 1) - drawing * travel
}

// Whether no tick is more than 5 points from its exact even place.
pub spec fn is_even(chart: Chart) -> Bool {
  every i in 1..chart.drawings() - 1 { pull(chart, i).abs() <= 50 * (chart.drawings() - 1) }
}

// Whether a tick is pulled the other way from the original's.
pub spec fn is_opposed(mine: Chart, original: Chart, drawing: Int) -> Bool {
  (pull(mine, drawing) < 0 < pull(original, drawing))
    or (pull(original, drawing) < 0 < pull(mine, drawing))
}

pub spec fn opposed_ticks(mine: Chart, original: Chart) -> [Int] {
  range_list(1, mine.drawings() - 1).filter(i => is_opposed(mine, original, i))
}

pub spec fn opposes_every_pull(mine: Chart, original: Chart) -> Bool {
  every i in 1..mine.drawings() - 1 { pull(original, i) == 0 or is_opposed(mine, original, i) }
}

// Each pull times the original's, added up. It's negative when the ticks are mostly opposed, and an
// original's agreement with itself is the square of how strongly it eases.
pub spec fn agreement(mine: Chart, original: Chart) -> Int {
  range_list(1, original.drawings() - 1).sum(i => pull(mine, i) * pull(original, i))
}

// Whether it eases the opposite way, at least a quarter as strongly as the original.
pub spec fn eases_backward(mine: Chart, original: Chart) -> Bool {
  strength = agreement(original, original)
  strength > 0 and 4 * agreement(mine, original) <= -strength
}

// How far a chart's steps are from being equal, whatever order they come in. It's multiplied by the
// number of steps, so that an even step needs no rounding.
pub spec fn unevenness(chart: Chart) -> Int {
  steps = chart.ticks.size - 1
  range_list(0, steps).sum(i => ((chart.ticks[i + 1] - chart.ticks[i]) * steps - travel).abs())
}

// How much longer the step after a tick is than the step before it.
spec fn step_change(chart: Chart, drawing: Int) -> Int {
  chart.ticks[drawing + 1] - 2 * chart.ticks[drawing] + chart.ticks[drawing - 1]
}

pub spec fn jerks(mine: Chart, original: Chart, drawing: Int) -> Bool {
  (step_change(mine, drawing) > 50 and not (step_change(original, drawing) > 0))
    or (step_change(mine, drawing) < -50 and not (step_change(original, drawing) < 0))
}

// Whether it's the largest of the jerks before drawing `end`, and the earliest on a tie.
pub spec fn is_worst_jerk(jerk: Jerk, mine: Chart, original: Chart, end: Int) -> Bool {
  at = jerk.drawing
  1 <= at < end
    and jerks(mine, original, at)
    and jerk.before == mine.ticks[at] - mine.ticks[at - 1]
    and jerk.after == mine.ticks[at + 1] - mine.ticks[at]
    and every i in 1..end {
      if jerks(mine, original, i) {
        step_change(mine, i).abs() < step_change(mine, at).abs()
          or (step_change(mine, i).abs() == step_change(mine, at).abs() and i >= at)
      }
    }
}
