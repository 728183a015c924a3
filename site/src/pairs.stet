// Pairs of motions that differ in just one quality.
import ./chart { Chart, hold, travel }
import ./quality { Quality }
import ./staircase { Level }
import ./rulebook { unevenness }

// Both motions of a pair have nine in-betweens. One of the middle five may be held too long.
pub type MiddleDrawing = Int where 3 <= it <= 7

const opening_frames = 6
const closing_frames = 10

// How strong each difference is, at each level.
const leans = [10, 8, 6, 5, 4, 3, 2, 1]
const swells = [40, 30, 22, 16, 12, 9, 6, 4]

// A hold can't differ by less than a frame, so the last levels hide that frame among longer holds.
const extra_frames = [6, 4, 3, 2, 2, 1, 1, 1]
const usual_holds = [2, 2, 2, 2, 3, 2, 3, 4]

// The apprentice has to pick out `wanted`.
pub type Pair {
  pub readonly quality: Quality,
  pub readonly wanted: Chart,
  pub readonly other: Chart,
}
  claim @wanted.fits(@other)
  claim match @quality {
    :easing => lean(@other) < 0 < lean(@wanted)
    else => lean(@wanted) == lean(@other)
  }
  claim match @quality {
    :spacing => unevenness(@wanted) < unevenness(@other)
    else => unevenness(@wanted) == unevenness(@other)
  }
  claim match @quality {
    :holds => @wanted.edges != @other.edges and @wanted.ticks == @other.ticks
    else => @wanted.edges == @other.edges
  }

// Which way a chart eases. It's positive if the ticks crowd toward B, and negative if toward A.
spec fn lean(chart: Chart) -> Int { chart.ticks.sum(tick => 2 * tick - travel) }

pub fn Pair.new(quality: Quality, level: Level, late: MiddleDrawing) -> Pair {
  claim result.quality == quality

  // Each difference is in proportion to its strength. The factors come from the bends below.
  claim if quality == :easing { lean_gap(result) == 660 * leans[level - 1] }
  claim if quality == :spacing { unevenness_gap(result) == 120 * swells[level - 1] }
  claim if quality == :holds { hold(result.other, late) == usual_holds[level - 1] }
  claim if quality == :holds {
    hold(result.wanted, late) == usual_holds[level - 1] + extra_frames[level - 1]
  }

  match quality {
    :easing => Pair {
      quality,
      wanted: Chart(leaning_ticks(leans[level - 1]), edges(2, late, 0)),
      other: Chart(leaning_ticks(-leans[level - 1]), edges(2, late, 0)),
    }
    :spacing => Pair {
      quality,
      wanted: Chart(swelling_ticks(0), edges(2, late, 0)),
      other: Chart(swelling_ticks(swells[level - 1]), edges(2, late, 0)),
    }
    :holds => Pair {
      quality,
      wanted: Chart(
        swelling_ticks(0),
        edges(usual_holds[level - 1], late, extra_frames[level - 1]),
      ),
      other: Chart(swelling_ticks(0), edges(usual_holds[level - 1], late, 0)),
    }
  }
}

// Each step is shorter than the one before, or longer if `strength` is negative.
fn leaning_ticks(strength: Int) -> List<Int> {
  bent_ticks([0, 9, 16, 21, 24, 25, 24, 21, 16, 9, 0], strength)
}

// The steps grow toward the middle and shrink after it, so the ticks lean neither way.
fn swelling_ticks(strength: Int) -> List<Int> {
  bent_ticks([0, -2, -3, -3, -2, 0, 2, 3, 3, 2, 0], strength)
}

fn bent_ticks(bend: [Int], strength: Int) -> List<Int> {
  List.filled_by(11, i => i * 100 + bend[i] * strength)
}

// The `late` drawing's extra frames come out of key pose B's hold, so the frame count is the same.
fn edges(usual_hold: Int, late: Int, extra: Int) -> List<Int> {
  List.filled_by(12, i => {
    if i == 0 { return 0 }
    if i == 11 { return opening_frames + 9 * usual_hold + closing_frames }
    opening_frames + (i - 1) * usual_hold + (if i > late { extra } else { 0 })
  })
}

// The difference gets smaller at every level. A hold's is measured against the usual hold.
pub proof fn higher_levels_differ_less(low: Level, high: Level, late: MiddleDrawing) {
  require low < high
  claim lean_gap(Pair(:easing, high, late)) < lean_gap(Pair(:easing, low, late))
  claim unevenness_gap(Pair(:spacing, high, late)) < unevenness_gap(Pair(:spacing, low, late))
  claim percent_held(Pair(:holds, high, late), late) < percent_held(Pair(:holds, low, late), late)
}

spec fn lean_gap(pair: Pair) -> Int { lean(pair.wanted) - lean(pair.other) }

spec fn unevenness_gap(pair: Pair) -> Int { unevenness(pair.other) - unevenness(pair.wanted) }

spec fn percent_held(pair: Pair, late: Int) -> Int {
  100 * hold(pair.wanted, late) / hold(pair.other, late)
}
