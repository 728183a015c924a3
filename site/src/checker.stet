// Compares an apprentice's chart with the original, as the studio's checker would.
import ./chart { Chart, percent, travel, unevenness }
import ./marks
import ./quality { Quality }

// A tick is in place if it's no further than this from the original's.
pub const tolerance = 5 * percent

// A step may be this much longer or shorter than the last, even where the original's isn't.
pub const jerk_tolerance = 5 * percent

// A drawing whose tick, or whose hold, isn't the original's.
pub data Slip { key drawing: Int, mine: Int, original: Int }

// A tick that jerks, and the steps on either side of it.
pub data Jerk { drawing: Int, before: Int, after: Int }

// `jerk` is the worst one, and is looked for only if no tick is stray. `opposed_ticks` are those
// that are pulled the other way from the original's.
pub type Verdict {
  pub readonly drawings: Int,
  pub readonly stray_ticks: List<Slip>,
  pub readonly jerk: Jerk?,
  pub readonly wrong_holds: List<Slip>,
  pub readonly opposed_ticks: List<Int>,
  pub readonly opposes_every_pull: Bool,
  is_reversed: Bool,
  is_too_even: Bool,
}
  // A key pose's tick can't stray, but its hold can be wrong.
  claim @stray_ticks.size <= @drawings - 2 and @wrong_holds.size <= @drawings
  claim if @is_reversed or @is_too_even { not @stray_ticks.is_empty() }
  claim not (@is_reversed and @is_too_even)
  claim if @jerk is not none { @stray_ticks.is_empty() and @drawings > 2 }

pub fn check_chart(mine: Chart, original: Chart) -> Verdict {
  require mine.fits(original)
  spec is_spaced_right = every i in 0..mine.drawings() {
    (mine.ticks[i] - original.ticks[i]).abs() <= 50
  }

  spec is_smooth = every i in 1..mine.drawings() - 1 { not jerks(mine, original, i) }

  claim result.drawings == original.drawings()
  claim result.finds(:holds) == (mine.holds() != original.holds())
  claim result.passes() == (is_spaced_right and is_smooth and mine.holds() == original.holds())
  claim result.stray_ticks.size
    == range_list(0, mine.drawings()).count(i => (mine.ticks[i] - original.ticks[i]).abs() > 50)
  claim result.wrong_holds.size
    == range_list(0, mine.drawings()).count(i => mine.holds()[i] != original.holds()[i])

  // If no tick is stray, the worst jerk counts as one tick out of place.
  claim (result.jerk is not none) == (is_spaced_right and not is_smooth)
  claim if result.jerk is some(jerk) { is_worst_jerk(jerk, mine, original, mine.drawings() - 1) }
  claim result.ticks_in_place()
    == mine.drawings()
      - 2
      - (if is_spaced_right and not is_smooth { 1 } else { result.stray_ticks.size })

  // Nobody whose ticks are all in place is told that they're reversed or too even.
  claim if is_spaced_right { not result.finds(:easing) and not result.finds(:spacing) }

  // Nor is anyone whose original has no easing to speak of.
  claim if is_even(original) { not result.finds(:easing) and not result.finds(:spacing) }

  spec strength = pull_along(original, original)
  claim result.finds(:easing)
    == (not is_spaced_right
      and not is_even(original)
      and strength > 0
      and 4 * pull_along(mine, original) <= -strength)

  spec in_betweens = range_list(1, mine.drawings() - 1)
  claim result.opposed_ticks == in_betweens.filter(i => is_opposed(mine, original, i))
  claim result.opposes_every_pull
    == every i in 1..mine.drawings() - 1 { pull(original, i) == 0 or is_opposed(mine, original, i) }

  claim result.finds(:spacing)
    == (not is_spaced_right
      and not is_even(original)
      and not result.finds(:easing)
      and 4 * unevenness(mine) < 3 * unevenness(original))

  claim result.has_ticks_out_of_place()
    == not ((is_spaced_right and is_smooth) or result.finds(:easing) or result.finds(:spacing))

  // Nobody whose steps are as uneven as the original's is told that they're too alike.
  claim if unevenness(mine) >= unevenness(original) { not result.finds(:spacing) }

  stray_ticks = slips(mine.ticks, original.ticks, tolerance)

  // Only the in-betweens can stray.
  spec last = mine.drawings() - 1
  prove range_list(0, last + 1) == [0] + range_list(1, last) + [last]

  is_off = not stray_ticks.is_empty()
  misses_easing = is_off and has_easing(original)
  is_reversed = misses_easing and eases_against(mine, original)
  Verdict {
    drawings: mine.drawings(),
    stray_ticks,
    jerk: if is_off { none } else { worst_jerk(mine, original) },
    wrong_holds: slips(mine.holds(), original.holds(), 0),
    opposed_ticks: opposed_ticks(mine, original),
    opposes_every_pull: opposes_every_pull(mine, original),
    is_reversed,
    is_too_even: misses_easing and not is_reversed and is_much_evener(mine, original),
  }
}

fn slips(mine: [Int], original: [Int], allowed: Int) -> List<Slip> {
  require mine.size == original.size
  claim result.is_empty() == every i in 0..mine.size { (mine[i] - original[i]).abs() <= allowed }
  claim result.size == range_list(0, mine.size).count(i => (mine[i] - original[i]).abs() > allowed)

  var found = List<Slip>()
  for drawing in 0..mine.size {
    if (mine[drawing] - original[drawing]).abs() > allowed {
      found.push(Slip { drawing, mine: mine[drawing], original: original[drawing] })
    }
  }

  found
}

fn worst_jerk(mine: Chart, original: Chart) -> Jerk? {
  require mine.fits(original)
  claim match result {
    none => every i in 1..mine.drawings() - 1 { not jerks(mine, original, i) }
    some(jerk) => is_worst_jerk(jerk, mine, original, mine.drawings() - 1)
  }

  (steps, original_steps) = (marks.gaps(mine.ticks), marks.gaps(original.ticks))
  var worst: Jerk? = none, largest = jerk_tolerance
  for drawing in 1..steps.size {
    invariant match worst {
      none => largest == 50 and every i in 1..drawing { not jerks(mine, original, i) }
      some(jerk) =>
        largest == (jerk.after - jerk.before).abs() and is_worst_jerk(jerk, mine, original, drawing)
    }

    (before, after) = (steps[drawing - 1], steps[drawing])
    wanted = original_steps[drawing] - original_steps[drawing - 1]
    follows_original = if after > before { wanted > 0 } else { wanted < 0 }
    if not follows_original and (after - before).abs() > largest {
      largest = (after - before).abs()
      worst = Jerk { drawing, before, after }
    }
  }

  worst
}

// How much longer the step after a tick is than the step before it.
spec fn step_change(chart: Chart, drawing: Int) -> Int {
  chart.ticks[drawing + 1] - 2 * chart.ticks[drawing] + chart.ticks[drawing - 1]
}

spec fn jerks(mine: Chart, original: Chart, drawing: Int) -> Bool {
  (step_change(mine, drawing) > 50 and not (step_change(original, drawing) > 0))
    or (step_change(mine, drawing) < -50 and not (step_change(original, drawing) < 0))
}

// Whether it's the largest of the jerks before drawing `end`, and the earliest on a tie.
spec fn is_worst_jerk(jerk: Jerk, mine: Chart, original: Chart, end: Int) -> Bool {
  at = jerk.drawing
  1 <= at < end
    and jerks(mine, original, at)
    and jerk.before == mine.ticks[at] - mine.ticks[at - 1]
    and jerk.after == mine.ticks[at + 1] - mine.ticks[at]
    and every i in 1..end {
      if jerks(mine, original, i) {
        step_change(mine, i).abs() < step_change(mine, at).abs()
          or (step_change(mine, i).abs() == step_change(mine, at).abs() and i >= at)
      }
    }
}

// Nobody is sent back for a jerk that the original has too, or for being a percent out.
pub proof fn close_copy_passes(mine: Chart, original: Chart) {
  require mine.fits(original) and mine.holds() == original.holds()
  require every i in 0..mine.drawings() { (mine.ticks[i] - original.ticks[i]).abs() <= percent }

  claim check_chart(mine, original).passes()
}

// A chart's easing is how far each tick is from where even spacing would put it. This is the dot
// product of two charts' easings, so it's negative when their ticks are pulled opposite ways, and a
// chart's agreement with itself is the square of how strongly it eases.
fn agreement(a: Chart, b: Chart) -> Int {
  require a.fits(b)
  claim result == pull_along(a, b)

  var total = 0
  for i in 1..a.drawings() - 1 {
    invariant total == range_list(1, i).sum(j => pull(a, j) * pull(b, j))

    total += measure_pull(a, i) * measure_pull(b, i)
  }

  total
}

fn measure_pull(chart: Chart, drawing: Int) -> Int {
  chart.ticks[drawing] * (chart.drawings() - 1) - drawing * travel
}

fn has_easing(original: Chart) -> Bool {
  claim result == not is_even(original)

  steps = original.drawings() - 1
  for drawing in 1..steps {
    if measure_pull(original, drawing).abs() > tolerance * steps { return true }
  }

  false
}

// Whether no tick is more than 5 points from its exact even place.
spec fn is_even(chart: Chart) -> Bool {
  every i in 1..chart.drawings() - 1 { pull(chart, i).abs() <= 50 * (chart.drawings() - 1) }
}

fn pulls_against(mine: Chart, original: Chart, drawing: Int) -> Bool {
  (got, wanted) = (measure_pull(mine, drawing), measure_pull(original, drawing))
  if wanted > 0 { got < 0 } else { wanted < 0 and got > 0 }
}

fn opposed_ticks(mine: Chart, original: Chart) -> List<Int> {
  require mine.fits(original)
  claim result == range_list(1, mine.drawings() - 1).filter(i => is_opposed(mine, original, i))
  claim result.is_empty() == every i in 1..mine.drawings() - 1 { not is_opposed(mine, original, i) }

  var found = List<Int>()
  for drawing in 1..mine.drawings() - 1 {
    if pulls_against(mine, original, drawing) { found.push(drawing) }
  }

  found
}

fn opposes_every_pull(mine: Chart, original: Chart) -> Bool {
  require mine.fits(original)
  claim result
    == every i in 1..mine.drawings() - 1 { pull(original, i) == 0 or is_opposed(mine, original, i) }

  for i in 1..mine.drawings() - 1 {
    if measure_pull(original, i) != 0 and not pulls_against(mine, original, i) { return false }
  }

  true
}

// How far a tick is past its even place, multiplied by the number of steps.
spec fn pull(chart: Chart, drawing: Int) -> Int {
  chart.ticks[drawing] * (chart.drawings() - 1) - drawing * travel
}

spec fn is_opposed(mine: Chart, original: Chart, drawing: Int) -> Bool {
  (pull(mine, drawing) < 0 < pull(original, drawing))
    or (pull(original, drawing) < 0 < pull(mine, drawing))
}

spec fn pull_along(mine: Chart, original: Chart) -> Int {
  range_list(1, original.drawings() - 1).sum(i => pull(mine, i) * pull(original, i))
}

// Nobody is told that their easing is reversed unless a tick is on the wrong side of its even
// place.
pub proof fn reversed_has_a_tick_on_the_wrong_side(mine: Chart, original: Chart) {
  require mine.fits(original)
  require every i in 1..original.drawings() - 1 {
    not (pull(mine, i) < 0 < pull(original, i)) and not (pull(original, i) < 0 < pull(mine, i))
  }

  claim not check_chart(mine, original).finds(:easing)
}

// So a note on reversed easing always has a tick to name.
pub proof fn reversed_has_an_opposed_tick(mine: Chart, original: Chart) {
  require mine.fits(original)

  spec verdict = check_chart(mine, original)
  claim if verdict.finds(:easing) { not verdict.opposed_ticks.is_empty() }

  if every i in 1..mine.drawings() - 1 { not is_opposed(mine, original, i) } {
    reversed_has_a_tick_on_the_wrong_side(mine, original)
  }
}

// Unless the original is even, a stray chart is always caught if every tick is on the wrong side,
// at least a quarter as far out.
pub proof fn all_on_the_wrong_side_is_reversed(mine: Chart, original: Chart) {
  require mine.fits(original)
  require not is_even(original)
  require every i in 1..original.drawings() - 1 { opposes(pull(mine, i), pull(original, i)) }

  spec verdict = check_chart(mine, original)
  claim verdict.finds(:easing) or verdict.stray_ticks.is_empty()

  opposed_pulls_add_up(mine, original, original.drawings() - 1)
}

spec fn opposes(mine: Int, original: Int) -> Bool {
  original == 0 or 4 * mine <= -original < 0 or 0 < -original <= 4 * mine
}

proof fn opposed_pulls_add_up(mine: Chart, original: Chart, end: Int) {
  require mine.fits(original) and 1 <= end < original.drawings()
  require every i in 1..end { opposes(pull(mine, i), pull(original, i)) }

  spec strength = range_list(1, end).sum(i => pull(original, i) * pull(original, i))
  claim 4 * range_list(1, end).sum(i => pull(mine, i) * pull(original, i)) <= -strength <= 0
  claim strength > 0 or every i in 1..end { pull(original, i) == 0 }

  if end > 1 { opposed_pulls_add_up(mine, original, end - 1) }
}

// Whether it eases the opposite way, at least a quarter as strongly as the original.
fn eases_against(mine: Chart, original: Chart) -> Bool {
  -4 * agreement(mine, original) >= agreement(original, original) > 0
}

// Whether its steps are less than three quarters as uneven as the original's.
fn is_much_evener(mine: Chart, original: Chart) -> Bool {
  4 * measure_unevenness(mine) < 3 * measure_unevenness(original)
}

fn measure_unevenness(chart: Chart) -> Int {
  claim result == unevenness(chart)

  steps = marks.gaps(chart.ticks)
  steps.sum(step => (step * steps.size - travel).abs())
}

pub fn Verdict.finds(self, quality: Quality) -> Bool {
  match quality {
    :easing => @is_reversed
    :spacing => @is_too_even
    :holds => not @wrong_holds.is_empty()
  }
}

// The qualities that the apprentice got wrong, with the most serious first.
pub fn Verdict.faults(self) -> List<Quality> {
  claim every quality: Quality { result.has(quality) == @finds(quality) }

  Quality.all.filter(quality => @finds(quality))
}

// Whether there's a jerk, or there are stray ticks that are neither reversed nor too even.
pub fn Verdict.has_ticks_out_of_place(self) -> Bool {
  @misplaced_ticks() > 0 and not @is_reversed and not @is_too_even
}

fn Verdict.misplaced_ticks(self) -> Int {
  if @jerk is none { @stray_ticks.size } else { 1 }
}

pub fn Verdict.passes(self) -> Bool { @misplaced_ticks() == 0 and @wrong_holds.is_empty() }

pub fn Verdict.in_betweens(self) -> Int { @drawings - 2 }

pub fn Verdict.ticks_in_place(self) -> Int { @in_betweens() - @misplaced_ticks() }

pub fn Verdict.holds_right(self) -> Int { @drawings - @wrong_holds.size }

// The percentage of ticks and holds that are right. It's rounded down, so only a pass gets 100.
pub fn Verdict.score(self) -> Int {
  claim (result == 100) == @passes()
  claim 0 <= result <= 100

  100 * (@ticks_in_place() + @holds_right()) / (@in_betweens() + @drawings)
}
