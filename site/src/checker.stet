// Compares an apprentice's chart with the original, as the studio's checker would. This is the code
// that runs. Its claims hold it to rulebook.stet, and fairness.stet proves what follows from them.
import ./chart { Chart, percent, travel }
import ./marks
import ./quality { Quality }
import ./rulebook

// A tick is in place if it's no further than this from the original's.
pub const tolerance = 5 * percent

// A step may be this much longer or shorter than the last, even where the original's isn't.
pub const jerk_tolerance = 5 * percent

// A drawing whose tick, or whose hold, isn't the original's.
pub data Slip { key drawing: Int, mine: Int, original: Int }

// A tick that jerks, and the steps on either side of it.
pub data Jerk { drawing: Int, before: Int, after: Int }

// `jerk` is the worst one, and is looked for only if no tick is stray. `opposed_ticks` are those
// that are pulled the other way from the original's.
pub type Verdict {
  pub readonly drawings: Int,
  pub readonly stray_ticks: List<Slip>,
  pub readonly jerk: Jerk?,
  pub readonly wrong_holds: List<Slip>,
  pub readonly opposed_ticks: List<Int>,
  pub readonly opposes_every_pull: Bool,
  is_reversed: Bool,
  is_too_even: Bool,
}
  // A key pose's tick can't stray, but its hold can be wrong.
  claim @stray_ticks.size <= @drawings - 2 and @wrong_holds.size <= @drawings
  claim if @is_reversed or @is_too_even { not @stray_ticks.is_empty() }
  claim not (@is_reversed and @is_too_even)
  claim if @jerk is not none { @stray_ticks.is_empty() and @drawings > 2 }

pub fn check_chart(mine: Chart, original: Chart) -> Verdict {
  require mine.fits(original)
  spec is_spaced_right = every i in 0..mine.drawings() { not rulebook.is_stray(mine, original, i) }
  spec is_smooth = every i in 1..mine.drawings() - 1 { not rulebook.jerks(mine, original, i) }

  claim result.drawings == original.drawings()
  claim result.finds(:holds) == (mine.holds() != original.holds())
  claim result.passes() == (is_spaced_right and is_smooth and mine.holds() == original.holds())
  claim result.stray_ticks.size
    == range_list(0, mine.drawings()).count(i => rulebook.is_stray(mine, original, i))
  claim result.wrong_holds.size
    == range_list(0, mine.drawings()).count(i => mine.holds()[i] != original.holds()[i])

  // If no tick is stray, the worst jerk counts as one tick out of place.
  claim (result.jerk is not none) == (is_spaced_right and not is_smooth)
  claim if result.jerk is some(jerk) {
    rulebook.is_worst_jerk(jerk, mine, original, mine.drawings() - 1)
  }

  claim result.ticks_in_place()
    == mine.drawings()
      - 2
      - (if is_spaced_right and not is_smooth { 1 } else { result.stray_ticks.size })

  spec can_miss_easing = not is_spaced_right and not rulebook.is_even(original)
  claim result.finds(:easing) == (can_miss_easing and rulebook.eases_backward(mine, original))
  claim result.opposed_ticks == rulebook.opposed_ticks(mine, original)
  claim result.opposes_every_pull == rulebook.opposes_every_pull(mine, original)
  claim result.finds(:spacing)
    == (can_miss_easing
      and not result.finds(:easing)
      and 4 * rulebook.unevenness(mine) < 3 * rulebook.unevenness(original))

  claim result.has_ticks_out_of_place()
    == not ((is_spaced_right and is_smooth) or result.finds(:easing) or result.finds(:spacing))

  stray_ticks = slips(mine.ticks, original.ticks, tolerance)

  // Only the in-betweens can stray.
  spec last = mine.drawings() - 1
  prove range_list(0, last + 1) == [0] + range_list(1, last) + [last]

  is_off = not stray_ticks.is_empty()
  misses_easing = is_off and not is_even(original)
  is_reversed = misses_easing and eases_backward(mine, original)
  Verdict {
    drawings: mine.drawings(),
    stray_ticks,
    jerk: if is_off { none } else { worst_jerk(mine, original) },
    wrong_holds: slips(mine.holds(), original.holds(), 0),
    opposed_ticks: opposed_ticks(mine, original),
    opposes_every_pull: opposes_every_pull(mine, original),
    is_reversed,
    is_too_even: misses_easing and not is_reversed and is_much_evener(mine, original),
  }
}

fn slips(mine: [Int], original: [Int], allowed: Int) -> List<Slip> {
  require mine.size == original.size
  claim result.is_empty() == every i in 0..mine.size { (mine[i] - original[i]).abs() <= allowed }
  claim result.size == range_list(0, mine.size).count(i => (mine[i] - original[i]).abs() > allowed)

  var found = List<Slip>()
  for drawing in 0..mine.size {
    if (mine[drawing] - original[drawing]).abs() > allowed {
      found.push(Slip { drawing, mine: mine[drawing], original: original[drawing] })
    }
  }

  found
}

fn worst_jerk(mine: Chart, original: Chart) -> Jerk? {
  require mine.fits(original)
  claim match result {
    none => every i in 1..mine.drawings() - 1 { not rulebook.jerks(mine, original, i) }
    some(jerk) => rulebook.is_worst_jerk(jerk, mine, original, mine.drawings() - 1)
  }

  (steps, original_steps) = (marks.gaps(mine.ticks), marks.gaps(original.ticks))
  var worst: Jerk? = none, largest = jerk_tolerance
  for drawing in 1..steps.size {
    invariant match worst {
      none => largest == jerk_tolerance
        and every i in 1..drawing { not rulebook.jerks(mine, original, i) }
      some(jerk) => largest == (jerk.after - jerk.before).abs()
        and rulebook.is_worst_jerk(jerk, mine, original, drawing)
    }

    (before, after) = (steps[drawing - 1], steps[drawing])
    wanted = original_steps[drawing] - original_steps[drawing - 1]
    follows_original = if after > before { wanted > 0 } else { wanted < 0 }
    if not follows_original and (after - before).abs() > largest {
      largest = (after - before).abs()
      worst = Jerk { drawing, before, after }
    }
  }

  worst
}

fn pull(chart: Chart, drawing: Int) -> Int {
  require 0 <= drawing < chart.drawings()
  claim result == rulebook.pull(chart, drawing)

  chart.ticks[drawing] * (chart.drawings() - 1) - drawing * travel
}

fn is_even(chart: Chart) -> Bool {
  claim result == rulebook.is_even(chart)

  steps = chart.drawings() - 1
  for drawing in 1..steps {
    if pull(chart, drawing).abs() > tolerance * steps { return false }
  }

  true
}

fn is_opposed(mine: Chart, original: Chart, drawing: Int) -> Bool {
  require mine.fits(original) and 0 <= drawing < mine.drawings()
  claim result == rulebook.is_opposed(mine, original, drawing)

  (got, wanted) = (pull(mine, drawing), pull(original, drawing))
  if wanted > 0 { got < 0 } else { wanted < 0 and got > 0 }
}

fn opposed_ticks(mine: Chart, original: Chart) -> List<Int> {
  require mine.fits(original)
  claim result == rulebook.opposed_ticks(mine, original)
  claim result.is_empty()
    == every i in 1..mine.drawings() - 1 { not rulebook.is_opposed(mine, original, i) }

  var found = List<Int>()
  for drawing in 1..mine.drawings() - 1 {
    if is_opposed(mine, original, drawing) { found.push(drawing) }
  }

  found
}

fn opposes_every_pull(mine: Chart, original: Chart) -> Bool {
  require mine.fits(original)
  claim result == rulebook.opposes_every_pull(mine, original)

  for i in 1..mine.drawings() - 1 {
    if pull(original, i) != 0 and not is_opposed(mine, original, i) { return false }
  }

  true
}

fn agreement(mine: Chart, original: Chart) -> Int {
  require mine.fits(original)
  claim result == rulebook.agreement(mine, original)

  var total = 0
  for i in 1..mine.drawings() - 1 { total += pull(mine, i) * pull(original, i) }

  total
}

fn eases_backward(mine: Chart, original: Chart) -> Bool {
  require mine.fits(original)
  claim result == rulebook.eases_backward(mine, original)

  -4 * agreement(mine, original) >= agreement(original, original) > 0
}

// Whether its steps are less than three quarters as uneven as the original's.
fn is_much_evener(mine: Chart, original: Chart) -> Bool {
  4 * unevenness(mine) < 3 * unevenness(original)
}

fn unevenness(chart: Chart) -> Int {
  claim result == rulebook.unevenness(chart)

  steps = marks.gaps(chart.ticks)
  steps.sum(step => (step * steps.size - travel).abs())
}

pub fn Verdict.finds(self, quality: Quality) -> Bool {
  match quality {
    :easing => @is_reversed
    :spacing => @is_too_even
    :holds => not @wrong_holds.is_empty()
  }
}

// The qualities that the apprentice got wrong, with the most serious first.
pub fn Verdict.faults(self) -> List<Quality> {
  claim every quality: Quality { result.has(quality) == @finds(quality) }

  Quality.all.filter(quality => @finds(quality))
}

// Whether there's a jerk, or there are stray ticks that are neither reversed nor too even.
pub fn Verdict.has_ticks_out_of_place(self) -> Bool {
  @misplaced_ticks() > 0 and not @is_reversed and not @is_too_even
}

fn Verdict.misplaced_ticks(self) -> Int {
  if @jerk is none { @stray_ticks.size } else { 1 }
}

pub fn Verdict.passes(self) -> Bool { @misplaced_ticks() == 0 and @wrong_holds.is_empty() }

pub fn Verdict.in_betweens(self) -> Int { @drawings - 2 }

pub fn Verdict.ticks_in_place(self) -> Int { @in_betweens() - @misplaced_ticks() }

pub fn Verdict.holds_right(self) -> Int { @drawings - @wrong_holds.size }

// The percentage of ticks and holds that are right. It's rounded down, so only a pass gets 100.
pub fn Verdict.score(self) -> Int {
  claim (result == 100) == @passes()
  claim 0 <= result <= 100

  100 * (@ticks_in_place() + @holds_right()) / (@in_betweens() + @drawings)
}
