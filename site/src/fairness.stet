// What an apprentice can count on from the checker, whatever the charts. It all follows from the
// claims on `check_chart`, but is put from their side, so a mistake in a rule would show here.
import ./chart { Chart, percent }
import ./checker { check_chart }
import ./rulebook { agreement, is_even, is_opposed, is_stray, pull, unevenness }

// Nobody is sent back for a jerk that the original has too, or for being a percent out.
pub proof fn close_copy_passes(mine: Chart, original: Chart) {
  require mine.fits(original) and mine.holds() == original.holds()
  require every i in 0..mine.drawings() { (mine.ticks[i] - original.ticks[i]).abs() <= percent }

  claim check_chart(mine, original).passes()
}

pub proof fn nobody_is_wrongly_blamed(mine: Chart, original: Chart) {
  require mine.fits(original)

  spec verdict = check_chart(mine, original)
  spec is_spaced_right = every i in 0..mine.drawings() { not is_stray(mine, original, i) }

  // Nobody whose ticks are all in place is told that they're reversed or too even.
  claim if is_spaced_right { not verdict.finds(:easing) and not verdict.finds(:spacing) }

  // Nor is anyone whose original has no easing to speak of.
  claim if is_even(original) { not verdict.finds(:easing) and not verdict.finds(:spacing) }

  // Nobody whose steps are as uneven as the original's is told that they're too alike.
  claim if unevenness(mine) >= unevenness(original) { not verdict.finds(:spacing) }
}

// Nobody is told that their easing is reversed unless a tick is on the wrong side of its even
// place, so that note always has a tick to name.
pub proof fn reversed_has_an_opposed_tick(mine: Chart, original: Chart) {
  require mine.fits(original)

  spec verdict = check_chart(mine, original)
  claim if verdict.finds(:easing) {
    not verdict.opposed_ticks.is_empty() and any i in 1..original.drawings() - 1 {
      (pull(mine, i) < 0 < pull(original, i)) or (pull(original, i) < 0 < pull(mine, i))
    }
  }

  if every i in 1..original.drawings() - 1 { not is_opposed(mine, original, i) } {
    prove agreement(mine, original) >= 0
  }
}

// Unless the original is even, a stray chart is always caught if every tick is on the wrong side,
// at least a quarter as far out.
pub proof fn all_on_the_wrong_side_is_reversed(mine: Chart, original: Chart) {
  require mine.fits(original)
  require not is_even(original)
  require every i in 1..original.drawings() - 1 {
    is_a_quarter_back(pull(mine, i), pull(original, i))
  }

  spec verdict = check_chart(mine, original)
  claim verdict.finds(:easing) or verdict.stray_ticks.is_empty()

  opposed_pulls_add_up(mine, original, original.drawings() - 1)
}

// Whether a pull is the other way from the original's, if that has any, and at least a quarter as
// far.
spec fn is_a_quarter_back(mine: Int, original: Int) -> Bool {
  original == 0 or 4 * mine <= -original < 0 or 0 < -original <= 4 * mine
}

proof fn opposed_pulls_add_up(mine: Chart, original: Chart, end: Int) {
  require mine.fits(original) and 1 <= end < original.drawings()
  require every i in 1..end { is_a_quarter_back(pull(mine, i), pull(original, i)) }

  spec strength = range_list(1, end).sum(i => pull(original, i) * pull(original, i))
  claim 4 * range_list(1, end).sum(i => pull(mine, i) * pull(original, i)) <= -strength <= 0
  claim strength > 0 or every i in 1..end { pull(original, i) == 0 }

  if end > 1 { opposed_pulls_add_up(mine, original, end - 1) }
}
