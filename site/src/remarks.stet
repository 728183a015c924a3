// Puts the checker's verdict into words.
import ./chart { Chart, percent }
import ./checker { Slip, Verdict }
import ./marks
import ./quality { Quality }
import ./shots { Shot }

pub data Remark { key title: Text, detail: Text }

pub fn remarks_on(verdict: Verdict, shot: Shot) -> List<Remark> {
  // Nobody is sent back for a retake without being told why.
  claim if not verdict.passes() { result.size > 0 }

  // The notes give just the names that the checker found.
  claim if verdict.passes() { result.is_empty() }
  claim every quality: Quality {
    verdict.finds(quality) == (any remark in result { remark.title == quality.mistake })
  }

  claim verdict.has_ticks_out_of_place()
    == (any remark in result { remark.title == "Ticks out of place" })

  var remarks = List<Remark>()
  eased = describe_original(shot)
  if verdict.finds(:easing) {
    remarks.push(Remark {
      title: Quality.easing.mistake,
      detail: "{eased} {describe_opposed(verdict)}",
    })
  } else if verdict.finds(:spacing) {
    remarks.push(Remark {
      title: Quality.spacing.mistake,
      detail: "{eased} Yours are too alike, which looks mechanical.",
    })
  } else if verdict.has_ticks_out_of_place() {
    remarks.push(Remark { title: "Ticks out of place", detail: describe_misplaced(verdict) })
  }

  if verdict.finds(:holds) {
    remarks.push(Remark {
      title: Quality.holds.mistake,
      detail: describe_holds(verdict.wrong_holds, shot),
    })
  }

  remarks
}

// A surprise's holds are drawn at random and can undo its ease, so that's true only of its ticks.
// Only a set shot is sure to move as its ease says.
fn describe_original(shot: Shot) -> Text {
  match shot.kind {
    :set(ease) => "The original {ease.motion}, so its ticks crowd {ease.crowding}."
    :surprise(ease, _) => "The original's ticks crowd {ease.crowding}."
    :studio(_) | :draft => "The original's steps {describe_steps(shot.original)}."
  }
}

// Ticks are whole percents, so rounding alone can make steps differ by one point.
const least_turn = 2 * percent

fn describe_steps(chart: Chart) -> Text {
  steps = marks.gaps(chart.ticks)
  var trends = List<Text>(), trend_start = 0
  for i, step in steps {
    earlier = steps[trend_start..i]
    if trends.last() != "grow" and earlier.any(it => step >= it + least_turn) {
      trends.push("grow")
      trend_start = i
    } else if trends.last() != "shrink" and earlier.any(it => step <= it - least_turn) {
      trends.push("shrink")
      trend_start = i
    }
  }

  if 1 <= trends.size <= 2 { trends.join(" and then ") } else { "vary" }
}

// Reversed easing always has at least one such tick.
fn describe_opposed(verdict: Verdict) -> Text {
  if verdict.opposes_every_pull { return "Yours go the opposite way." }
  ticks = verdict.opposed_ticks.map(drawing => "{drawing}")
  last = ticks.size - 1
  if last == 0 { return "Only tick {ticks[0]} goes the opposite way." }
  "Only ticks {ticks[..last].join(", ")} and {ticks[last]} go the opposite way."
}

fn describe_misplaced(verdict: Verdict) -> Text {
  jerk = verdict.jerk else return verdict.stray_ticks.map(describe_tick).join(" ")
  "Your steps jerk at tick {jerk.drawing}, from {jerk.before / percent}% to {jerk.after / percent}%."
}

fn describe_tick(slip: Slip) -> Text {
  side = if slip.mine < slip.original { "A" } else { "B" }
  "Tick {slip.drawing} is {(slip.mine - slip.original).abs() / percent}% too near {side}."
}

// Both charts have the same frames, so if one hold is too long then another is too short.
fn describe_holds(slips: [Slip], shot: Shot) -> Text {
  long = labels(slips.filter(slip => slip.mine > slip.original), shot)
  short = labels(slips.filter(slip => slip.mine < slip.original), shot)
  "Held too long: {long}. Gone too soon: {short}."
}

fn labels(slips: [Slip], shot: Shot) -> Text {
  slips.map(slip => shot.original.label(slip.drawing)).join(", ")
}
