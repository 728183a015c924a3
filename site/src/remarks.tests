import random
import ./chart { Chart }
import ./checker { check_chart }
import ./samples { cut_12, ease_of, received }
import ./shots { Ease, reel }
import ./surprise { surprise_shot }
import ./timing { Timing }

fn set_shot(title: Str) -> Shot {
  reel.first_where(shot => shot.title == title) else panic("no set shot has that title")
}

// The score, the ticks in place and the notes, for these ticks with the original's holds.
fn marked(title: Str, ticks: [Int]) -> (Int, Int, List<Text>) { marked_on(set_shot(title), ticks) }

fn marked_on(shot: Shot, ticks: [Int]) -> (Int, Int, List<Text>) {
  verdict = check_chart(Chart.written(ticks, shot.original.holds()), shot.original)
  notes = remarks_on(verdict, shot).map(remark => "{remark.title}. {remark.detail}")
  (verdict.score(), verdict.ticks_in_place(), notes)
}

test "a step may grow by five where the original's shrinks, but not by six" {
  expect marked("The softest beat", [38, 64, 80, 87, 99]) == (100, 5, [])
  expect marked("The softest beat", [38, 64, 81, 87, 99])
    == (91, 4, ["Ticks out of place. Your steps jerk at tick 4, from 6% to 12%."])
}

test "where the original's steps are equal, a step can jerk either way" {
  expect marked("Paper balloon", [27, 43, 53, 57, 73])
    == (91, 4, ["Ticks out of place. Your steps jerk at tick 3, from 10% to 4%."])
  expect marked("Paper balloon", [27, 43, 47, 57, 73])
    == (91, 4, ["Ticks out of place. Your steps jerk at tick 3, from 4% to 10%."])
}

test "of several jerks only the largest counts, and the earliest on a tie" {
  expect marked("Over the rooftops", [8, 10, 27, 50, 73, 90, 92])
    == (93, 6, ["Ticks out of place. Your steps jerk at tick 1, from 8% to 2%."])
  expect marked("Over the rooftops", [8, 10, 27, 50, 73, 90, 91])
    == (93, 6, ["Ticks out of place. Your steps jerk at tick 7, from 1% to 9%."])
}

test "a jerk and wrong holds are both named, and both count" {
  shot = set_shot("The softest beat")
  verdict = check_chart(Chart.written([33, 69, 75, 95, 96], [6, 2, 2, 2, 3, 4, 11]), shot.original)
  expect remarks_on(verdict, shot).map(it => it.title) == ["Ticks out of place", "Wrong holds"]
  expect verdict.score() == 75 and verdict.faults() == [:holds]
}

test "reversed easing lists its ticks, unless they're all that the original pulls" {
  (title, ticks, score, ending) = each<(Text, List<Int>, Int, Text)>(
    ("Come on in", [38, 40, 60, 80], 60, "Only tick 1 goes the opposite way."),
    (
      "Over the rooftops",
      [30, 50, 66, 78, 87, 93, 97],
      68,
      "Only ticks 1, 2 and 3 go the opposite way.",
    ),
    ("Paper balloon", [6, 24, 55, 76, 94], 66, "Yours go the opposite way."),
  )
  (scored, _, notes) = marked(title, ticks)
  expect scored == score and notes.size == 1
  expect notes[0].starts_with("Reversed easing.") and notes[0].ends_with(". {ending}")
}

// -1, 0 or 1, as a tick is short of its even place, exactly on it or past it.
fn side(chart: Chart, drawing: Int) -> Int {
  (chart.ticks[drawing] * (chart.drawings() - 1) - 1000 * drawing).clamp(-1, 1)
}

// The ticks that a note says go the opposite way. "Yours" is all that the original pulls.
fn ticks_blamed(note: Str, pulled: [Int]) -> List<Int> {
  if note.ends_with(". Yours go the opposite way.") { return pulled }
  (_, some(rest)) = note.cut_text(". Only tick") else panic("the note blames no ticks")
  blamed = rest.replace(",", "").split(' ').list().filter_map(word => word.to_int())
  expect 0 < blamed.size < pulled.size
  blamed
}

test "a note on reversed easing blames just the ticks that are pulled the other way" (seed: Int) {
  var rng = random.new(seed)
  for shot in reel + [surprise_shot(seed)] {
    in_betweens = List.filled_by(shot.original.drawings() - 2, i => i + 1)
    pulled = in_betweens.filter(i => side(shot.original, i) != 0)

    // It starts from even ticks, so that some are left with no pull.
    var mine = shot.original.evened()
    for _ in 0..20 {
      mine.move_tick(1 + rng.below(in_betweens.size), rng.below(101) * percent)
      remark = remarks_on(check_chart(mine, shot.original), shot).first() else continue
      if remark.title != "Reversed easing" { continue }
      expect ticks_blamed(remark.detail, pulled)
        == pulled.filter(i => side(mine, i) == -side(shot.original, i))
    }
  }
}

fn studio_shot(ticks: [Int], holds: [Int]) -> Shot {
  received(Timing { ..cut_12, chart: Chart.written(ticks, holds) })
}

test "against an even original, stray ticks are listed, and one point further they're reversed" {
  expect marked_on(studio_shot([33, 67], [7, 3, 3, 7]), [40, 60])
    == (66, 0, ["Ticks out of place. Tick 1 is 7% too near B. Tick 2 is 7% too near A."])
  expect marked_on(studio_shot([55], [5, 2, 5]), [40])
    == (75, 0, ["Ticks out of place. Tick 1 is 15% too near A."])
  expect marked_on(studio_shot([56], [5, 2, 5]), [40])
    == (75, 0, ["Reversed easing. The original's steps shrink. Yours go the opposite way."])
}

test "the notes on a studio shot tell of its steps, and ignore those that are equal" {
  (ticks, shape) = each<(List<Int>, Text)>(
    ([10, 20, 60, 90], "grow and then shrink"),
    ([10, 40, 50, 90], "vary"),
    ([10, 20, 40, 60], "grow"),
    ([40, 60, 80, 90], "shrink"),
    ([35, 45, 55, 65], "shrink and then grow"),
    ([5, 35, 65, 95], "grow and then shrink"),
    ([40, 50, 60, 90], "vary"),
  )
  (_, _, notes) = marked_on(studio_shot(ticks, [6, 2, 2, 2, 2, 10]), [20, 40, 60, 80])
  expect notes == [
    "Spacing too even. The original's steps {shape}. Yours are too alike, which looks mechanical.",
  ]
}

test "even ticks score 70% on two studio shots that each have one of them in place" {
  shot = studio_shot(each([10, 20, 60, 90], [10, 40, 50, 90]), [6, 2, 2, 2, 2, 10])
  expect marked_on(shot, [20, 40, 60, 80]).0 == 70
}

// What the notes say that a studio shot's steps do, when its untouched chart is handed in.
fn steps_told(ticks: [Int]) -> Text {
  shot = studio_shot(ticks, List.filled(ticks.size + 2, 4))
  remark = remarks_on(check_chart(shot.original.evened(), shot.original), shot)[0]
  expect remark.title == "Spacing too even"
  told = remark.detail.strip_prefix("The original's steps ") else panic("it doesn't tell of steps")
  told.cut('.').0
}

test "steps that wobble by a point aren't said to turn, though a point at a time adds up" {
  expect steps_told([13, 25, 50]) == "grow"
  expect steps_told([50, 75, 87]) == "shrink"
  expect steps_told([13, 25, 50, 75, 88]) == "grow and then shrink"
  expect steps_told([9, 19, 30, 42, 55, 69, 84]) == "grow"
  expect steps_told([14, 26, 50]) == "shrink and then grow"
  expect steps_told([10, 30, 49, 67]) == "vary"
}

test "rounding to whole percents never turns a motion that only speeds up or slows down" (
  seed: Int,
) {
  var rng = random.new(seed)
  for _ in 0..20 {
    // Each step is the same as the last or longer, and the last is clearly the longest.
    var lengths: List<Int> = [20]
    for _ in 0..rng.below(7) { lengths.push(lengths[lengths.size - 1] + rng.below(4)) }
    lengths.push(2 * lengths[lengths.size - 1])
    for (steps, shape) in [(lengths, "grow"), (lengths.reversed(), "shrink")] {
      ticks =
        List.filled_by(steps.size - 1, i => (200 * steps[..i + 1].sum() / steps.sum() + 1) / 2)
      expect describe_steps(Chart.written(ticks, List.filled(ticks.size + 2, 1))) == shape
    }
  }
}

// Whether a step has one that's at least 2 points shorter before it, and another after it.
fn has_peak(steps: [Int]) -> Bool {
  List.filled_by(steps.size, i => i).any(i => {
    steps[..i].any(it => it <= steps[i] - 2) and steps[i + 1..].any(it => it <= steps[i] - 2)
  })
}

test "the steps are said to turn just where they have a peak or a dip of 2 points" (seed: Int) {
  var rng = random.new(seed)
  for _ in 0..50 {
    // These are near even spacing, where a point either way decides it.
    (count, reach) = (2 + rng.below(7), 1 + rng.below(3))
    ticks = List.filled_by(count - 1, i => 100 * (i + 1) / count + rng.below(reach + 1))
    steps = marks.gaps([0] + ticks + [100])
    flipped = steps.map(step => -step)

    // With a plunge at the end, any rise makes a peak.
    plunge = -1000
    shape = match (has_peak(steps), has_peak(flipped)) {
      (true, true) => "vary"
      (true, false) => "grow and then shrink"
      (false, true) => "shrink and then grow"
      _ if has_peak(steps + [plunge]) => "grow"
      _ if has_peak(flipped + [plunge]) => "shrink"
      else => "vary"
    }

    expect describe_steps(Chart.written(ticks, List.filled(count + 1, 1))) == shape
  }
}

// Whether the in-betweens are seen to move so, by the distance that each covers in a frame.
fn moves_as(chart: Chart, ease: Ease) -> Bool {
  (steps, holds) = (marks.gaps(chart.ticks), chart.holds())
  speeds = List.filled_by(steps.size - 1, i => F64(steps[i + 1]) / F64(holds[i + 1]))
  (first, last, between) = (speeds[0], speeds[speeds.size - 1], speeds[1..speeds.size - 1])
  match ease {
    :slow_out => first < last
    :slow_in => first > last
    :slow_ends => between.any(speed => speed > max(first, last))
    :slow_middle => between.any(speed => speed < min(first, last))
  }
}

test "no note says that a shot moves in a way that it doesn't, holds and all" (seed: Int) {
  for shot in reel + [surprise_shot(seed)] {
    note = remarks_on(check_chart(shot.original.evened(), shot.original), shot)[0].detail
    told = Ease.all.filter(ease => note.contains(ease.motion))
    expect told.all(ease => moves_as(shot.original, ease))
    expect told.size == (if reel.has(shot) { 1 } else { 0 })
    expect note.contains("ticks crowd {ease_of(shot).crowding}.")
  }
}
