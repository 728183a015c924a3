import ./shots { reel }
import ./surprise { surprise_shot }

const holds = [6, 3, 3, 3, 9]

// The original's ticks are 20, 24 and 16 past the even 25, 50 and 75.
fn check_ticks(ticks: [Int]) -> Verdict {
  check_chart(Chart.written(ticks, holds), Chart.written([45, 74, 91], holds))
}

test "a tick may be five percent out, but not six" {
  expect check_ticks([40, 79, 91]).passes()
  expect check_ticks([39, 80, 91]).stray_ticks == [
    Slip { drawing: 1, mine: 390, original: 450 },
    Slip { drawing: 2, mine: 800, original: 740 },
  ]
}

test "easing the other way is reversed from a quarter of the strength, and below that is too even" {
  expect check_ticks([9, 26, 55]).faults() == [:easing]
  expect check_ticks([20, 44, 71]).faults() == [:easing]
  expect check_ticks([21, 44, 71]).faults() == [:spacing]
}

// The original's pulls, squared, add up to 1232, and a quarter of that is 308. These charts' pulls,
// times the original's, add up to -320, -304 and 632.
test "ticks that are pulled both ways are reversed only if the wrong way wins" {
  expect check_ticks([5, 40, 95]).faults() == [:easing]
  expect check_ticks([5, 40, 96]).faults() == []
  expect check_ticks([15, 74, 91]).faults() == []
}

test "a chart that's in place isn't reversed, and an even original has no easing to reverse" {
  mine = Chart.written([23, 48, 73], holds)
  expect check_chart(mine, Chart.written([27, 52, 77], holds)).faults() == []
  expect check_chart(mine, Chart.written([27, 54, 77], holds)).faults() == []
  expect check_chart(mine, Chart.written([27, 56, 77], holds)).faults() == [:easing]
  expect check_chart(reel[0].original, Chart.written([25, 50, 75], holds)).faults() == []
}

// The exact even places are 33⅓ and 66⅔, so 28 and 72 are over 5 points out, and 38 and 62 aren't.
test "against an even original, stray ticks are only out of place" {
  (original, mine, faults) = each<(List<Int>, List<Int>, List<Quality>)>(
    ([38, 62], [20, 80], []),
    ([38, 62], [32, 68], []),
    ([29, 71], [35, 66], []),
    ([39, 62], [20, 80], [:easing]),
    ([28, 67], [40, 67], [:easing]),
    ([33, 72], [33, 66], [:spacing]),
  )
  verdict = check_chart(Chart.written(mine, [3, 3, 3, 3]), Chart.written(original, [3, 3, 3, 3]))
  expect verdict.faults() == faults and verdict.has_ticks_out_of_place() == faults.is_empty()
}

test "no set or surprise shot is even, so that rule never changes how one is judged" (seed: Int) {
  expect (reel + [surprise_shot(seed)]).all(shot => not is_even(shot.original))
}

// The original's unevenness is 48. These charts have 34, 36 and 36.
test "easing the right way is too even below three quarters of the unevenness" {
  expect check_ticks([39, 67, 87]).faults() == [:spacing]
  expect check_ticks([39, 68, 87]).faults() == []
  expect check_ticks([40, 68, 87]).faults() == []
}

test "too much easing fails, but is neither reversed nor too even" {
  verdict = check_ticks([70, 90, 98])
  expect not verdict.passes() and verdict.faults() == []
}

test "wrong holds are found beside a fault in the ticks, and both count in the score" {
  verdict = check_chart(Chart.written([25, 50, 90], [6, 2, 3, 4, 9]), reel[0].original)
  expect verdict.faults() == [:spacing, :holds]
  expect verdict.wrong_holds
    == [Slip { drawing: 1, mine: 2, original: 3 }, Slip { drawing: 3, mine: 4, original: 3 }]
  expect (verdict.ticks_in_place(), verdict.holds_right(), verdict.score()) == (1, 3, 50)
}

// Each tick is moved to the far side of its even place, half as far as the original is from it.
fn turned_round(original: Chart) -> Chart {
  even = original.evened()
  var turned = original
  for i in 0..original.drawings() {
    turned.move_tick(i, even.ticks[i] - (original.ticks[i] - even.ticks[i]) / 2)
  }

  turned
}

test "in every set shot, each mistake by itself gets just its own name" {
  original = reel[each(0..8)].original
  expect check_chart(original, original).score() == 100
  expect check_chart(turned_round(original), original).faults() == [:easing]
  expect check_chart(Chart(original.evened().ticks, original.edges), original).faults()
    == [:spacing]
  expect check_chart(Chart(original.ticks, original.evened().edges), original).faults() == [:holds]
}

// The claims cover only calls that return. Ticks are at least 1% apart, so no chart is larger.
test "the largest chart can be checked and scored" {
  ticks = List.filled_by(99, i => i + 1)
  ones = List.filled(100, 1)
  verdict = check_chart(Chart.written(ticks, [2] + ones), Chart.written(ticks, ones + [2]))
  expect verdict.faults() == [:holds] and verdict.score() == 99
}

test "every set shot can be checked with its ticks piled up at either key pose" {
  original = reel[each(0..8)].original
  goal = each(0, travel)
  var mine = original
  for drawing in 1..original.drawings() - 1 { mine.move_tick(drawing, goal) }
  expect check_chart(mine, original).score() < 100
}
