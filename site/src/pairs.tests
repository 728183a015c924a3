import ./marks

test "an easing pair takes the same steps in opposite orders" (level: Level, late: MiddleDrawing) {
  pair = Pair(:easing, level, late)
  steps = marks.gaps(pair.other.ticks)
  expect steps == steps.sorted()
  expect marks.gaps(pair.wanted.ticks) == steps.reversed()
}

test "a spacing pair has one even motion, and one that swells in the middle" {
  pair = Pair(:spacing, 2, 5)
  expect marks.gaps(pair.wanted.ticks) == List.filled(10, 100)
  expect marks.gaps(pair.other.ticks) == [40, 70, 100, 130, 160, 160, 130, 100, 70, 40]
}

test "a holds pair has one drawing that's held too long, at key pose B's expense" {
  pair = Pair(:holds, 2, 3)
  expect pair.wanted.holds() == [6, 2, 2, 6, 2, 2, 2, 2, 2, 2, 6]
  expect pair.other.holds() == [6, 2, 2, 2, 2, 2, 2, 2, 2, 2, 10]
  expect Pair(:holds, 8, 7).wanted.holds() == [6, 4, 4, 4, 4, 4, 4, 5, 4, 4, 9]
}

// The claims cover only calls that return, and there are few enough pairs to try them all.
test "every pair can be made" {
  pair = Pair(Quality.all[each(0..3)], each(1..=8), each(3..=7))
  expect pair.wanted != pair.other
}
