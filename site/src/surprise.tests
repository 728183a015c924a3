import ./checker { check_chart }
import ./marks

test "a surprise shot has steps that can be seen, and even spacing never passes it" (seed: Int) {
  original = surprise_shot(seed).original
  expect marks.gaps(original.ticks).all(gap => gap >= 40)
  expect original.frames() % 6 == 0
  expect check_chart(original.evened(), original).finds(:spacing)
}

// An untouched chart is rounded to whole percents, so it can be a little uneven itself.
test "an untouched chart is too even on thousands of surprise shots" {
  for seed in 0..5000 {
    original = surprise_shot(seed).original
    expect check_chart(original.evened(), original).finds(:spacing)
  }
}
