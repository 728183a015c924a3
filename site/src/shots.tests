import ./marks
import ./samples { ease_of }
import ./surprise { surprise_shot }

// The checker's notes describe a shot by its ease, so that has to be true of its ticks.
fn has_its_ease(shot: Shot) -> Bool {
  gaps = marks.gaps(shot.original.ticks)
  (first, middle, last) = (gaps[0], gaps[gaps.size / 2], gaps[gaps.size - 1])
  match ease_of(shot) {
    :slow_out => first < middle < last
    :slow_in => last < middle < first
    :slow_ends => middle > max(first, last)
    :slow_middle => middle < min(first, last)
  }
}

expect reel.all(has_its_ease)
expect reel.map(shot => shot.original.frames()) == [24, 24, 24, 24, 24, 30, 30, 36]

// Scores are saved under a shot's title, so a new title would lose them, and a repeated one would
// share them.
test "each shot keeps a title of its own" {
  expect reel.map(shot => shot.title) + [surprise_shot(0).title] == [
    "Rolling to rest", "The big drum", "Come on in", "Paper balloon", "A sudden draft",
    "The softest beat", "Second thoughts", "Over the rooftops", "Surprise shot",
  ]
}

test "a surprise shot has the ease that it says" (seed: Int) {
  expect has_its_ease(surprise_shot(seed))
}
