test "each hold is rounded to the nearest frame, and an exact half rounds up" {
  expect stretched([4, 2, 2, 3, 7], 36) == [8, 4, 4, 6, 14]
  expect stretched([4, 2, 2, 3, 7], 12) == [3, 1, 1, 2, 5]
  expect stretched([6, 5, 1, 4, 8], 30) == [8, 6, 1, 5, 10]
  expect stretched([8, 4, 4, 4, 4, 4, 4, 4, 12], 12) == [2, 1, 1, 1, 1, 1, 1, 1, 3]
}

test "holds that round to too few frames or too many are mended where it shows least" {
  // The shares are 4.44, 2.22, 2.22, 3.33 and 7.78, which round to 19 frames.
  expect stretched([4, 2, 2, 3, 7], 20) == [5, 2, 2, 3, 8]

  // The shares are 3.56, 1.78, 1.78, 2.67 and 6.22, which round to 17.
  expect stretched([4, 2, 2, 3, 7], 16) == [3, 2, 2, 3, 6]
}

test "on a tie, the latest drawing gains or gives up the frame" {
  expect stretched([4, 4, 4], 13) == [4, 4, 5]
  expect stretched([3, 3, 3, 3, 4], 24) == [5, 5, 4, 4, 6]
}

test "no drawing is squeezed out" {
  // Here the rounded holds would add up, as 6, 0 and 6.
  expect stretched([23, 1, 24], 12) == [5, 1, 6]
  expect stretched([40, 1, 1, 1, 1, 1, 1, 1, 1], 12) == [4, 1, 1, 1, 1, 1, 1, 1, 1]
}

// Deals out the frames one at a time, each to the drawing that's owed the most. There's no rounding
// in this, and it may break a tie another way.
fn dealt(holds: [Int], frames: Int) -> List<Int> {
  var given = List.filled(holds.size, 1)
  for _ in holds.size..frames {
    owed = List.filled_by(holds.size, i => holds[i] * frames - given[i] * holds.sum())
    given[owed.find_where(it => it == owed.max()) else panic("there are no holds")] += 1
  }

  given
}

fn misses(holds: [Int], fitted: [Int]) -> List<Int> {
  List.filled_by(holds.size, i => fitted[i] * holds.sum() - holds[i] * fitted.sum()).sorted()
}

type Cut = Int where 1 <= it <= 47
type Length = Int where 12 <= it <= 48

test "at every length, the holds are as close as dealing out the frames makes them" (
  cuts: List<Cut>,
  old_frames: Length,
) {
  inner = cuts[..min(cuts.size, 8)].map(cut => cut % old_frames)
  edges = ([0, Int(old_frames)] + inner).sorted()
  holds = List.filled_by(edges.size - 1, i => edges[i + 1] - edges[i]).filter(hold => hold > 0)
  for frames in 12..=48 {
    fitted = stretched(holds, frames)
    expect fitted.sum() == frames and fitted.all(hold => hold >= 1)
    expect misses(holds, fitted) == misses(holds, dealt(holds, frames))

    rounded =
      holds.map(hold => (F64(hold * frames) / F64(old_frames)).round().to_int_clamped(0, 48))
    if rounded.sum() == frames and not rounded.has(0) { expect fitted == rounded }
  }
}
