// Fits a chart's holds to another number of frames, in the same proportions.

// Each hold is rounded to the nearest frame. Only if that would lose a drawing, or miss the total,
// do any differ, and then it's those that are left closest to their exact shares.
pub fn stretched(holds: [Int], frames: Int) -> List<Int> {
  require 0 < holds.size <= frames and holds.all(hold => hold >= 1)
  claim result.size == holds.size and result.sum() == frames
  claim every hold in result { hold >= 1 }
  claim every rounded: List<Int> {
    if is_rounding(rounded, holds, frames) { result == rounded }
  }

  claim if frames == holds.sum() { result == holds }
  claim is_closest(result, holds, frames)

  // A drawing that was held longer than another is never held shorter.
  claim every i in 0..holds.size {
    every j in 0..holds.size {
      if holds[i] > holds[j] { result[i] >= result[j] }
    }
  }

  old_frames = holds.sum()
  var fitted = holds.map(hold => max(1, (2 * hold * frames + old_frames) / (2 * old_frames)))
  while fitted.sum() != frames {
    step = if fitted.sum() < frames { 1 } else { -1 }
    fitted[best_to_change(holds, fitted, frames, step)] += step
  }

  fitted
}

// The drawing whose exact share lies furthest in the step's direction, of those that would still
// have a frame. It's the latest on a tie.
fn best_to_change(holds: [Int], fitted: [Int], frames: Int, step: Int) -> Int {
  old_frames = holds.sum()
  drawings = List.filled_by(holds.size, i => i).filter(i => fitted[i] + step >= 1)
  drawings.max_by(i => (step * (holds[i] * frames - fitted[i] * old_frames), i))
    else panic("there are at least as many frames as drawings")
}

// How far a hold is above its exact share of the frames. It's multiplied by the old number of
// frames, so that it needs no rounding.
spec fn excess(fitted: [Int], holds: [Int], frames: Int, drawing: Int) -> Int {
  fitted[drawing] * holds.sum() - holds[drawing] * frames
}

// Whether these are the shares, each rounded to the nearest frame with a half going up, and they
// make a whole chart just as they are.
spec fn is_rounding(fitted: [Int], holds: [Int], frames: Int) -> Bool {
  fitted.size == holds.size and fitted.sum() == frames and every i in 0..holds.size {
    fitted[i] >= 1 and -holds.sum() < 2 * excess(fitted, holds, frames, i) <= holds.sum()
  }
}

// Whether no drawing could pass a frame to another, and leave the two closer to their shares.
spec fn is_closest(fitted: [Int], holds: [Int], frames: Int) -> Bool {
  every from in 0..holds.size {
    every to in 0..holds.size {
      fitted[from] == 1
        or excess(fitted, holds, frames, from) - excess(fitted, holds, frames, to) <= holds.sum()
    }
  }
}
