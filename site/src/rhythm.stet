// Fits a chart's holds to another number of frames, in the same proportions.

// Each hold is rounded to the nearest frame. Only if that would lose a drawing, or miss the total,
// do any differ, and then it's those that are left closest to their exact shares.
pub fn stretched(holds: [Int], frames: Int) -> List<Int> {
  require 0 < holds.size <= frames and holds.all(hold => hold >= 1)

  old_frames = holds.sum()
  var fitted = holds.map(hold => max(1, (2 * hold * frames + old_frames) / (2 * old_frames)))
  while fitted.sum() != frames {
    step = if fitted.sum() < frames { 1 } else { -1 }
    fitted[best_to_change(holds, fitted, frames, step)] += step
  }

  fitted
}

// The drawing whose exact share lies furthest in the step's direction, of those that would still
// have a frame. It's the latest on a tie.
fn best_to_change(holds: [Int], fitted: [Int], frames: Int, step: Int) -> Int {
  old_frames = holds.sum()
  List
      .filled_by(holds.size, i => i)
      .filter(i => fitted[i] + step >= 1)
      .max_by(i => (step * (holds[i] * frames - fitted[i] * old_frames), i))
    else panic("there are at least as many frames as drawings")
}
