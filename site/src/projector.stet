// Counts frames at the rate of film, whatever the rate of the screen.
const frames_a_second = 24.0

// Each showing follows a pause of this many frames, whose numbers are negative.
pub const leader = 12

pub table Speed | label: Str   | rate: F64 {
  full          | "Full speed" | 1.0
  half          | "½"          | 0.5
  quarter       | "¼"          | 0.25
}

pub helper projector(frames: Int, speed: Speed, is_running: Bool) {
  pub var frame: Int = -leader

  pub fn rewind() { @frame = -leader }

  pub fn go_to(wanted: Int) { @frame = wanted }

  task roll {
    run while is_running

    // Starting a little way into a frame keeps the changes clear of a 60 Hz screen's refreshes,
    // where a rounding error would make equal holds look unequal.
    var owed = 0.1
    var last_time = await Window.next_frame()
    loop {
      now = await Window.next_frame()

      // A hidden tab gets no frames, so a long gap counts as a short one. The pause is never
      // slowed.
      rate = if @frame < 0 { 1.0 } else { speed.rate }
      owed += min(now - last_time, 100.0) / 1000.0 * frames_a_second * rate
      last_time = now
      while owed >= 1.0 {
        owed -= 1.0
        @frame = if @frame + 1 < frames { @frame + 1 } else { -leader }
      }
    }
  }
}
