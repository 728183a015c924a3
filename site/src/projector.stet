// Counts frames at the rate of film, whatever the rate of the screen.
const frames_a_second = 24.0

// Each showing follows a pause of this many frames, whose numbers are negative.
pub const leader = 12

pub table Speed | label: Str   | rate: F64 {
  full          | "Full speed" | 1.0
  half          | "½"          | 0.5
  quarter       | "¼"          | 0.25
}

fn prefers_less_motion() -> Bool { Window.matches_media("(prefers-reduced-motion: reduce)") }

// For someone who prefers less motion, only `toggle_playing` and `play_from_start` start the film.
// So those are for Play, and for the shortcuts that say that they play.
pub helper projector(frames: Int, speed: Speed, is_on_screen: Bool) {
  pub var frame: Int = -leader
  pub var is_playing = not prefers_less_motion()

  pub fn toggle_playing() { @is_playing = not @is_playing }

  pub fn play_from_start() {
    @frame = -leader
    @is_playing = true
  }

  // Goes back to the start, and plays unless less motion is preferred.
  pub fn cue() {
    @is_playing = true
    rewind()
  }

  // Like `cue`, but a film that's paused stays paused.
  pub fn rewind() {
    @frame = -leader
    if prefers_less_motion() { @is_playing = false }
  }

  pub fn pause_at(wanted: Int) {
    @frame = wanted
    @is_playing = false
  }

  // A film that was left playing would start by itself when its screen came back.
  task wait_to_be_asked {
    run while is_on_screen

    if @is_playing and prefers_less_motion() { rewind() }
  }

  task roll {
    run while @is_playing and is_on_screen

    // Starting a little way into a frame keeps the changes clear of a 60 Hz screen's refreshes,
    // where a rounding error would make equal holds look unequal.
    var owed = 0.1
    var last_time = await Window.next_frame()
    loop {
      now = await Window.next_frame()

      // A hidden tab gets no frames, so a long gap counts as a short one. The pause is never
      // slowed.
      rate = if @frame < 0 { 1.0 } else { speed.rate }
      owed += min(now - last_time, 100.0) / 1000.0 * frames_a_second * rate
      last_time = now
      while owed >= 1.0 {
        owed -= 1.0
        @frame = if @frame + 1 < frames { @frame + 1 } else { -leader }
      }
    }
  }
}
