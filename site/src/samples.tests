// The studio shot that many tests use, and ways to hand a shot out or ask about it.
import ./chart { Chart }
import ./link { code_for, shot_in }
import ./shots { Ease, Shot }
import ./timing { Timing }

pub const cut_12 = Timing {
  title: "Cut 12",
  hint: "Mind the wrist.",
  scene: :drum,
  chart: Chart.written([50, 75, 88], [4, 2, 2, 3, 7]),
}

pub fn code_of(timing: Timing) -> Text { code_for(timing) else panic("it has no link") }

pub fn received(timing: Timing) -> Shot { shot_in(code_of(timing)) else panic("it wasn't read") }

pub fn link_to(timing: Timing) -> Text { "/#{code_of(timing)}" }

pub fn ease_of(shot: Shot) -> Ease {
  match shot.kind {
    :set(ease) | :surprise(ease, _) => ease
    else => panic("it has no ease")
  }
}
