// The state of the shot that a senior is timing. None of it is saved.
import unicode
import ./blank { blank, with_frames }
import ./navigation
import ./shots { Scene }
import ./timing { Timing }
import ./workbench { workbench }

pub var title = ""
pub var hint = ""
pub var scene = Scene.temari
var attempt = blank(24, 3)

pub live bench = workbench(@attempt, navigation.screen == :draft, on.change: @attempt = value)
pub live frames = @attempt.chart.frames()
pub live in_betweens = @attempt.chart.drawings() - 2

pub live timing = Timing {
  title: unicode.trim(@title),
  hint: unicode.trim(@hint),
  scene: @scene,
  chart: @attempt.chart,
}

// The frame that was showing may be past the new end. Undo can change the frames too.
task rewind_on_new_length {
  restart on @frames

  @bench.rewind()
}

pub fn set_title(typed: Str) { @title = typed }

pub fn set_hint(typed: Str) { @hint = typed }

pub fn set_scene(chosen: Scene) { @scene = chosen }

pub fn set_frames(chosen: Int) {
  if chosen != @frames { @bench.replace(with_frames(@attempt.chart, chosen)) }
}

pub fn set_in_betweens(chosen: Int) {
  if chosen != @in_betweens { @bench.replace(blank(@frames, chosen)) }
}
