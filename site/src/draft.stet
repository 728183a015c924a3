// The state of the shot that a senior is timing. None of it is saved.
import unicode
import ./attempt { Attempt }
import ./blank { as_draft, blank, with_frames }
import ./chart { Chart }
import ./navigation
import ./shots { Scene }
import ./timing { Timing }
import ./workbench { workbench }

pub var title = ""
pub var hint = ""
pub var scene = Scene.temari
var attempt = as_draft(blank(24, 3))

// Changes of the frames in a row are all worked from the chart before the first, so that rounding
// doesn't pile up.
var row_start: Chart? = none

pub live bench = workbench(@attempt, navigation.screen == :draft, on.change: keep(value))
pub live frames = @attempt.chart.frames()
pub live in_betweens = @attempt.chart.drawings() - 2

pub live timing = Timing {
  title: unicode.trim(@title),
  hint: unicode.trim(@hint),
  scene: @scene,
  chart: @attempt.chart,
}

// The frame that was showing may be past the new end. Undo can change the frames too.
task rewind_on_new_length {
  restart on @frames

  @bench.rewind()
}

// The bench also reports what changed nothing, such as a tick that was put back where it was.
fn keep(changed: Attempt) {
  if changed.chart != @attempt.chart { @row_start = none }
  @attempt = changed
}

pub fn set_title(typed: Str) { @title = typed }

pub fn set_hint(typed: Str) { @hint = typed }

pub fn set_scene(chosen: Scene) { @scene = chosen }

pub fn set_frames(chosen: Int) {
  if chosen == @frames { return }
  start = @row_start else @attempt.chart
  resize(with_frames(start, chosen), row_start: start)
}

pub fn set_in_betweens(chosen: Int) {
  if chosen != @in_betweens { resize(blank(@frames, chosen), row_start: none) }
}

fn resize(chart: Chart, row_start: Chart?) {
  @bench.begin_step()
  @attempt = as_draft(chart)
  @row_start = row_start
}
