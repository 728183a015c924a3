// The state of the apprentice's desk: their chart for each shot, and how the open one is played.
import ./attempt { Attempt }
import ./drawer
import ./navigation
import ./progress { Take }
import ./saved
import ./shots { Shot }
import ./workbench { workbench }

pub table Showing | label: Str {
  original        | "Original"
  mine            | "Mine"
  both            | "Both"
}

live folders = drawer.folders(on.outside_change: if value == @open_name { take_up_afresh() })
pub var open_name = drawer.last_opened(@folders.names)
pub live shot_index = @folders.names.find(@open_name) else 0
live attempt = @folders.attempts[@shot_index]

pub live bench = workbench(@attempt, navigation.screen == :desk, on.change: keep(value))
pub var showing = first_showing()

pub live all_shots = @folders.attempts.map(it => it.shot)
pub live shot = @attempt.shot
pub live verdict = @attempt.verdict()
pub live is_handed_in = @attempt.is_handed_in
pub live troubles = @folders.troubles

pub fn open_shot(index: Int) {
  if index == @shot_index { @bench.discard_so_far() } else { @bench.start_afresh() }
  @open_name = @folders.names[index]
  drawer.note_opened(@open_name)
  present()
}

pub fn receive(studio_shot: Shot) { open_shot(@folders.add(studio_shot)) }

// After the set shots, or the studio shots, comes one surprise after another.
pub fn open_next_shot() {
  is_surprise = @shot.kind is :surprise(_, _)
  if is_surprise and @is_handed_in { keep(Attempt(drawer.new_surprise())) }
  is_last = @shot_index == @all_shots.size - 1
  open_shot(if is_surprise or is_last { @folders.surprise_index } else { @shot_index + 1 })
}

fn keep(changed: Attempt) { @folders.put(@shot_index, changed) }

// Leaves the desk as it is on a first visit.
pub fn erase() {
  @folders.erase()
  @open_name = drawer.first_name
  drawer.note_opened(@open_name)
  take_up_afresh()
}

pub fn remove(studio_shot: Shot) {
  @folders.remove(studio_shot)
  @bench.start_afresh()
  open_shot(0)
}

pub fn overwrite_damage() { @folders.overwrite_damage() }

// The open attempt has been replaced or removed.
fn take_up_afresh() {
  if not @folders.names.has(@open_name) { @open_name = drawer.first_name }
  @bench.start_afresh()
  @showing = first_showing()
  @bench.rewind()
}

pub fn hand_in() {
  @bench.keep_so_far()
  var changed = copy @attempt
  checked = changed.hand_in() else return
  keep(changed)
  saved.add_take(Take(changed.shot, checked))
  @bench.clear_history()
  present()
}

pub fn retake() {
  var changed = copy @attempt
  changed.take_back()
  keep(changed)
  present()
}

// On a phone, the buttons that lead here are far below the stage.
fn present() {
  cue(first_showing())
  Window.scroll_into_view("stage")
}

fn first_showing() -> Showing {
  if @attempt.is_handed_in { :both } else { :original }
}

pub fn cue(chosen: Showing) {
  @showing = chosen
  @bench.cue()
}

pub fn play_from_start(chosen: Showing) {
  @showing = chosen
  @bench.play_from_start()
}
