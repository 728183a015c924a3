// The state of the apprentice's desk: their chart for each shot, and how the open one is played.
import storage
import ./attempt { Attempt }
import ./drawer { Drawer, first_name, new_surprise, note_opened }
import ./folder { key_prefix }
import ./navigation
import ./progress { Take }
import ./saved
import ./shots { Shot }
import ./waking
import ./workbench { workbench }

pub table Showing | label: Str {
  original        | "Original"
  mine            | "Mine"
  both            | "Both"
}

pub var drawer = Drawer.read()
pub var open_name = @drawer.last_opened()
pub live shot_index = @drawer.index_of(@open_name) else 0
live attempt = @drawer.folders[@shot_index].attempt

pub live bench = workbench(@attempt, navigation.screen == :desk, on.change: keep(value))
pub var showing = first_showing()

pub live all_shots = @drawer.folders.map(it => it.attempt.shot)
pub live shot = @attempt.shot
pub live verdict = @attempt.verdict()
pub live is_handed_in = @attempt.is_handed_in
live surprise_index = @drawer.surprise_index()

live other_tabs = storage.watch(key_prefix, on.outside_change: catch_up())
live wakings = waking.watch(on.wake: catch_up())

// A surprise has to be saved even if it's untouched, or the next visit would deal another.
task keep_the_surprise {
  run while not @drawer.folders[@surprise_index].was_ever_saved()

  @drawer.save(@surprise_index)
}

pub fn open_shot(index: Int) {
  if index == @shot_index { @bench.discard_so_far() } else { @bench.start_afresh() }
  @open_name = @drawer.folders[index].name
  note_opened(@open_name)
  present()
}

pub fn receive(studio_shot: Shot) {
  catch_up()
  open_shot(@drawer.add(studio_shot))
}

// After the set shots, or the studio shots, comes one surprise after another.
pub fn open_next_shot() {
  is_surprise = @shot.kind is :surprise(_, _)
  if is_surprise and @is_handed_in { keep(Attempt(new_surprise())) }
  is_last = @shot_index == @all_shots.size - 1
  open_shot(if is_surprise or is_last { @surprise_index } else { @shot_index + 1 })
}

fn keep(changed: Attempt) {
  if changed == @attempt { return }

  // Work on a shot that another tab has just replaced or removed mustn't bring it back.
  if @drawer.folders[@shot_index].has_lost_its_shot() { return catch_up() }
  @drawer.put(@shot_index, changed)
}

// Leaves the desk as it is on a first visit.
pub fn erase() {
  @drawer.erase()
  @open_name = first_name
  note_opened(@open_name)
  take_up_afresh()
}

pub fn remove(studio_shot: Shot) {
  @drawer.remove(studio_shot)
  @bench.start_afresh()
  open_shot(0)
}

// Another tab may have saved something sound there since, so this catches up first.
pub fn overwrite_damage() {
  catch_up()
  @drawer.overwrite_damage()
}

fn catch_up() {
  if @drawer.catch_up().has(@open_name) { take_up_afresh() }
}

// The open attempt has been replaced or removed.
fn take_up_afresh() {
  if @drawer.index_of(@open_name) is none { @open_name = first_name }
  @bench.start_afresh()
  @showing = first_showing()
  @bench.rewind()
}

pub fn hand_in() {
  @bench.keep_so_far()
  var changed = copy @attempt
  checked = changed.hand_in() else return
  keep(changed)
  saved.add_take(Take(changed.shot, checked))
  @bench.clear_history()
  present()
}

pub fn retake() {
  var changed = copy @attempt
  changed.take_back()
  keep(changed)
  present()
}

// On a phone, the buttons that lead here are far below the stage.
fn present() {
  cue(first_showing())
  Window.scroll_into_view("stage")
}

fn first_showing() -> Showing {
  if @attempt.is_handed_in { :both } else { :original }
}

pub fn cue(chosen: Showing) {
  @showing = chosen
  @bench.cue()
}

pub fn play_from_start(chosen: Showing) {
  @showing = chosen
  @bench.play_from_start()
}
