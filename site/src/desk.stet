// The state of the apprentice's desk: their chart for each shot, and how the open one is played.
import extra/undo { History }
import ./attempt { Attempt, Change }
import ./drawer { surprise_index }
import ./navigation
import ./progress { Take }
import ./projector { Speed }
import ./saved
import ./shots { Shot }

pub table Showing | label: Str {
  original        | "Original"
  mine            | "Mine"
  both            | "Both"
}

// Something on the chart that can be dragged.
pub type Mark = tick(drawing: Int) | edge(drawing: Int)

live folders = drawer.folders(on.outside_change: if value == @open_name { take_up_afresh() })
var history = History<Attempt>.new()
pub var open_name = drawer.last_opened(@folders.names)
pub live shot_index = @folders.names.find(@open_name) else 0
live attempt = @folders.attempts[@shot_index]

// A drag is only laid over the attempt until it's dropped. So neighbors that it has pushed aside
// spring back, and it's a single step to undo.
var dragged: Change? = none

// There's one drag at a time, so only the mark that was picked up last can be moved or dropped.
var last_picked_up: Mark? = none

pub var speed = Speed.full
pub var showing = first_showing()
pub var has_onion_skin = true

live current = with_drag(@attempt)
pub live all_shots = @folders.attempts.map(it => it.shot)
pub live shot = @current.shot
pub live chart = @current.chart
pub live verdict = @current.verdict()
pub live is_handed_in = @current.is_handed_in
pub live can_undo = @history.can_undo()
pub live can_redo = @history.can_redo()
pub live unreadable_titles = @folders.unreadable_titles
pub live has_lost_shot = @folders.has_lost_shot
pub live has_unsaved = @folders.has_unsaved
pub live has_unsaved_shot = @folders.has_unsaved_shot

live film = projector.projector(@shot.original.frames(), @speed, navigation.screen == :desk)

pub live frame = @film.frame
pub live is_playing = @film.is_playing

pub fn open_shot(index: Int) {
  cancel_drag()
  if index != @shot_index { @history.clear() }
  @open_name = @folders.names[index]
  drawer.note_opened(@open_name)
  present()
}

pub fn receive(studio_shot: Shot) { open_shot(@folders.add(studio_shot)) }

// After the set shots, or the studio shots, comes one surprise after another.
pub fn open_next_shot() {
  if @shot_index == surprise_index and @is_handed_in { keep(drawer.new_surprise()) }
  is_last = @shot_index == surprise_index or @shot_index == @folders.names.size - 1
  open_shot(if is_last { surprise_index } else { @shot_index + 1 })
}

fn keep(changed: Attempt) { @folders.put(@shot_index, changed) }

// Leaves the desk as it is on a first visit.
pub fn erase() {
  @folders.erase()
  @open_name = drawer.first_name
  drawer.note_opened(@open_name)
  take_up_afresh()
}

pub fn remove(studio_shot: Shot) {
  @folders.remove(studio_shot)
  @history.clear()
  open_shot(0)
}

pub fn give_up_unreadable() { @folders.give_up_unreadable() }

// The open attempt has been replaced or removed, so neither Undo nor a drag may bring back the old one.
fn take_up_afresh() {
  if not @folders.names.has(@open_name) { @open_name = drawer.first_name }
  cancel_drag()
  @last_picked_up = none
  @history.clear()
  @showing = first_showing()
  @film.rewind()
}

pub fn hand_in() {
  finish_drag()
  var changed = copy @attempt
  checked = changed.hand_in() else return
  keep(changed)
  saved.add_take(Take(changed.shot, checked))
  @history.clear()
  present()
}

pub fn retake() {
  var changed = copy @attempt
  changed.take_back()
  keep(changed)
  present()
}

// On a phone, the buttons that lead here are far below the stage.
fn present() {
  cue(first_showing())
  Window.scroll_into_view("stage")
}

fn first_showing() -> Showing {
  if @attempt.is_handed_in { :both } else { :original }
}

fn with_drag(take shown: Attempt) -> Attempt {
  if @dragged is some(change) { shown.apply(change) }
  shown
}

pub fn pick_up(mark: Mark) {
  finish_drag()
  @last_picked_up = mark
}

pub fn drag(mark: Mark, place: Int) {
  if @last_picked_up != mark { return }
  @dragged = match mark {
    :tick(drawing) => :move_tick(drawing, place)
    :edge(drawing) => :move_edge(drawing, place)
  }
}

pub fn drop(mark: Mark) {
  if @last_picked_up == mark { finish_drag() }
}

pub fn cancel_drag() { @dragged = none }

fn finish_drag() {
  if @dragged is some(change) { make(change) }
}

pub fn make(change: Change) {
  cancel_drag()
  var changed = copy @attempt
  @history.change(edit changed, it => it.apply(change))
  keep(changed)
}

pub fn undo_change() {
  cancel_drag()
  var changed = copy @attempt
  @history.undo(edit changed)
  keep(changed)
}

pub fn redo_change() {
  cancel_drag()
  var changed = copy @attempt
  @history.redo(edit changed)
  keep(changed)
}

pub fn cue(chosen: Showing) {
  @showing = chosen
  @film.cue()
}

pub fn play_from_start(chosen: Showing) {
  @showing = chosen
  @film.play_from_start()
}

// Pauses on the next frame or the one before, going round at the ends.
pub fn step_frame(direction: Int) {
  @film.pause_at(if @frame < 0 { 0 } else { (@frame + direction).floor_mod(@chart.frames()) })
}

pub fn toggle_playing() { @film.toggle_playing() }

pub fn toggle_onion_skin() { @has_onion_skin = not @has_onion_skin }

pub fn set_speed(chosen: Speed) { @speed = chosen }
