// The tools for working on a chart: dragging, Undo and the film that plays beside it.
import extra/undo { History }
import ./attempt { Attempt, Change }
import ./projector { Speed }

// Something on the chart that can be dragged.
pub type Mark = tick(drawing: Int) | edge(drawing: Int)

// Its owner keeps the attempt, and `on.change` gives them each new one.
pub helper workbench(attempt: Attempt, is_on_screen: Bool, on.change: Attempt) {
  var history = History<Attempt>.new()

  // A drag is only laid over the attempt until it's dropped. So neighbors that it has pushed aside
  // spring back, and it's a single step to undo.
  var dragged: Change? = none

  // There's one drag at a time, so only the mark that was picked up last can be moved or dropped.
  var last_picked_up: Mark? = none

  pub var speed = Speed.full
  pub var has_onion_skin = true

  pub live chart = with_drag(attempt, @dragged).chart
  pub live original = attempt.shot.original
  pub live is_handed_in = attempt.is_handed_in
  pub live can_undo = @history.can_undo()
  pub live can_redo = @history.can_redo()

  live film = projector.projector(@original.frames(), @speed, is_on_screen)

  pub live frame = @film.frame
  pub live is_playing = @film.is_playing

  pub fn pick_up(mark: Mark) {
    finish_drag()
    @last_picked_up = mark
  }

  pub fn drag(mark: Mark, place: Int) {
    if @last_picked_up != mark { return }
    @dragged = match mark {
      :tick(drawing) => :move_tick(drawing, place)
      :edge(drawing) => :move_edge(drawing, place)
    }
  }

  pub fn drop(mark: Mark) {
    if @last_picked_up == mark { finish_drag() }
  }

  pub fn cancel_drag() { @dragged = none }

  // Unlike `cancel_drag`, this also ignores the pointer from now on.
  pub fn let_go() {
    cancel_drag()
    @last_picked_up = none
  }

  pub fn finish_drag() {
    if @dragged is some(change) { make(change) }
  }

  pub fn make(change: Change) {
    cancel_drag()
    var changed = copy attempt
    @history.change(edit changed, it => it.apply(change))
    on.change(changed)
  }

  // Puts another attempt on the bench, as one step to undo.
  pub fn replace(changed: Attempt) {
    let_go()
    @history.record(attempt)
    on.change(changed)
  }

  pub fn undo_change() {
    let_go()
    var changed = copy attempt
    @history.undo(edit changed)
    on.change(changed)
  }

  pub fn redo_change() {
    let_go()
    var changed = copy attempt
    @history.redo(edit changed)
    on.change(changed)
  }

  pub fn clear_history() { @history.clear() }

  pub fn cue() { @film.cue() }

  pub fn rewind() { @film.rewind() }

  pub fn play_from_start() { @film.play_from_start() }

  // Pauses on the next frame or the one before, going round at the ends.
  pub fn step_frame(direction: Int) {
    @film.pause_at(if @frame < 0 { 0 } else { (@frame + direction).floor_mod(@chart.frames()) })
  }

  pub fn toggle_playing() { @film.toggle_playing() }

  pub fn toggle_onion_skin() { @has_onion_skin = not @has_onion_skin }

  pub fn set_speed(chosen: Speed) { @speed = chosen }
}

fn with_drag(take shown: Attempt, dragged: Change?) -> Attempt {
  if dragged is some(change) { shown.apply(change) }
  shown
}
