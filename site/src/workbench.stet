// The tools for working on a chart: dragging, Undo and the film that plays beside it.
import extra/undo { History }
import ./attempt { Attempt, Change }
import ./projector { Speed }

// A mark on the chart, and what's holding it. An edge's Divider tells pointers apart by itself.
pub type Grip = tick(drawing: Int, pointer: Int) | edge(drawing: Int)

// `start` is where the mark was picked up, on the chart, and `start_x` is where the pointer was.
// `change` is only laid over the attempt. So neighbors that it has pushed aside spring back, and
// it's a single step to undo.
pub data Drag { grip: Grip, start: Int, start_x: F64, change: Change? = none }

// Its owner keeps the attempt, and `on.change` gives them each new one.
pub helper workbench(attempt: Attempt, is_on_screen: Bool, on.change: Attempt) {
  var history = History<Attempt>.new()

  // There's one drag at a time, and it ends in one of two ways: `drop` keeps its change, and
  // `call_off` throws that away. Until then, the mark follows the pointer.
  pub var drag: Drag? = none

  pub var speed = Speed.full
  pub var has_onion_skin = true

  pub live chart = with_drag(attempt, @drag?.change).chart
  pub live original = attempt.shot.original
  pub live is_handed_in = attempt.is_handed_in
  pub live can_undo = @history.can_undo()
  pub live can_redo = @history.can_redo()

  live film = projector.projector(@original.frames(), @speed, is_on_screen)

  pub live frame = @film.frame
  pub live is_playing = @film.is_playing

  // This takes over from any other drag, and keeps what that has done.
  pub fn pick_up(grip: Grip, start_x: F64 = 0.0) {
    start = match grip {
      :tick(drawing, _) => @chart.ticks[drawing]
      :edge(drawing) => @chart.edges[drawing]
    }

    earlier = copy @drag
    @drag = Drag { grip, start, start_x }
    if earlier?.change is some(change) { make(change) }
  }

  // `distance` is from where the mark was picked up.
  pub fn move(grip: Grip, distance: Int) {
    if edit @drag is some(held) and held.grip == grip {
      held.change = match grip {
        :tick(drawing, _) => :move_tick(drawing, held.start + distance)
        :edge(drawing) => :move_edge(drawing, held.start + distance)
      }
    }
  }

  pub fn drop(grip: Grip) {
    if @drag?.grip != grip { return }
    keep_so_far()
    @drag = none
  }

  pub fn call_off() { @drag = none }

  // A mark that has left the screen never hears its pointer come up.
  task call_off_on_leaving {
    run while not is_on_screen

    call_off()
  }

  // These two don't end the drag. They're for a key that's pressed while the mark is still held.
  pub fn keep_so_far() {
    if @drag?.change is some(change) { make(change) }
  }

  pub fn discard_so_far() {
    if edit @drag is some(held) { held.change = none }
  }

  pub fn make(change: Change) {
    discard_so_far()
    var changed = copy attempt
    @history.change(edit changed, it => it.apply(change))
    on.change(changed)
  }

  // For when the owner is about to change the attempt itself, so that Undo can take that back.
  pub fn begin_step() {
    call_off()
    @history.record(attempt)
  }

  pub fn undo_change() {
    call_off()
    var changed = copy attempt
    @history.undo(edit changed)
    on.change(changed)
  }

  pub fn redo_change() {
    call_off()
    var changed = copy attempt
    @history.redo(edit changed)
    on.change(changed)
  }

  pub fn clear_history() { @history.clear() }

  // For when the owner has put another attempt in this one's place, which neither Undo nor a drag
  // may overwrite.
  pub fn start_afresh() {
    call_off()
    clear_history()
  }

  pub fn cue() { @film.cue() }

  pub fn rewind() { @film.rewind() }

  pub fn play_from_start() { @film.play_from_start() }

  // Pauses on the next frame or the one before, going round at the ends.
  pub fn step_frame(direction: Int) {
    @film.pause_at(if @frame < 0 { 0 } else { (@frame + direction).floor_mod(@chart.frames()) })
  }

  pub fn toggle_playing() { @film.toggle_playing() }

  pub fn toggle_onion_skin() { @has_onion_skin = not @has_onion_skin }

  pub fn set_speed(chosen: Speed) { @speed = chosen }
}

fn with_drag(take shown: Attempt, dragged: Change?) -> Attempt {
  if dragged is some(change) { shown.apply(change) }
  shown
}
