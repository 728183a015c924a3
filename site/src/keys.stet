// The keyboard's shortcuts.
import widgets/shortcuts { Command }
import ./desk { Showing }
import ./draft
import ./eye
import ./navigation
import ./round { Clip }

pub type Order =
  | pause_desk
  | show(Showing)
  | step(Int)
  | undo
  | redo
  | pause_eye
  | pick(Clip)
  | pause_draft
  | undo_draft
  | redo_draft

const for_watching: List<Command<Order>> = [
  Command { id: :pause_desk, label: "Play or pause", keys: "p" },
  Command { id: :show(:original), label: "Play the original", keys: "o" },
  Command { id: :show(:mine), label: "Play mine", keys: "m" },
]

const for_editing: List<Command<Order>> = [
  Command { id: :undo, label: "Undo", keys: "mod+z" },
  Command { id: :redo, label: "Redo", keys: "mod+shift+z" },
]

const for_reviewing: List<Command<Order>> = [
  Command { id: :show(:both), label: "Play both", keys: "b" },
  Command { id: :step(-1), label: "Previous frame", keys: "," },
  Command { id: :step(1), label: "Next frame", keys: "." },
]

const for_comparing: List<Command<Order>> = [
  Command { id: :pause_eye, label: "Play or pause", keys: "p" },
  Command { id: :pick(:first), label: "It's clip 1", keys: "1" },
  Command { id: :pick(:second), label: "It's clip 2", keys: "2" },
]

const for_timing: List<Command<Order>> = [
  Command { id: :pause_draft, label: "Play or pause", keys: "p" },
  Command { id: :undo_draft, label: "Undo", keys: "mod+z" },
  Command { id: :redo_draft, label: "Redo", keys: "mod+shift+z" },
]

// The shortcuts that work now.
pub live commands: List<Command<Order>> = match navigation.screen {
  :desk => for_watching + (if desk.is_handed_in { for_reviewing } else { for_editing })
  :eye => for_comparing
  :logbook => []
  :draft => for_timing
}

var listener = shortcuts.Listener()

pub fn press(event: KeyEvent) {
  order = @listener.press(event, @commands) else return
  match order {
    :pause_desk => desk.bench.toggle_playing()
    :show(showing) => desk.play_from_start(showing)
    :step(direction) => desk.bench.step_frame(direction)
    :undo => desk.bench.undo_change()
    :redo => desk.bench.redo_change()
    :pause_eye => eye.toggle_playing()
    :pick(clip) => eye.pick(clip)
    :pause_draft => draft.bench.toggle_playing()
    :undo_draft => draft.bench.undo_change()
    :redo_draft => draft.bench.redo_change()
  }
}
