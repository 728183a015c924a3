// The keyboard's shortcuts.
import widgets/shortcuts { Command }
import ./desk { Showing }
import ./draft
import ./eye
import ./navigation
import ./round { Clip }
import ./workbench { workbench }

// A tool acts on whichever screen is showing.
pub type Tool = pause | undo | redo | step(Int)
pub type Order = use(Tool) | show(Showing) | pick(Clip)

const for_playing: List<Command<Order>> = [
  Command { id: :use(:pause), label: "Play or pause", keys: "p" },
]

const for_watching: List<Command<Order>> = [
  Command { id: :show(:original), label: "Play the original", keys: "o" },
  Command { id: :show(:mine), label: "Play mine", keys: "m" },
]

const for_editing: List<Command<Order>> = [
  Command { id: :use(:undo), label: "Undo", keys: "mod+z" },
  Command { id: :use(:redo), label: "Redo", keys: "mod+shift+z" },
]

const for_reviewing: List<Command<Order>> = [
  Command { id: :show(:both), label: "Play both", keys: "b" },
  Command { id: :use(:step(-1)), label: "Previous frame", keys: "," },
  Command { id: :use(:step(1)), label: "Next frame", keys: "." },
]

const for_comparing: List<Command<Order>> = [
  Command { id: :pick(:first), label: "It's clip 1", keys: "1" },
  Command { id: :pick(:second), label: "It's clip 2", keys: "2" },
]

// The shortcuts that work now.
pub live commands: List<Command<Order>> = match navigation.screen {
  :desk =>
    for_playing + for_watching + (if desk.is_handed_in { for_reviewing } else { for_editing })
  :eye => for_playing + for_comparing
  :logbook => []
  :draft => for_playing + for_editing
}

var listener = shortcuts.Listener()

pub fn press(event: KeyEvent) {
  order = @listener.press(event, @commands) else return
  match order {
    :use(tool) => match navigation.screen {
      :desk => use_at(desk.bench, tool)
      :draft => use_at(draft.bench, tool)
      :eye => if tool == :pause { eye.toggle_playing() }
      :logbook => {}
    }
    :show(showing) => desk.play_from_start(showing)
    :pick(clip) => eye.pick(clip)
  }
}

fn use_at(bench: workbench, tool: Tool) {
  match tool {
    :pause => bench.toggle_playing()
    :undo => bench.undo_change()
    :redo => bench.redo_change()
    :step(direction) => bench.step_frame(direction)
  }
}
