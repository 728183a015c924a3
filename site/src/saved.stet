// Keeps the apprentice's progress in the browser.
import storage
import ./progress { Progress, Take }
import ./quality { Quality }

live slot = storage.slot("progress", Progress {})

pub live so_far = @slot.value
pub live is_unreadable = @slot.is_unreadable

// A tab that's frozen isn't told what the others save.
task catch_up_on_waking {
  loop {
    await Window.wait_for(["visibilitychange"])
    @slot.read_again()
  }
}

pub fn add_take(handed_in: Take) { @slot.change(it => it.add_take(handed_in)) }

// This takes the answer and not the round's level, which another tab may just have changed.
pub fn add_answer(quality: Quality, is_right: Bool) {
  @slot.change(it => it.add_answer(quality, is_right))
}

// Moves a damaged logbook aside, so that the next visit doesn't report it again. The slot does that
// itself only when it saves something that isn't empty.
pub fn give_up_unreadable() {
  @slot.read_again()
  if not @slot.is_unreadable { return }
  _ = Storage.set(:local, "progress.unread", Storage.get(:local, "progress"))
  _ = Storage.set(:local, "progress", none)
  @slot.read_again()
}

pub fn erase() {
  give_up_unreadable()
  @slot.set(Progress {})
}
