// Keeps the apprentice's progress in the browser.
import storage
import ./progress { Progress, Take }
import ./quality { Quality }
import ./staircase { Staircase }

live slot = storage.slot("progress", Progress {})

pub live so_far = @slot.value

pub fn add_take(handed_in: Take) { @slot.change(it => it.takes.push(handed_in)) }

pub fn set_staircase(quality: Quality, staircase: Staircase) {
  @slot.change(it => it.staircase(quality) = staircase)
}

pub fn erase() { @slot.set(Progress {}) }
