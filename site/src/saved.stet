// Keeps the apprentice's progress in the browser.
import json
import storage
import ./progress { Progress, Take }
import ./quality { Quality }

const key = "progress"

live slot = storage.slot(key, Progress {})

// Whether the last try at setting a damaged logbook aside left it where it was.
var was_left = false

pub live so_far = @slot.value

// The slot stops reading while it has a change that it couldn't save.
pub live is_unreadable = if @slot.has_failed { @was_left } else { @slot.is_unreadable }
pub live is_stuck = @is_unreadable and @was_left

// A tab that's frozen isn't told what the others save.
task catch_up_on_waking {
  loop {
    await Window.wait_for(["visibilitychange"])
    @slot.read_again()
  }
}

pub fn add_take(handed_in: Take) { change(it => it.add_take(handed_in)) }

// This takes the answer and not the round's level, which another tab may just have changed.
pub fn add_answer(quality: Quality, is_right: Bool) {
  change(it => it.add_answer(quality, is_right))
}

// The slot sets a damaged logbook aside before it saves a change, and fails if it can't.
fn change(make_change: pure fn(edit Progress)) {
  @slot.change(make_change)
  @was_left = @slot.has_failed and damaged_text() is not none
}

// Moves a damaged logbook aside, so that the next visit doesn't report it again.
pub fn give_up_unreadable() {
  @was_left = false
  if damaged_text() is some(text) {
    @was_left = not (Storage.set(:local, key_aside(text), text) and Storage.set(:local, key, none))

    // Once its key has changed under an unsaved change, the slot saves nothing until it's `set`.
    if @slot.has_failed and not @was_left { @slot.set(@so_far) }
  }

  @slot.read_again()
}

pub fn erase() {
  give_up_unreadable()
  @slot.set(Progress {})
}

fn damaged_text() -> Text? {
  text = try Storage.get(:local, key)
  if json.try_decode<Progress>(text) is none { text } else { none }
}

// The first key that holds no other text. They're numbered as the slot numbers them.
fn key_aside(text: Str) -> Text {
  var aside = "{key}.unread", number = 1
  while Storage.get(:local, aside) is some(other) and other != text {
    number += 1
    aside = "{key}.unread.{number}"
  }

  aside
}
