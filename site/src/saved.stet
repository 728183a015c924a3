// Keeps the apprentice's progress in the browser.
import json
import storage
import ./progress { Progress, Take }
import ./quality { Quality }
import ./trouble { Trouble }
import ./waking

const key = "progress"

live slot = storage.slot(key, Progress {})
live wakings = waking.watch(on.wake: @slot.read_again())

// Whether the last try at setting a damaged logbook aside left it where it was.
var was_left = false

pub live so_far = @slot.value
pub live troubles = troubles_when(@slot.has_failed, @slot.is_unreadable, @was_left)

// The slot stops reading while it has a change that it couldn't save, so `is_unreadable` may then
// be out of date. It has a notice of its own for that save.
table troubles_when(has_failed: Bool, is_unreadable: Bool, is_left: Bool) -> List<Trouble> {
  false | false | _     => []
  false | true  | false => [:unreadable_logbook]
  true  | _     | false => []
  _     | _     | true  => [:unreadable_logbook, :logbook_not_set_aside]
}

pub fn add_take(handed_in: Take) { change(it => it.add_take(handed_in)) }

// This takes the answer and not the round's level, which another tab may just have changed.
pub fn add_answer(quality: Quality, is_right: Bool) {
  change(it => it.add_answer(quality, is_right))
}

// The slot sets a damaged logbook aside before it saves a change, and fails if it can't.
fn change(make_change: pure fn(edit Progress)) {
  @slot.change(make_change)
  @was_left = @slot.has_failed and damaged_text() is not none
}

// Moves a damaged logbook's text to a key of its own, so that the next visit doesn't report it
// again.
pub fn set_damage_aside() {
  @was_left = false
  if damaged_text() is some(text) {
    @was_left = not (Storage.set(:local, key_aside(text), text) and Storage.set(:local, key, none))

    // Once its key has changed under an unsaved change, the slot saves nothing until it's `set`.
    if @slot.has_failed and not @was_left { @slot.set(@so_far) }
  }

  @slot.read_again()
}

pub fn erase() {
  set_damage_aside()
  @slot.set(Progress {})
}

fn damaged_text() -> Text? {
  text = try Storage.get(:local, key)
  if json.try_decode<Progress>(text) is none { text } else { none }
}

// The first key that holds no other text. They're numbered as the slot numbers them.
fn key_aside(text: Str) -> Text {
  var aside = "{key}.unread", number = 1
  while Storage.get(:local, aside) is some(other) and other != text {
    number += 1
    aside = "{key}.unread.{number}"
  }

  aside
}
