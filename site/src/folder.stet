// Keeps the attempt at one shot in the browser. Each folder has a key of its own, so that neither
// work on one nor damage to it can reach another.
import ./attempt { Attempt }
import ./sheet
import ./shots { Shot }
import ./trouble { Trouble }

pub const key_prefix = "desk/"

pub fn saved_names() -> List<Text> {
  Storage.keys(:local).filter_map(key => key.strip_prefix(key_prefix).map(name => "{name}"))
}

pub fn saved_text(name: Str) -> Text? { Storage.get(:local, "{key_prefix}{name}") }

pub fn discard(name: Str) { _ = Storage.set(:local, "{key_prefix}{name}", none) }

// `text` is what its key held when this tab last looked.
pub type Folder {
  pub readonly name: Text,
  pub readonly attempt: Attempt,
  pub readonly trouble: Trouble? = none,
  text: Text? = none,
}

// The shot starts afresh if nothing is saved under the name, or that can't be read.
pub fn Folder.read(name: Str, shot: Shot) -> Folder {
  text = saved_text(name) else return Folder { name, attempt: Attempt(shot) }
  match sheet.from_text(shot, text) {
    some(attempt) => Folder { name, attempt, text }
    none => Folder { name, attempt: Attempt(shot), text, trouble: :unreadable_chart(shot.title) }
  }
}

pub fn Folder.is_studio(self) -> Bool { @attempt.shot.kind is :studio(_) }

pub fn Folder.was_ever_saved(self) -> Bool { @text is not none }

// Whether another tab has changed it since this one last looked.
pub fn Folder.is_stale(self) -> Bool { saved_text(@name) != @text }

// Whether another tab has replaced or removed its shot, and not just changed its chart.
pub fn Folder.has_lost_its_shot(self) -> Bool {
  latest = saved_text(@name)
  if latest == @text { return false }
  match @attempt.shot.kind {
    :surprise(_, _) => latest.map(text => sheet.surprise_in(text)) != @attempt.shot
    :studio(_) => latest is none
    :set(_) | :draft => false
  }
}

pub fn Folder.put(edit self, attempt: Attempt) {
  @attempt = attempt
  @save()
}

pub fn Folder.save(edit self) {
  text = sheet.to_text(@attempt)
  if Storage.set(:local, "{key_prefix}{@name}", text) {
    @text = text
    @trouble = none
  } else if @is_studio() and not @was_ever_saved() {
    // Only its key keeps a studio shot in the list, so a reload would lose the shot itself.
    @trouble = :unsaved_shot
  } else {
    @trouble = :unsaved_chart
  }
}
