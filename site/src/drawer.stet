// Keeps the attempt at each shot in the browser. Each has a key of its own, so that neither work on
// one nor damage to it can reach another.
import storage
import ./attempt { Attempt }
import ./sheet
import ./shots { Shot, reel }
import ./surprise { surprise_shot, surprise_title }

// The surprise comes after the set shots.
pub const surprise_index = reel.size

// A shot's folder is named by its title.
const titles: List<Text> = reel.map(shot => shot.title) + [surprise_title]
pub const first_name: Text = titles[0]

fn key_of(name: Str) -> Text { "desk/{name}" }

// `text` is what the shot's key held when this tab last looked.
data Folder { name: Text, attempt: Attempt, text: Text? = none, trouble: Trouble? = none }
type Trouble = unreadable | unsaved

fn Folder.is_stale(self) -> Bool { Storage.get(:local, key_of(@name)) != @text }

// Returns none if there's no such shot.
fn read_folder(name: Str) -> Folder? {
  text = Storage.get(:local, key_of(name))
    else return Folder { name, attempt: try first_attempt(name) }
  shot = if name == surprise_title { sheet.surprise_in(text) } else { try set_shot(name) }
  match sheet.from_text(shot, text) {
    some(attempt) => Folder { name, attempt, text }
    none => Folder { name, attempt: Attempt(shot), text, trouble: :unreadable }
  }
}

fn set_shot(name: Str) -> Shot? { reel.first_where(shot => shot.title == name) }

fn first_attempt(name: Str) -> Attempt? {
  if name == surprise_title { new_surprise() } else { Attempt(try set_shot(name)) }
}

pub fn new_surprise() -> Attempt { Attempt(surprise_shot(Random.below(1_000_000_000))) }

pub fn last_opened() -> Text {
  name = Storage.get(:local, "open_shot") else return first_name
  if titles.has(name) { name } else { first_name }
}

pub fn note_opened(name: Str) { _ = Storage.set(:local, "open_shot", name) }

// `on.outside_change` is given the name of each folder that another tab has changed.
pub helper folders(on.outside_change: Text) {
  var all = titles.filter_map(name => read_folder(name))

  pub live names = @all.map(folder => folder.name)
  pub live attempts = @all.map(folder => folder.attempt)

  pub live unreadable_titles =
    @all.filter(it => it.trouble == :unreadable).map(it => it.attempt.shot.title)

  pub live has_unsaved = @all.any(folder => folder.trouble == :unsaved)

  pub fn put(index: Int, attempt: Attempt) {
    folder = copy @all[index]
    if attempt == folder.attempt { return }

    // Work on a surprise that another tab has just replaced mustn't overwrite the new one.
    if folder.is_stale() and read_folder(folder.name)?.attempt.shot != folder.attempt.shot {
      return catch_up()
    }

    @all[index].attempt = attempt
    save(index)
  }

  pub fn erase() {
    for name in titles { _ = Storage.set(:local, key_of(name), none) }
    @all = titles.filter_map(name => read_folder(name))
    save(surprise_index)
  }

  // Saves the fresh charts over the damaged ones, so that the next visit doesn't report them again.
  pub fn give_up_unreadable() {
    catch_up()
    for index in 0..@all.size {
      if @all[index].trouble == :unreadable { save(index) }
    }
  }

  fn save(index: Int) {
    text = sheet.to_text(@all[index].attempt)
    is_saved = Storage.set(:local, key_of(@all[index].name), text)
    if is_saved { @all[index].text = text }
    @all[index].trouble = if is_saved { none } else { :unsaved }
  }

  fn catch_up() {
    before = copy @names
    kept = @all.filter(folder => not folder.is_stale())
    @all = titles.filter_map(name => {
      if kept.first_where(it => it.name == name) is some(folder) {
        folder
      } else {
        read_folder(name)
      }
    })

    for name in before {
      if not kept.any(it => it.name == name) { on.outside_change(name) }
    }
  }

  live other_tabs = storage.watch("desk/", on.outside_change: catch_up())

  // A tab that's frozen isn't told what the others save.
  task catch_up_on_waking {
    loop {
      await Window.wait_for(["visibilitychange"])
      catch_up()
    }
  }

  // A surprise has to be saved even if it's untouched, or the next visit would deal another.
  task keep_the_surprise {
    run while @all[surprise_index].text is none

    save(surprise_index)
  }
}
