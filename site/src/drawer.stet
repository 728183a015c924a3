// Keeps the attempt at each shot in the browser. Each has a key of its own, so that neither work on
// one nor damage to it can reach another.
import storage
import ./attempt { Attempt }
import ./sheet
import ./shelf
import ./shots { Shot, reel }
import ./surprise { surprise_shot, surprise_title }

// The surprise comes after the set shots, and the studio shots after that.
pub const surprise_index = reel.size

// The folders of these shots are named by their titles.
const titles: List<Text> = reel.map(shot => shot.title) + [surprise_title]
pub const first_name: Text = titles[0]

fn key_of(name: Str) -> Text { "desk/{name}" }

// `text` is what the shot's key held when this tab last looked.
data Folder { name: Text, attempt: Attempt, text: Text? = none, trouble: Trouble? = none }
type Trouble = unreadable | unsaved

fn Folder.is_stale(self) -> Bool { Storage.get(:local, key_of(@name)) != @text }

// Until a studio shot's folder has been saved once, a reload would lose the shot itself.
fn Folder.is_unsaved_shot(self) -> Bool { @attempt.shot.is_studio() and @text is none }

fn saved_studio_names() -> List<Text> {
  names = Storage.keys(:local).filter_map(key => key.strip_prefix("desk/").map(it => "{it}"))
  names.filter(name => name.starts_with(shelf.prefix))
}

// The names that no longer say which shot they're for.
fn damaged_names() -> List<Text> {
  saved_studio_names().filter(name => shelf.shot_named(name) is none)
}

// The folder of every shot in the list. Those in `kept` aren't read again, and needn't be saved.
fn read_folders(kept: [Folder]) -> List<Folder> {
  var folders = List<Folder>()
  for name in titles + shelf.in_order(saved_studio_names() + kept.map(it => it.name)) {
    if kept.first_where(it => it.name == name) is some(folder) {
      folders.push(folder)
    } else if read_folder(name) is some(folder) {
      folders.push(folder)
    }
  }

  folders
}

// Returns none if there's no such shot.
fn read_folder(name: Str) -> Folder? {
  text = Storage.get(:local, key_of(name))
    else return Folder { name, attempt: try first_attempt(name) }
  shot = if name == surprise_title { sheet.surprise_in(text) } else { try shot_named(name) }
  match sheet.from_text(shot, text) {
    some(attempt) => Folder { name, attempt, text }
    none => Folder { name, attempt: Attempt(shot), text, trouble: :unreadable }
  }
}

fn shot_named(name: Str) -> Shot? {
  if name.starts_with(shelf.prefix) { shelf.shot_named(name) } else { set_shot(name) }
}

fn set_shot(name: Str) -> Shot? { reel.first_where(shot => shot.title == name) }

fn first_attempt(name: Str) -> Attempt? {
  if name == surprise_title { new_surprise() } else { Attempt(try set_shot(name)) }
}

pub fn new_surprise() -> Attempt { Attempt(surprise_shot(Random.below(1_000_000_000))) }

pub fn last_opened(names: [Text]) -> Text {
  name = Storage.get(:local, "open_shot") else return first_name
  if names.has(name) { name } else { first_name }
}

pub fn note_opened(name: Str) { _ = Storage.set(:local, "open_shot", name) }

// `on.outside_change` is given the name of each folder that another tab has changed or removed.
pub helper folders(on.outside_change: Text) {
  var all = read_folders([])

  pub live names = @all.map(folder => folder.name)
  pub live attempts = @all.map(folder => folder.attempt)

  pub live unreadable_titles =
    @all.filter(it => it.trouble == :unreadable).map(it => it.attempt.shot.title)

  pub var has_lost_shot = not damaged_names().is_empty()

  pub live has_unsaved = @all.any(it => it.trouble == :unsaved and not it.is_unsaved_shot())
  pub live has_unsaved_shot = @all.any(folder => folder.is_unsaved_shot())

  pub fn put(index: Int, attempt: Attempt) {
    folder = copy @all[index]
    if attempt == folder.attempt { return }

    // Work on a shot that another tab has just replaced or removed mustn't bring it back.
    if folder.is_stale() and read_folder(folder.name)?.attempt.shot != folder.attempt.shot {
      return catch_up()
    }

    @all[index].attempt = attempt
    save(index)
  }

  // Puts a studio shot at the end of the list, unless it's there already, and returns its index.
  pub fn add(shot: Shot) -> Int {
    code = shot.code else panic("only a studio shot can be added")
    catch_up()
    index = @all.find_where(it => it.attempt.shot == shot) else @all.size
    if index == @all.size {
      @all.push(Folder { name: shelf.name_after(@names, code), attempt: Attempt(shot) })
    }

    if @all[index].text is none { save(index) }
    index
  }

  // Drops a studio shot, with every key that it has.
  pub fn remove(shot: Shot) {
    code = shot.code else panic("only a studio shot can be removed")
    for name in saved_studio_names() {
      if shelf.code_in(name) == code { _ = Storage.set(:local, key_of(name), none) }
    }

    @all.retain(folder => folder.attempt.shot != shot)
  }

  // A studio shot's key keeps it in the list, so that's given an untouched chart.
  pub fn erase() {
    for name in titles { _ = Storage.set(:local, key_of(name), none) }
    @all = read_folders(@all.filter(it => it.attempt.shot.is_studio() and not it.is_stale()))
    give_up_lost_shots()
    for index in surprise_index..@all.size {
      @all[index].attempt = Attempt(@all[index].attempt.shot)
      save(index)
    }
  }

  // Saves the fresh charts over the damaged ones, so that the next visit doesn't report them again.
  pub fn give_up_unreadable() {
    catch_up()
    give_up_lost_shots()
    for index in 0..@all.size {
      if @all[index].trouble == :unreadable { save(index) }
    }
  }

  fn give_up_lost_shots() {
    for name in damaged_names() { _ = Storage.set(:local, key_of(name), none) }
    @has_lost_shot = false
  }

  fn save(index: Int) {
    text = sheet.to_text(@all[index].attempt)
    is_saved = Storage.set(:local, key_of(@all[index].name), text)
    if is_saved { @all[index].text = text }
    @all[index].trouble = if is_saved { none } else { :unsaved }
  }

  fn catch_up() {
    before = copy @names
    kept = @all.filter(folder => not folder.is_stale())
    @all = read_folders(kept)
    @has_lost_shot = not damaged_names().is_empty()
    for name in before {
      if not (kept.any(it => it.name == name) and @names.has(name)) { on.outside_change(name) }
    }
  }

  live other_tabs = storage.watch("desk/", on.outside_change: catch_up())

  // A tab that's frozen isn't told what the others save.
  task catch_up_on_waking {
    loop {
      await Window.wait_for(["visibilitychange"])
      catch_up()
    }
  }

  // A surprise has to be saved even if it's untouched, or the next visit would deal another.
  task keep_the_surprise {
    run while @all[surprise_index].text is none

    save(surprise_index)
  }
}
