// Keeps the attempt at each shot in the browser. Each has a key of its own, so that neither work on
// one nor damage to it can reach another.
import storage
import ./attempt { Attempt }
import ./sheet
import ./shelf
import ./shots { Shot, reel }
import ./surprise { surprise_shot, surprise_title }
import ./trouble { Trouble }
import ./waking

// The folders of the set shots and the surprise are named by their titles.
pub const first_name: Text = reel[0].title

fn key_of(name: Str) -> Text { "desk/{name}" }

// `text` is what the shot's key held when this tab last looked.
data Folder { name: Text, attempt: Attempt, text: Text? = none, trouble: Trouble? = none }

fn Folder.is_stale(self) -> Bool { Storage.get(:local, key_of(@name)) != @text }

// Whether another tab has replaced or removed its shot, and not just changed its chart.
fn Folder.has_lost_its_shot(self) -> Bool {
  if not @is_stale() { return false }
  match @attempt.shot.kind {
    :surprise(_, _) => saved_surprise() != @attempt.shot
    :studio(_) => Storage.get(:local, key_of(@name)) is none
    :set(_) | :draft => false
  }
}

// Until a studio shot's folder has been saved once, a reload would lose the shot itself.
fn Folder.unsaved(self) -> Trouble {
  if @attempt.shot.kind is :studio(_) and @text is none { :unsaved_shot } else { :unsaved_chart }
}

fn saved_studio_names() -> List<Text> {
  names = Storage.keys(:local).filter_map(key => key.strip_prefix("desk/").map(it => "{it}"))
  names.filter(name => name.starts_with(shelf.prefix))
}

// The names that no longer say which shot they're for.
fn damaged_names() -> List<Text> {
  saved_studio_names().filter(name => shelf.shot_named(name) is none)
}

// The folders of the set shots, then the surprise, and then the studio shots. Those in `kept`
// aren't read again, and needn't be saved.
fn read_folders(kept: [Folder]) -> List<Folder> {
  var folders = reel.map(shot => named(kept, shot.title) else read_folder(shot.title, shot))
  folders.push(named(kept, surprise_title) else read_folder(surprise_title, saved_surprise()))
  for name in shelf.in_order(saved_studio_names() + kept.map(it => it.name)) {
    if named(kept, name) is some(folder) {
      folders.push(folder)
    } else if shelf.shot_named(name) is some(shot) {
      folders.push(read_folder(name, shot))
    }
  }

  folders
}

fn named(folders: [Folder], name: Str) -> Folder? { folders.first_where(it => it.name == name) }

fn read_folder(name: Str, shot: Shot) -> Folder {
  text = Storage.get(:local, key_of(name)) else return Folder { name, attempt: Attempt(shot) }
  match sheet.from_text(shot, text) {
    some(attempt) => Folder { name, attempt, text }
    none => Folder { name, attempt: Attempt(shot), text, trouble: :unreadable_chart(shot.title) }
  }
}

// Deals a new one if none is saved.
fn saved_surprise() -> Shot {
  text = Storage.get(:local, key_of(surprise_title)) else return new_surprise()
  sheet.surprise_in(text)
}

pub fn new_surprise() -> Shot { surprise_shot(Random.below(1_000_000_000)) }

pub fn last_opened(names: [Text]) -> Text {
  name = Storage.get(:local, "open_shot") else return first_name
  if names.has(name) { name } else { first_name }
}

pub fn note_opened(name: Str) { _ = Storage.set(:local, "open_shot", name) }

// `on.outside_change` is given the name of each folder that another tab has changed or removed.
pub helper folders(on.outside_change: Text) {
  var all = read_folders([])

  pub live names = @all.map(folder => folder.name)
  pub live attempts = @all.map(folder => folder.attempt)

  pub live surprise_index = @all.find_where(it => it.attempt.shot.kind is :surprise(_, _))
    else panic("there's always a surprise")

  var has_lost_shot = not damaged_names().is_empty()

  pub live troubles: List<Trouble> =
    (if @has_lost_shot { [Trouble.lost_shot] } else { [] }) + @all.filter_map(it => it.trouble)

  pub fn put(index: Int, attempt: Attempt) {
    folder = copy @all[index]
    if attempt == folder.attempt { return }

    // Work on a shot that another tab has just replaced or removed mustn't bring it back.
    if folder.has_lost_its_shot() { return catch_up() }
    @all[index].attempt = attempt
    save(index)
  }

  // Puts a studio shot at the end of the list, unless it's there already, and returns its index.
  pub fn add(shot: Shot) -> Int {
    :studio(code) = shot.kind else panic("only a studio shot can be added")
    catch_up()
    index = @all.find_where(it => it.attempt.shot == shot) else @all.size
    if index == @all.size {
      @all.push(Folder { name: shelf.name_after(@names, code), attempt: Attempt(shot) })
    }

    if @all[index].text is none { save(index) }
    index
  }

  // Drops a studio shot, with every key that it has.
  pub fn remove(shot: Shot) {
    :studio(code) = shot.kind else panic("only a studio shot can be removed")
    for name in saved_studio_names() {
      if shelf.code_in(name) == code { _ = Storage.set(:local, key_of(name), none) }
    }

    @all.retain(folder => folder.attempt.shot != shot)
  }

  // A studio shot's key keeps it in the list, so that's given an untouched chart.
  pub fn erase() {
    for folder in @all {
      if folder.attempt.shot.kind is not :studio(_) {
        _ = Storage.set(:local, key_of(folder.name), none)
      }
    }

    @all = read_folders(@all.filter(it => it.attempt.shot.kind is :studio(_) and not it.is_stale()))
    give_up_lost_shots()
    for index in @surprise_index..@all.size {
      @all[index].attempt = Attempt(@all[index].attempt.shot)
      save(index)
    }
  }

  // Saves the fresh charts over the damaged ones, so that the next visit doesn't report them again.
  pub fn overwrite_damage() {
    catch_up()
    give_up_lost_shots()
    for index in 0..@all.size {
      if @all[index].trouble is some(:unreadable_chart(_)) { save(index) }
    }
  }

  fn give_up_lost_shots() {
    for name in damaged_names() { _ = Storage.set(:local, key_of(name), none) }
    @has_lost_shot = false
  }

  fn save(index: Int) {
    text = sheet.to_text(@all[index].attempt)
    is_saved = Storage.set(:local, key_of(@all[index].name), text)
    if is_saved { @all[index].text = text }
    @all[index].trouble = if is_saved { none } else { @all[index].unsaved() }
  }

  fn catch_up() {
    before = copy @names
    kept = @all.filter(folder => not folder.is_stale())
    @all = read_folders(kept)
    @has_lost_shot = not damaged_names().is_empty()
    for name in before {
      if not (kept.any(it => it.name == name) and @names.has(name)) { on.outside_change(name) }
    }
  }

  live other_tabs = storage.watch("desk/", on.outside_change: catch_up())
  live wakings = waking.watch(on.wake: catch_up())

  // A surprise has to be saved even if it's untouched, or the next visit would deal another.
  task keep_the_surprise {
    run while @all[@surprise_index].text is none

    save(@surprise_index)
  }
}
