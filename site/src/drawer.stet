// The folders of all the shots in the list: the set shots, the surprise and then the studio shots.
import ./attempt { Attempt }
import ./folder { Folder }
import ./sheet
import ./shelf
import ./shots { Shot, reel }
import ./surprise { surprise_shot, surprise_title }
import ./trouble { Trouble }

// The folders of the set shots and the surprise are named by their titles.
pub const first_name: Text = reel[0].title

// `damaged_names` are those of studio shots' keys that no longer say which shot they're for.
pub type Drawer { pub readonly folders: List<Folder>, damaged_names: List<Text> }

// The folders in `kept` aren't read again, and needn't be saved.
pub fn Drawer.read(kept: [Folder] = []) -> Drawer {
  var folders = reel.map(shot => named(kept, shot.title) else Folder.read(shot.title, shot))
  folders.push(named(kept, surprise_title) else Folder.read(surprise_title, saved_surprise()))

  studio_names = folder.saved_names().filter(name => name.starts_with(shelf.prefix))
  for name in shelf.in_order(studio_names + kept.map(it => it.name)) {
    if named(kept, name) is some(found) {
      folders.push(found)
    } else if shelf.shot_named(name) is some(shot) {
      folders.push(Folder.read(name, shot))
    }
  }

  Drawer { folders, damaged_names: studio_names.filter(name => shelf.shot_named(name) is none) }
}

fn named(folders: [Folder], name: Str) -> Folder? { folders.first_where(it => it.name == name) }

// Deals a new one if none is saved.
fn saved_surprise() -> Shot {
  sheet.surprise_in(folder.saved_text(surprise_title) else return new_surprise())
}

pub fn new_surprise() -> Shot { surprise_shot(Random.below(1_000_000_000)) }

pub fn Drawer.index_of(self, name: Str) -> Int? { @folders.find_where(it => it.name == name) }

pub fn Drawer.surprise_index(self) -> Int {
  @folders.find_where(it => it.attempt.shot.kind is :surprise(_, _))
    else panic("there's always a surprise")
}

pub fn Drawer.troubles(self) -> List<Trouble> {
  in_folders = @folders.filter_map(it => it.trouble)
  if @damaged_names.is_empty() { in_folders } else { [Trouble.lost_shot] + in_folders }
}

// Reads what other tabs have saved, and returns the names of the folders that they changed or
// removed.
pub fn Drawer.catch_up(edit self) -> List<Text> {
  names = @folders.map(it => it.name)
  kept = @folders.filter(it => not it.is_stale())
  self = Drawer.read(kept)
  names.filter(name => not kept.any(it => it.name == name) or @index_of(name) is none)
}

pub fn Drawer.put(edit self, index: Int, attempt: Attempt) { @folders[index].put(attempt) }

pub fn Drawer.save(edit self, index: Int) { @folders[index].save() }

// Puts a studio shot at the end of the list, unless it's there already, and returns its index.
pub fn Drawer.add(edit self, shot: Shot) -> Int {
  :studio(code) = shot.kind else panic("only a studio shot can be added")
  index = @folders.find_where(it => it.attempt.shot == shot) else @folders.size
  if index == @folders.size {
    @folders.push(Folder.read(shelf.name_after(@folders.map(it => it.name), code), shot))
  }

  if not @folders[index].was_ever_saved() { @save(index) }
  index
}

// Drops a studio shot, with every key that it has.
pub fn Drawer.remove(edit self, shot: Shot) {
  :studio(code) = shot.kind else panic("only a studio shot can be removed")
  for name in folder.saved_names() {
    if shelf.code_in(name) == code { folder.discard(name) }
  }

  @folders.retain(it => it.attempt.shot != shot)
}

// Clears every chart, and deals a new surprise. A studio shot's key keeps it in the list, so that's
// given an untouched chart.
pub fn Drawer.erase(edit self) {
  for it in @folders {
    if not it.is_studio() { folder.discard(it.name) }
  }

  self = Drawer.read(@folders.filter(it => it.is_studio() and not it.is_stale()))
  @discard_damaged_names()
  for edit it in @folders {
    if it.attempt.shot.kind is not :set(_) { it.put(Attempt(it.attempt.shot)) }
  }
}

// Saves the fresh charts over the damaged ones, so that the next visit doesn't report them again.
pub fn Drawer.overwrite_damage(edit self) {
  @discard_damaged_names()
  for edit it in @folders {
    if it.trouble is some(:unreadable_chart(_)) { it.save() }
  }
}

fn Drawer.discard_damaged_names(edit self) {
  for name in @damaged_names { folder.discard(name) }
  @damaged_names.clear()
}

// The name of the shot that was last opened, in any tab, if that's still in the list.
pub fn Drawer.last_opened(self) -> Text {
  name = Storage.get(:local, "open_shot") else return first_name
  if @index_of(name) is none { first_name } else { name }
}

pub fn note_opened(name: Str) { _ = Storage.set(:local, "open_shot", name) }
