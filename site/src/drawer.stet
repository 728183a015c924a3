// Keeps the attempt at each shot in the browser. Each has a key of its own, so that neither work on
// one nor damage to it can reach another.
import storage
import ./attempt { Attempt }
import ./sheet
import ./shots { reel }
import ./surprise { surprise_shot, surprise_title }

// The surprise comes after the set shots.
pub const surprise_index = reel.size

const titles: List<Text> = reel.map(shot => shot.title) + [surprise_title]

fn key_of(index: Int) -> Text { "desk/{titles[index]}" }

// `text` is what the shot's key held when this tab last looked.
data Folder { attempt: Attempt, text: Text? = none, trouble: Trouble? = none }
type Trouble = unreadable | unsaved

fn read_folder(index: Int) -> Folder {
  text = Storage.get(:local, key_of(index)) else return Folder { attempt: first_attempt(index) }
  shot = if index == surprise_index { sheet.surprise_in(text) } else { reel[index] }
  match sheet.from_text(shot, text) {
    some(attempt) => Folder { attempt, text }
    none => Folder { attempt: Attempt(shot), text, trouble: :unreadable }
  }
}

fn first_attempt(index: Int) -> Attempt {
  if index == surprise_index { new_surprise() } else { Attempt(reel[index]) }
}

pub fn new_surprise() -> Attempt { Attempt(surprise_shot(Random.below(1_000_000_000))) }

pub fn last_opened() -> Int {
  title = Storage.get(:local, "open_shot") else return 0
  titles.find(title) else 0
}

pub fn note_opened(index: Int) { _ = Storage.set(:local, "open_shot", titles[index]) }

// `on.outside_change` is given the index of each shot whose attempt another tab has changed.
pub helper folders(on.outside_change: Int) {
  var all = List.filled_by(titles.size, index => read_folder(index))

  pub live attempts = @all.map(folder => folder.attempt)

  pub live unreadable_titles =
    @all.filter(it => it.trouble == :unreadable).map(it => it.attempt.shot.title)

  pub live has_unsaved = @all.any(folder => folder.trouble == :unsaved)

  pub fn put(index: Int, attempt: Attempt) {
    if attempt == @all[index].attempt { return }

    // Work on a surprise that another tab has just replaced mustn't overwrite the new one.
    if is_stale(index) and read_folder(index).attempt.shot != @all[index].attempt.shot {
      return catch_up()
    }

    @all[index].attempt = attempt
    save(index)
  }

  pub fn erase() {
    for index in 0..titles.size {
      _ = Storage.set(:local, key_of(index), none)
      @all[index] = read_folder(index)
    }

    save(surprise_index)
  }

  // Saves the fresh charts over the damaged ones, so that the next visit doesn't report them again.
  pub fn give_up_unreadable() {
    catch_up()
    for index in 0..titles.size {
      if @all[index].trouble == :unreadable { save(index) }
    }
  }

  fn save(index: Int) {
    text = sheet.to_text(@all[index].attempt)
    is_saved = Storage.set(:local, key_of(index), text)
    if is_saved { @all[index].text = text }
    @all[index].trouble = if is_saved { none } else { :unsaved }
  }

  fn is_stale(index: Int) -> Bool { Storage.get(:local, key_of(index)) != @all[index].text }

  fn catch_up() {
    for index in 0..titles.size {
      if not is_stale(index) { continue }
      @all[index] = read_folder(index)
      on.outside_change(index)
    }
  }

  live other_tabs = storage.watch("desk/", on.outside_change: catch_up())

  // A tab that's frozen isn't told what the others save.
  task catch_up_on_waking {
    loop {
      await Window.wait_for(["visibilitychange"])
      catch_up()
    }
  }

  // A surprise has to be saved even if it's untouched, or the next visit would deal another.
  task keep_the_surprise {
    run while @all[surprise_index].text is none

    save(surprise_index)
  }
}
