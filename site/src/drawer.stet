// Keeps the attempt at each shot in the browser. Each has a key of its own, so that neither work on
// one nor damage to it can reach another.
import ./attempt { Attempt }
import ./sheet
import ./shots { reel }
import ./surprise { surprise_shot, surprise_title }

// The surprise comes after the set shots.
pub const surprise_index = reel.size

const titles: List<Text> = reel.map(shot => shot.title) + [surprise_title]

fn key_of(index: Int) -> Text { "desk/{titles[index]}" }

// `text` is what the shot's key held when this tab last looked.
data Folder { attempt: Attempt, text: Text? = none }

fn read_folder(index: Int) -> Folder {
  text = Storage.get(:local, key_of(index)) else return Folder { attempt: first_attempt(index) }
  shot = if index == surprise_index { sheet.surprise_in(text) } else { reel[index] }
  Folder { attempt: sheet.from_text(shot, text) else Attempt(shot), text }
}

fn first_attempt(index: Int) -> Attempt {
  if index == surprise_index { new_surprise() } else { Attempt(reel[index]) }
}

pub fn new_surprise() -> Attempt { Attempt(surprise_shot(Random.below(1_000_000_000))) }

pub fn last_opened() -> Int {
  title = Storage.get(:local, "open_shot") else return 0
  titles.find(title) else 0
}

pub fn note_opened(index: Int) { _ = Storage.set(:local, "open_shot", titles[index]) }

pub helper folders() {
  var all = List.filled_by(titles.size, index => read_folder(index))

  pub live attempts = @all.map(folder => folder.attempt)

  pub fn put(index: Int, attempt: Attempt) {
    if attempt == @all[index].attempt { return }
    @all[index].attempt = attempt
    save(index)
  }

  fn save(index: Int) {
    text = sheet.to_text(@all[index].attempt)
    if Storage.set(:local, key_of(index), text) { @all[index].text = text }
  }

  // A surprise has to be saved even if it's untouched, or the next visit would deal another.
  task keep_the_surprise {
    run while @all[surprise_index].text is none

    save(surprise_index)
  }
}
