// Ways to work the page and read it back, which the page tests share.
import test_tabs { BrowserTab, css, wait }
import ./chart { Chart, percent }
import ./marks

// How far a ball has gone, in percent. Its transform begins "translate(X Y)", and X is 110 at key
// pose A and 610 at key pose B.
pub fn ball_percent(tab: BrowserTab, selector: Str) -> F64 {
  transform = tab.attribute(css(selector), "transform") else panic("it has no transform")
  (x, _) = transform.replace("translate(", "").cut(' ')
  ((x.to_float() else panic("its transform has another form")) - 110.0) / 5.0
}

// Watches the desk's next showing, and gives the ball's percentage at each of its frames.
pub fn watch_ball(tab: BrowserTab, selector: Str) -> List<Int> {
  var seen = Map<Text, Int>()
  while counter(tab) != "Ready" { wait(20ms) }
  while counter(tab) == "Ready" { wait(20ms) }
  while counter(tab) != "Ready" {
    seen[counter(tab)] = ball_percent(tab, selector).round().to_int_clamped(0, 100)
    wait(20ms)
  }

  seen.values()
}

pub fn counter(tab: BrowserTab) -> Text { tab.texts(css(".counter"))[0] }

// Each place, repeated for its hold.
pub fn held(places: [Int], holds: [Int]) -> List<Int> {
  var frames = List<Int>()
  for i, place in places { frames.grow_by(holds[i], place) }
  frames
}

// The apprentice's in-betweens, in percent.
pub fn ticks(tab: BrowserTab) -> List<Int> {
  var found = List<Int>()
  for drawing in 1..=tab.count(css("[role=slider]")) {
    text = tab.attribute("Tick {drawing}", "aria-valuenow") else panic("the tick has no value")
    found.push(text.to_int() else panic("the tick's value isn't a number"))
  }

  found
}

// Moves the ticks into place with the arrow keys.
pub fn set_ticks(tab: BrowserTab, goals: [Int]) {
  for i, goal in goals {
    distance = goal - ticks(tab)[i]
    key = if distance < 0 { "left" } else { "right" }
    for _ in 0..distance.abs() / 5 { tab.press_in("Tick {i + 1}", "shift+{key}") }
    for _ in 0..distance.abs() % 5 { tab.press_in("Tick {i + 1}", key) }
  }
}

pub fn holds(tab: BrowserTab) -> List<Int> {
  tab.texts(css(".hold")).map(text => text.to_int() else panic("the hold isn't a number"))
}

// Sets the holds from left to right with their buttons, leaving key pose B whatever remains.
pub fn set_holds(tab: BrowserTab, goals: [Int]) {
  for drawing, goal in goals {
    label = if drawing == 0 { "A" } else { "{drawing}" }
    missing = goal - holds(tab)[drawing]
    for _ in 0..missing.abs() {
      tab.click("Hold {label} {if missing < 0 { "shorter" } else { "longer" }}")
    }
  }
}

pub fn hand_in(tab: BrowserTab, places: [Int], frames: [Int]) {
  set_ticks(tab, places)
  set_holds(tab, frames)
  tab.click("Hand it in")
}

// Which clip is further along at its 16th frame. In an easing pair, that's the one that slows down.
// Every scene's moving part turns clockwise as it goes, so its angle will do for its distance.
pub fn clip_that_slows(tab: BrowserTab) -> Int {
  wait(1150ms)
  first = angle(tab, ".clip-first .cel")
  wait(1917ms)
  if first > angle(tab, ".clip-second .cel") { 1 } else { 2 }
}

// Watches a pair that has just been dealt, and gives each clip's percentage at each of its frames.
pub fn watch_clips(tab: BrowserTab) -> List<List<Int>> {
  var angles = List.filled(2, List<F64>())

  // This looks once in the middle of each frame, of which there are 24 a second.
  wait(30ms)
  for frame in 0..200 {
    for i, clip in [".clip-first", ".clip-second"] {
      if tab.count(css("{clip} .waiting")) == 0 { angles[i].push(angle(tab, "{clip} .cel")) }
    }

    if not angles[1].is_empty() and tab.count(css(".waiting")) == 2 {
      return angles.map(turns => percentages(turns))
    }

    wait(Duration.from_ms((frame + 1) * 1000 / 24 - frame * 1000 / 24))
  }

  panic("the clips didn't both play")
}

fn percentages(angles: [F64]) -> List<Int> {
  (start, end) = (angles[0], angles[angles.size - 1])
  angles.map(degrees => (100.0 * (degrees - start) / (end - start)).round().to_int_clamped(0, 100))
}

fn angle(tab: BrowserTab, selector: Str) -> F64 {
  transform = tab.attribute(css(selector), "transform") else panic("it has no transform")
  (_, degrees) = transform.cut_last('(')
  (degrees else "").replace(")", "").to_float() else panic("its transform has another form")
}

// Watches an easing pair, and answers it.
pub fn answer(tab: BrowserTab, is_right: Bool) {
  slowing = clip_that_slows(tab)
  tab.click("It's clip {if is_right { slowing } else { 3 - slowing }}")
}

// The apprentice's chart, and after a hand-in its stamp and the original's chart.
pub fn open_chart(tab: BrowserTab) -> List<Text> {
  tab.texts(css(".stamp, .editor .name, .total, .answer"))
}

// The original's chart, as a hand-in shows it in figures such as "Original: 45% for 3".
pub fn original_chart(tab: BrowserTab) -> Chart {
  var places = List<Int>(), frames = List<Int>()
  for figures in tab.texts(css(".answer")) {
    (place, hold) = figures.cut_text("% for ")
    places.push(place.strip_prefix("Original: ")?.to_int() else panic("it has no percentage"))
    frames.push(hold?.to_int() else panic("it has no hold"))
  }

  Chart(places.map(place => place * percent), marks.from_gaps(frames))
}

pub fn shot_button(number: Int) -> Text { css("nav button:nth-child({number})") }

pub fn every_chart(tab: BrowserTab) -> List<List<Text>> {
  List.filled_by(tab.count(css("nav button")), i => {
    tab.click(shot_button(i + 1))
    open_chart(tab)
  })
}

pub fn logbook(tab: BrowserTab) -> List<Text> {
  tab.click("Logbook")
  rows = tab.texts(css("tbody tr:has(td + td)"))
  tab.click("Rebuild a shot")
  rows
}

// Leaves the dialog open.
pub fn ask_to_erase(tab: BrowserTab) {
  for label in ["Logbook", "Erase the logbook"] { tab.click(label) }
}

// `then` is what to press afterward, from the logbook's screen.
pub fn erase_logbook(tab: BrowserTab, then: Str = "Rebuild a shot") {
  ask_to_erase(tab)
  for label in ["Erase", then] { tab.click(label) }
}

pub fn warnings(tab: BrowserTab) -> List<Text> { tab.texts(css(".alert p")) }

// Copies the link, and gives it from the end of its host, as a tab is opened.
pub fn copied_link(tab: BrowserTab) -> Text {
  tab.click("Copy link")
  address = tab.value("Link")
  expect tab.copied() == address and tab.is_visible("Copied. Send it to your apprentices.")
  (_, some(rest)) = address.cut_text("://") else panic("it isn't a whole address")
  "/{rest.cut('/').1 else panic("it has no path")}"
}

// The number, the title and any mark of each shot after the surprise.
pub fn studio_shots(tab: BrowserTab) -> List<Text> {
  tab.texts(css("nav button:nth-child(n + 10) :is(.name, .best)"))
}

pub fn remove_open_shot(tab: BrowserTab) {
  for label in ["Remove this shot", "Remove"] { tab.click(label) }
}

pub fn open_shot_name(tab: BrowserTab) -> Text { tab.name_of(css("nav [aria-pressed=true]")) }

// Drafts the shot that's `cut_12` in samples.tests.
pub fn time_cut_12(tab: BrowserTab) {
  tab.click("Set a shot")
  tab.type("Title", "Cut 12")
  tab.type("Hint", "Mind the wrist.")
  tab.type("Scene", "Drum")
  tab.type("Frames", "18")
  set_ticks(tab, [50, 75, 88])
  set_holds(tab, [4, 2, 2, 3])
}
