import test_tabs { BrowserTab, css, open_blank_tab, open_tab }
import ./helpers {
  every_chart, hand_in, holds, set_holds, set_ticks, open_chart, shot_button, ticks,
}

with test_tabs

fn logbook(tab: BrowserTab) -> List<Text> {
  tab.click("Logbook")
  rows = tab.texts(css("tbody tr:has(td + td)"))
  tab.click("Rebuild a shot")
  rows
}

// Hands in the first shot, moves a tick on the surprise, and leaves "The big drum" half done.
fn work_on_three_shots(tab: BrowserTab) {
  hand_in(tab, [18, 42, 69], [6, 3, 3, 3])
  tab.click("Shot 9: Surprise shot")
  set_ticks(tab, [3])
  tab.click("Shot 2: The big drum")
  set_ticks(tab, [12, 30, 60])
  set_holds(tab, [7, 3, 3, 2])
}

test "a reload keeps each chart, the hand-in and the open shot, and logs no take" {
  tab = open_tab("/")
  work_on_three_shots(tab)
  tab.reload()
  expect tab.texts(css("h2")) == ["The big drum"] and tab.count(css(".original, .stamp")) == 0
  expect ticks(tab) == [12, 30, 60] and holds(tab) == [7, 3, 3, 2, 9]

  tab.click("Shot 1: Rolling to rest")
  expect tab.texts(css(".stamp, .score, .remark b")) == ["Retake", "62%", "Reversed easing."]
  expect ticks(tab) == [18, 42, 69] and tab.is_disabled("Hold 1 longer")
  tab.click("Shot 9: Surprise shot")
  expect ticks(tab)[0] == 3
  expect logbook(tab) == ["1 Rolling to rest Reversed easing 62%"]
}

test "a shot that was left handed in opens with both versions playing" {
  tab = open_tab("/")
  tab.click("Hand it in")
  tab.reload()
  expect tab.count(css("#stage .cel")) == 2 and tab.attribute("Both", "aria-pressed") == "true"
}

// Hands in the surprise to see its original, and takes it back.
fn surprise_original(tab: BrowserTab) -> List<Text> {
  for label in ["Shot 9: Surprise shot", "Hand it in"] { tab.click(label) }
  original = tab.texts(css(".answer"))
  tab.click("Revise it")
  original
}

test "the surprise is the same one on a later visit, and so is the next" {
  tab = open_tab("/")
  first = surprise_original(tab)
  tab.reload()
  expect surprise_original(tab) == first

  for label in ["Hand it in", "Next shot"] { tab.click(label) }
  untouched = open_chart(tab)
  tab.reload()
  expect tab.texts(css("h2")) == ["Surprise shot"] and open_chart(tab) == untouched
  expect surprise_original(tab) != first
}

test "a surprise that has never been opened is kept too" {
  tab = open_tab("/")
  text = tab.stored(:local, "desk/Surprise shot") else panic("it wasn't saved")
  tab.reload()
  shot = sheet.surprise_in(text)
  expect surprise_original(tab)[1]
    == "Original: {shot.original.ticks[1] / 10}% for {shot.original.holds()[1]}"
}

test "each kind of change is kept" {
  tab = open_tab("/")
  set_ticks(tab, [30])
  for label in each<List<Text>>(
    ["Hold A longer"],
    ["Undo"],
    ["Undo", "Redo"],
    ["Start over"],
    ["Hand it in"],
    ["Hand it in", "Revise it"],
  ) {
    tab.click(label)
  }

  before = open_chart(tab)
  tab.reload()
  expect open_chart(tab) == before
}
