import random
import test_tabs { BrowserTab, css, open_blank_tab, open_tab }
import ./chart { Chart }
import ./helpers {
  ask_to_erase, erase_logbook, every_chart, hand_in, holds, logbook, open_chart, original_chart,
  set_holds, set_ticks, shot_button, ticks, warnings,
}

with test_tabs

// Hands in the first shot, moves a tick on the surprise, and leaves "The big drum" half done.
fn work_on_three_shots(tab: BrowserTab) {
  hand_in(tab, [18, 42, 69], [6, 3, 3, 3])
  tab.click("Shot 9: Surprise shot")
  set_ticks(tab, [3])
  tab.click("Shot 2: The big drum")
  set_ticks(tab, [12, 30, 60])
  set_holds(tab, [7, 3, 3, 2])
}

test "a reload keeps each chart, the hand-in and the open shot, and logs no take" {
  tab = open_tab("/")
  work_on_three_shots(tab)
  tab.reload()
  expect tab.texts(css("h2")) == ["The big drum"] and tab.count(css(".original, .stamp")) == 0
  expect ticks(tab) == [12, 30, 60] and holds(tab) == [7, 3, 3, 2, 9]

  tab.click("Shot 1: Rolling to rest")
  expect tab.texts(css(".stamp, .score, .remark b")) == ["Retake", "62%", "Reversed easing."]
  expect ticks(tab) == [18, 42, 69] and tab.is_disabled("Hold 1 longer")
  tab.click("Shot 9: Surprise shot")
  expect ticks(tab)[0] == 3
  expect logbook(tab) == ["1 Rolling to rest Reversed easing 62%"]
}

test "a shot that was left handed in opens with both versions playing" {
  tab = open_tab("/")
  tab.click("Hand it in")
  tab.reload()
  expect tab.count(css("#stage .cel")) == 2 and tab.attribute("Both", "aria-pressed") == "true"
}

// Hands in the surprise to see its original, and takes it back.
fn surprise_original(tab: BrowserTab) -> Chart {
  for label in ["Shot 9: Surprise shot", "Hand it in"] { tab.click(label) }
  original = original_chart(tab)
  tab.click("Revise it")
  original
}

test "the surprise is the same one on a later visit, and so is the next" {
  tab = open_tab("/")
  first = surprise_original(tab)
  tab.reload()
  expect surprise_original(tab) == first

  for label in ["Hand it in", "Next shot"] { tab.click(label) }
  untouched = open_chart(tab)
  tab.reload()
  expect tab.texts(css("h2")) == ["Surprise shot"] and open_chart(tab) == untouched
  expect surprise_original(tab) != first
}

test "a surprise that has never been opened is kept too" {
  tab = open_tab("/")
  text = tab.stored(:local, "desk/Surprise shot") else panic("it wasn't saved")
  tab.reload()
  expect surprise_original(tab) == sheet.surprise_in(text).original
}

test "each kind of change is kept" {
  tab = open_tab("/")
  set_ticks(tab, [30])
  for label in each<List<Text>>(
    ["Hold A longer"],
    ["Undo"],
    ["Undo", "Redo"],
    ["Start over"],
    ["Hand it in"],
    ["Hand it in", "Revise it"],
  ) {
    tab.click(label)
  }

  before = open_chart(tab)
  tab.reload()
  expect open_chart(tab) == before
}

test "two tabs each keep their own shot's chart, and a third has both" {
  (one, two) = (open_tab("/"), open_tab("/"))
  set_ticks(one, [40, 70, 90])
  two.click("Shot 2: The big drum")
  set_ticks(two, [12, 30, 60])
  expect one.texts(css("h2")) == ["Rolling to rest"] and one.is_enabled("Undo")

  three = open_tab("/")
  expect ticks(three) == [12, 30, 60]
  three.click("Shot 1: Rolling to rest")
  expect ticks(three) == [40, 70, 90]
}

test "a tab follows another's change to its open shot, and can't undo that" {
  (one, two) = (open_tab("/"), open_tab("/"))
  set_ticks(one, [30])
  set_ticks(two, [35])
  expect ticks(one) == [35, 50, 75] and one.is_disabled("Undo")
  two.click("Hand it in")
  expect one.texts(css(".stamp")) == ["Retake"] and one.count(css("#stage .cel")) == 2
  two.click("Revise it")
  expect one.count(css(".stamp, .original, .cel-pencil")) == 0
  expect logbook(one).size == 1
}

// What another tab would save for "The big drum", with ticks at 12, 30 and 60.
const drum =
  `{"chart":{"ticks":[0,120,300,600,1000],"edges":[0,7,10,13,15,24]},"is_handed_in":false}`

test "a tab that hasn't heard of another's chart leaves it alone, and has it on waking" {
  tab = open_tab("/")
  tab.store(:local, "desk/The big drum", drum, is_heard: false)
  hand_in(tab, [30], [])
  tab.hide()
  tab.show()
  tab.click("Shot 2: The big drum")
  expect ticks(tab) == [12, 30, 60]
}

test "the later of two changes to a shot is kept, even if its tab hadn't heard of the first" {
  tab = open_tab("/")
  tab.click("Shot 2: The big drum")
  tab.store(:local, "desk/The big drum", drum, is_heard: false)
  set_ticks(tab, [20])
  tab.reload()
  expect ticks(tab) == [20, 50, 75]
}

test "work on a surprise that another tab has replaced doesn't overwrite the new one" {
  tab = open_tab("/")
  for label in ["Shot 9: Surprise shot", "Hand it in"] { tab.click(label) }
  var newer = Attempt(surprise_shot(7))
  newer.apply(:move_tick(1, 30))
  tab.store(:local, "desk/Surprise shot", sheet.to_text(newer), is_heard: false)
  tab.click(each("Revise it", "Next shot"))
  expect ticks(tab) == [3, 40, 60, 80]
  tab.reload()
  expect ticks(tab) == [3, 40, 60, 80]
}

test "whichever tab works on whichever shot, every tab has the latest of each, through reloads" {
  set_time_limit(120s)
  tabs = [open_tab("/"), open_tab("/")]
  var rng = random.new(each(0..3)), latest = every_chart(tabs[0]), takes = 0
  for _ in 0..30 {
    (tab, index) = (tabs[rng.below(2)], [0, 1, 7, 8][rng.below(4)])
    tab.click(shot_button(index + 1))
    expect open_chart(tab) == latest[index]
    if tab.is_visible("Revise it") {
      tab.click(if index == 8 and rng.below(2) == 0 { "Next shot" } else { "Revise it" })
    } else if rng.below(3) == 0 {
      tab.click("Hand it in")
      takes += 1
    } else {
      tab.press_in("Tick {1 + rng.below(3)}", ["shift+left", "right", "end"][rng.below(3)])
      tab.click("Hold {1 + rng.below(3)} longer")
    }

    latest[index] = open_chart(tab)
    if rng.below(4) == 0 {
      tab.reload()
      expect open_chart(tab) == latest[index]
    }
  }

  for tab in [tabs[0], tabs[1], open_tab("/")] { expect every_chart(tab) == latest }
  tabs[0].click("Logbook")
  expect tabs[0].texts(css(".found"))[0].ends_with(" of {takes} charts.")
}

test "erasing says that it clears the desk, and does so in every tab only after a yes" {
  set_time_limit(120s)
  (one, two) = (open_tab("/"), open_tab("/"))
  untouched = every_chart(one)[..8]
  one.click("Shot 1: Rolling to rest")
  set_ticks(one, [40, 70, 90])
  two.click("Shot 2: The big drum")
  hand_in(two, [12, 30, 60], [])
  surprise = surprise_original(two)
  worked_on = every_chart(two)

  three = open_tab("/")
  ask_to_erase(three)
  expect three.has_text(css("dialog"), "every chart on the desk will be cleared")
  three.press("escape")
  three.click("Rebuild a shot")
  expect every_chart(three) == worked_on

  erase_logbook(three)
  expect ticks(one) == [25, 50, 75] and one.is_disabled("Undo")
  if each(false, true) { three.reload() }
  expect three.texts(css("h2")) == ["Rolling to rest"]
  cleared = every_chart(three)
  expect cleared[..8] == untouched and every_chart(two) == cleared
  expect surprise_original(three) != surprise
}

test "after erasing, neither Undo nor the overlay brings back the last apprentice's chart" {
  tab = open_tab("/")
  set_ticks(tab, [30])
  if each(false, true) { tab.click("Hand it in") }
  erase_logbook(tab)
  expect ticks(tab) == [25, 50, 75] and tab.is_disabled("Undo")
  expect tab.count(css(".stamp, .original, .cel-pencil")) == 0
}

fn damage(tab: BrowserTab, key: Str, sound: Str, damaged: Str) {
  text = tab.stored(:local, key) else panic("it wasn't saved")
  expect text.contains(sound)
  tab.store(:local, key, text.replace(sound, damaged))
}

test "a damaged chart starts afresh by itself, and the page says so" {
  set_time_limit(120s)
  tab = open_tab("/")
  untouched = every_chart(tab)
  tab.click("Shot 1: Rolling to rest")
  work_on_three_shots(tab)
  var expected = every_chart(tab)
  expect warnings(tab) == []

  // The holds add up to 23, key pose B has moved, or the text is cut short.
  (sound, damaged) = each(("24]", "23]"), ("1000]", "990]"), ("false}", ""))
  damage(tab, "desk/The big drum", sound, damaged)
  tab.reload()
  expect warnings(tab) == ["A saved chart couldn't be read, so “The big drum” starts afresh."]
  expected[1] = untouched[1]
  expect every_chart(tab) == expected
  expect logbook(tab) == ["1 Rolling to rest Reversed easing 62%"]
}

test "a damaged logbook starts empty, the page says so, and every chart is as it was" {
  tab = open_tab("/")
  work_on_three_shots(tab)
  before = every_chart(tab)
  damage(tab, "progress", `"score"`, "")
  tab.reload()
  expect warnings(tab) == ["The saved logbook couldn't be read, so it starts empty."]
  expect every_chart(tab) == before and logbook(tab) == []
}

test "a surprise whose chart is damaged is still the same shot" {
  tab = open_tab("/")
  original = surprise_original(tab)
  untouched = open_chart(tab)
  set_ticks(tab, [3])
  damage(tab, "desk/Surprise shot", "1000]", "990]")
  tab.reload()
  expect warnings(tab) == ["A saved chart couldn't be read, so “Surprise shot” starts afresh."]
  expect open_chart(tab) == untouched and surprise_original(tab) == original
}

test "a surprise whose seed is lost is always the same stand-in" {
  tab = open_blank_tab()
  tab.store(:local, "desk/Surprise shot", "\{")
  tab.visit("/")
  expect warnings(tab) == ["A saved chart couldn't be read, so “Surprise shot” starts afresh."]
  for _ in 0..2 {
    expect surprise_original(tab) == Chart.written([6, 22, 50, 78, 94], [7, 4, 2, 3, 4, 4, 6])
    tab.reload()
  }
}

test "with everything damaged, each loss is reported until it's dismissed, and the desk works" {
  tab = open_blank_tab()
  titles = reel.map(shot => shot.title) + [surprise_title]
  keys = ["progress", "open_shot"] + titles.map(title => "desk/{title}")
  for key in keys { tab.store(:local, key, "\{") }
  tab.visit("/")
  expect tab.texts(css("h2")) == ["Rolling to rest"]
  charts = every_chart(tab)
  tab.reload()
  expect warnings(tab).size == 10

  tab.click("Dismiss")
  expect warnings(tab) == []
  tab.reload()
  expect warnings(tab) == [] and every_chart(tab) == charts
  expect tab.stored(:local, "progress.unread") == "\{"
}

test "erasing leaves the next apprentice no warning about damage" {
  tab = open_blank_tab()
  for key in ["progress", "desk/The big drum"] { tab.store(:local, key, "\{") }
  tab.visit("/")
  expect warnings(tab).size == 2
  erase_logbook(tab)
  expect warnings(tab) == []
  tab.reload()
  expect warnings(tab) == []
}

test "dismissing a warning doesn't erase what another tab has saved since" {
  tab = open_blank_tab()
  for key in ["progress", "desk/The big drum"] { tab.store(:local, key, "\{") }
  tab.visit("/")
  takes = `{"takes":[{"shot":"Come on in","score":100,"faults":[]}]}`
  tab.store(:local, "progress", takes, is_heard: false)
  tab.store(:local, "desk/The big drum", drum, is_heard: false)
  tab.click("Dismiss")
  tab.reload()
  tab.click("Shot 2: The big drum")
  expect ticks(tab) == [12, 30, 60] and logbook(tab) == ["1 Come on in Passed 100%"]
}

test "a chart that can't be saved stays on the desk, with a warning until it is saved" {
  tab = open_tab("/")
  set_ticks(tab, [30])
  tab.set_storage_full(true)
  set_ticks(tab, [40])
  tab.hide()
  tab.show()
  expect ticks(tab) == [40, 50, 75]
  expect warnings(tab)
    == ["This browser couldn't save a chart, so a reload would lose its changes."]

  tab.set_storage_full(false)
  set_ticks(tab, [45])
  expect warnings(tab) == []
  tab.reload()
  expect ticks(tab) == [45, 50, 75]
}
