import random
import test_tabs { BrowserTab, css, open_blank_tab, open_tab, wait }
import ./helpers { answer, erase_logbook, hand_in, logbook, warnings }

with test_tabs

test "each shot's best score outlasts a worse take and a reload" {
  tab = open_tab("/")
  hand_in(tab, [45, 75, 90], [6, 3, 3, 3])
  tab.click("Revise it")
  hand_in(tab, [20], [])
  tab.click("Next shot")
  hand_in(tab, [10, 25], [])
  tab.reload()
  expect tab.texts(css(".best")) == ["OK", "25%"]
}

test "two tabs climb one staircase, which outlasts a reload" {
  (one, two) = (open_tab("/"), open_tab("/"))
  one.click("Train your eye")
  answer(one, is_right: true)
  two.click("Train your eye")
  answer(two, is_right: true)
  expect one.texts(css(".eyebrow")) == ["Pair 1 of 10 · Level 3"]
  two.reload()
  two.click("Train your eye")
  expect two.texts(css(".qualities small")) == ["Level 3 of 8", "Level 2 of 8", "Level 2 of 8"]
}

test "a round goes on when nothing can be saved" {
  tab = open_tab("/")
  tab.set_storage_full(true)
  tab.click("Train your eye")
  for _ in 0..2 {
    answer(tab, is_right: true)
    tab.click("Next pair")
  }

  expect tab.texts(css(".eyebrow")) == ["Pair 3 of 10 · Level 3"]
}

test "a saved level that's out of range is ignored" {
  tab = open_blank_tab()
  tab.store(:local, "progress", `{"easing":{"level":99}}`)
  tab.visit("/")
  tab.click("Train your eye")
  expect tab.texts(css(".eyebrow")) == ["Pair 1 of 10 · Level 2"]
}

test "takes that were saved with only a score and faults keep their names beside a new one" {
  tab = open_blank_tab()
  takes = [
    `{"shot":"A sudden draft","score":70,"faults":["spacing"]}`,
    `{"shot":"Come on in","score":80,"faults":[]}`,
    `{"shot":"Rolling to rest","score":50,"faults":["holds"]}`,
    `{"shot":"The big drum","score":100,"faults":[]}`,
  ]
  tab.store(:local, "progress", `{"takes":[` + takes.join(",") + "]}")
  tab.visit("/")
  hand_in(tab, [6, 50, 94], [6, 2, 2, 2])
  tab.reload()
  tab.click("Logbook")
  expect tab.texts(css("tbody tr")) == [
    "5 Rolling to rest Ticks out of place · Wrong holds 25%",
    "4 The big drum Passed 100%",
    "3 Rolling to rest Wrong holds 50%",
    "2 Come on in Ticks out of place 80%",
    "1 A sudden draft Spacing too even 70%",
  ]
  expect tab.is_visible("Spacing too even in 1 of 5 charts.")
}

const three_levels = `{"easing":{"level":3},"spacing":{"level":5},"holds":{"level":7}}`

// Gives an answer without looking, and returns whether it was right.
fn guess(tab: BrowserTab) -> Bool {
  tab.press("1")
  tab.is_visible("Right, it's clip 1.")
}

test "each quality starts from its own saved level, and an answer saves only that one" {
  tab = open_blank_tab()
  tab.store(:local, "progress", three_levels.replace(`"level"`, `"has_one_right":true,"level"`))
  tab.visit("/")
  tab.click("Hand it in")
  var levels = [3, 5, 7]
  trained = each(0..3)
  tab.click("Logbook")
  tab.click("Train for {["easing", "spacing", "holds"][trained]}")
  expect tab.texts(css(".eyebrow")) == ["Pair 1 of 10 · Level {levels[trained]}"]

  levels[trained] += if guess(tab) { 1 } else { -1 }
  expect tab.texts(css(".qualities small")) == levels.map(level => "Level {level} of 8")
  tab.reload()
  tab.click("Logbook")
  expect tab.texts(css(".level")) == levels.map(level => "Your eye is at level {level} of 8.")
  expect tab.texts(css("tbody tr")) == ["1 Rolling to rest Spacing too even · Wrong holds 0%"]
}

// The rule for one quality's level, as SPEC.md and README.md give it.
data ModelEye { level: Int, streak: Int = 0 }

fn ModelEye.answer(edit self, is_right: Bool) {
  @streak = if is_right { @streak + 1 } else { 0 }
  if not is_right and @level > 1 { @level -= 1 }
  if is_right and @streak % 2 == 0 and @level < 8 { @level += 1 }
}

test "the levels follow the answers, through changes of quality and of tab, and reloads" {
  set_time_limit(120s)
  tabs = [open_blank_tab(), open_blank_tab()]
  tabs[0].store(:local, "progress", three_levels)
  for tab in tabs {
    tab.visit("/")
    tab.click("Train your eye")
  }

  var rng = random.new(each(0..4)), qualities = [0, 0], front = 0
  var eyes = [3, 5, 7].map(level => ModelEye { level })
  for _ in 0..50 {
    (tab, quality) = (tabs[front], qualities[front])
    match rng.below(10) {
      0 => {
        tab.reload()
        tab.click("Train your eye")
        qualities[front] = 0
      }
      1 | 2 => {
        qualities[front] = rng.below(3)
        tab.click(css(".qualities button:nth-child({qualities[front] + 1})"))
      }
      3 | 4 => front = 1 - front
      else => {
        for onward in ["Next pair", "Another round"] {
          if tab.is_visible(onward) { tab.click(onward) }
        }

        expect tab.texts(css(".eyebrow"))[0].ends_with("Level {eyes[quality].level}")
        eyes[quality].answer(guess(tab))
      }
    }

    for either in tabs {
      expect either.texts(css(".qualities small")) == eyes.map(it => "Level {it.level} of 8")
    }
  }
}

test "a tab that slept through another's misses doesn't bring back its old level" {
  tab = open_blank_tab()
  tab.store(:local, "progress", `{"easing":{"level":7}}`)
  tab.visit("/")
  tab.click("Train your eye")
  tab.hide()
  tab.store(:local, "progress", three_levels, is_heard: false)
  tab.show()
  answer(tab, is_right: false)
  expect tab.texts(css(".qualities small")) == ["Level 2 of 8", "Level 5 of 8", "Level 7 of 8"]
}

test "erasing starts every quality's level again" {
  tab = open_blank_tab()
  tab.store(:local, "progress", three_levels)
  tab.visit("/")
  erase_logbook(tab)
  tab.reload()
  tab.click("Train your eye")
  expect tab.texts(css(".qualities small")) == ["Level 2 of 8", "Level 2 of 8", "Level 2 of 8"]
}

test "in a tab that slept while the level rose, a miss is told and makes the difference grow" {
  tab = open_tab("/")
  tab.click("Train your eye")
  tab.hide()
  tab.store(:local, "progress", `{"easing":{"level":7}}`, is_heard: false)
  tab.show()
  expect tab.texts(css(".eyebrow")) == ["Pair 1 of 10 · Level 7"]
  answer(tab, is_right: false)
  expect tab.texts(css(".outcome p")) == ["The difference grows."]
  tab.click("Next pair")
  expect tab.texts(css(".eyebrow")) == ["Pair 2 of 10 · Level 6"]
}

test "whatever was saved while a tab was hidden, it shows that before it takes an answer" {
  set_time_limit(120s)
  tab = open_blank_tab()
  tab.store(:local, "progress", `{"easing":{"level":4}}`)
  tab.visit("/")
  tab.click("Train your eye")
  wait(1s)
  tab.hide()

  var eye = each(ModelEye { level: 1 }, ModelEye { level: 4, streak: 1 }, ModelEye { level: 8 })
  easing = "\{\"level\":{eye.level},\"has_one_right\":{eye.streak == 1}}"
  takes = `[{"shot":"The big drum","score":100,"faults":[]}]`
  progress = "\{\"takes\":{takes},\"easing\":{easing}}"
  tab.store(:local, "progress", progress, is_heard: each(true, false))
  tab.show()
  expect tab.texts(css(".eyebrow")) == ["Pair 1 of 10 · Level {eye.level}"]

  // The new pair plays from its start, so neither clip has begun.
  expect tab.count(css(".waiting")) == 2
  is_right = each(true, false)
  answer(tab, is_right)
  expect tab.count(css(".outcome .success")) == (if is_right { 1 } else { 0 })
  eye.answer(is_right)
  tab.click("Next pair")
  expect tab.texts(css(".eyebrow")) == ["Pair 2 of 10 · Level {eye.level}"]
  tab.click("Logbook")
  expect tab.texts(css("tbody tr")) == ["1 The big drum Passed 100%"]
}

test "waking doesn't forget what couldn't be saved" {
  tab = open_tab("/")
  tab.click("Hand it in")
  tab.set_storage_full(true)
  for label in ["Next shot", "Hand it in", "Train your eye"] { tab.click(label) }
  answer(tab, is_right: false)
  tab.hide()
  tab.show()
  expect tab.texts(css(".outcome p")) == ["The difference grows."]
  tab.click("Logbook")
  expect tab.count(css("tbody tr")) == 2
}

test "an answer moves the newest saved level, even if the tab hasn't heard of it yet" {
  tab = open_tab("/")
  tab.click("Train your eye")
  tab.store(:local, "progress", three_levels, is_heard: false)
  answer(tab, is_right: false)
  expect tab.texts(css(".qualities small")) == ["Level 2 of 8", "Level 5 of 8", "Level 7 of 8"]
}

const unreadable = "The saved logbook couldn't be read, so it starts empty."

const not_set_aside =
  "Its text couldn't be set aside, so it stays where it is. This browser's storage may be full."

// Hands in some charts, cuts the saved logbook short, reloads, and returns the damaged text.
fn damage_after(tab: BrowserTab, takes: Int) -> Text {
  for _ in 0..takes {
    for label in ["Hand it in", "Revise it"] { tab.click(label) }
  }

  sound = tab.stored(:local, "progress") else panic("it wasn't saved")
  damaged = sound.first_bytes(sound.size - 1)
  tab.store(:local, "progress", damaged)
  tab.reload()
  damaged
}

// The notice about a failed save has a "Dismiss" too.
fn dismiss(tab: BrowserTab) { tab.click(css(".alert.warning button")) }

fn stored_texts(tab: BrowserTab) -> List<Text> {
  tab.stored_keys(:local).filter_map(key => tab.stored(:local, key))
}

test "a second damaged logbook is kept beside the first, and both outlast erasing" {
  tab = open_tab("/")
  first = damage_after(tab, 6)
  dismiss(tab)
  second = damage_after(tab, 1)
  dismiss(tab)
  for _ in 0..2 {
    expect tab.stored(:local, "progress.unread") == first
    expect tab.stored(:local, "progress.unread.2") == second and warnings(tab) == []
    tab.click("Hand it in")
    erase_logbook(tab)
  }
}

test "dismissing, handing in and erasing each set a damaged logbook aside under the next key" {
  tab = open_tab("/")
  first = damage_after(tab, 3)
  dismiss(tab)
  second = damage_after(tab, 2)
  third = damage_after(tab, 1)
  erase_logbook(tab)
  keys = ["progress.unread", "progress.unread.2", "progress.unread.3"]
  expect keys.map(key => tab.stored(:local, key)) == [first, second, third] and warnings(tab) == []
}

test "if the browser saves nothing, a damaged logbook stays where it is, and the page says so" {
  tab = open_tab("/")
  damaged = damage_after(tab, 6)
  expect warnings(tab) == [unreadable]
  tab.set_storage_full(true)
  if each(false, true) { erase_logbook(tab) } else { dismiss(tab) }
  expect tab.stored(:local, "progress") == damaged
  expect warnings(tab)[..2] == [unreadable, not_set_aside]

  tab.set_storage_full(false)
  dismiss(tab)
  expect tab.stored(:local, "progress.unread") == damaged and not tab.is_visible(unreadable)
}

// The simulated browser has no quota, and asking about layout moves a test to Chromium. That gives
// a site 5 MiB of characters, keys included.
fn leave_free(tab: BrowserTab, characters: Int) {
  _ = tab.bounding_box(css("main"))
  used = (tab.stored_keys(:local) + stored_texts(tab)).sum(text => text.size)
  tab.store(:local, "filler", "x".repeat(5 * 1024 * 1024 - used - "filler".size - characters))
}

test "with room for a new logbook but not for a copy, a damaged one stays where it is" {
  set_time_limit(120s)
  tab = open_tab("/")
  damaged = damage_after(tab, 6)
  leave_free(tab, 400)
  match each("Dismiss", "Erase", "Hand it in") {
    "Dismiss" => dismiss(tab)
    "Erase" => erase_logbook(tab)
    else => tab.click("Hand it in")
  }

  expect tab.stored(:local, "progress") == damaged
  expect warnings(tab) == [unreadable, not_set_aside]
}

test "no damaged logbook's text is ever lost, whatever two tabs do as room comes and goes" {
  set_time_limit(120s)
  tabs = [open_tab("/"), open_tab("/")]
  var rng = random.new(each(0..8)), damaged = List<Text>(), is_full = false
  for _ in 0..40 {
    tab = tabs[rng.below(2)]
    is_damaged = damaged.any(text => tab.stored(:local, "progress") == text)
    match rng.below(10) {
      0 | 1 => if not is_damaged {
        damaged.push("\{\"takes\":[{damaged.size}")
        tab.store(:local, "progress", damaged.last(), is_heard: rng.below(2) == 0)
      }
      2 | 3 => {
        is_full = not is_full
        for either in tabs { either.set_storage_full(is_full) }
      }
      4 => tab.reload()
      5 => tab.click(if tab.is_visible("Revise it") { "Revise it" } else { "Hand it in" })
      6 => {
        tab.click("Train your eye")
        _ = guess(tab)
        tab.click(if tab.is_visible("Next pair") { "Next pair" } else { "Another round" })
        tab.click("Rebuild a shot")
      }
      choice => {
        if choice == 7 {
          erase_logbook(tab)
          expect logbook(tab) == []
        } else if tab.is_visible(unreadable) {
          dismiss(tab)
        } else {
          continue
        }

        // The text stays just when there's no room, and only then is there a warning about it.
        stays = is_damaged and is_full
        expect damaged.any(text => tab.stored(:local, "progress") == text) == stays
        expect tab.is_visible(unreadable) == stays and tab.is_visible(not_set_aside) == stays
      }
    }

    kept = stored_texts(tab)
    expect damaged.filter(text => not kept.has(text)) == []
  }
}

test "a take that was waiting for room is saved once the damaged logbook has been set aside" {
  tab = open_tab("/")
  damaged = damage_after(tab, 1)
  tab.set_storage_full(true)
  tab.click("Hand it in")
  tab.set_storage_full(false)
  if each(false, true) { dismiss(tab) }
  for label in ["Next shot", "Hand it in"] { tab.click(label) }
  expect not tab.is_visible(unreadable)
  tab.reload()
  expect logbook(tab).size == 2 and tab.stored(:local, "progress.unread") == damaged
}

test "after a save has failed, erasing keeps a damaged logbook that the tab hasn't read" {
  set_time_limit(120s)
  tab = open_tab("/")
  tab.set_storage_full(true)
  tab.click("Hand it in")
  tab.set_storage_full(false)
  damaged = "\{".repeat(1000)
  tab.store(:local, "progress", damaged)
  leave_free(tab, 400)
  erase_logbook(tab)
  expect tab.stored(:local, "progress") == damaged and logbook(tab) == []
  expect warnings(tab) == [unreadable, not_set_aside]
}
