// Every test of "reduce motion" is here, whichever screen it's about.
import random { Rng }
import test_tabs { BrowserTab, css, open_blank_tab, wait }
import ./helpers { counter, remove_open_shot }
import ./samples { cut_12, link_to }

with test_tabs

fn open_with_less_motion() -> BrowserTab {
  tab = open_blank_tab()
  tab.set_reduced_motion(true)
  tab.set_frame_rate(10)
  tab.visit("/")
  tab
}

test "for someone who prefers less motion, nothing plays until they ask" {
  tab = open_with_less_motion()
  wait(1s)
  expect counter(tab) == "Ready"
  tab.click("Play")
  wait(1s)
  expect counter(tab) != "Ready"
}

test "with less motion, opening a shot, handing it in and revising it all wait for Play" {
  tab = open_with_less_motion()
  for label in ["Shot 2: The big drum", "Hand it in", "Revise it"] {
    tab.click(label)
    wait(2s)
    expect counter(tab) == "Ready" and tab.is_visible("Play")
  }

  tab.click("Play")
  wait(1s)
  expect counter(tab) != "Ready"
}

test "with less motion, each pair and each answer waits for Play" {
  tab = open_with_less_motion()
  for label in ["Train your eye", "It's clip 1", "Next pair"] {
    tab.click(label)
    wait(1s)
    expect tab.count(css(".waiting")) == 2
    tab.click("Play")
    wait(1s)
    expect tab.count(css(".clip-first .waiting")) == 0
  }
}

test "with less motion, the draft waits for Play, whatever is typed or chosen" {
  tab = open_with_less_motion()
  tab.click("Set a shot")
  for (field, text) in [("Title", "p"), ("Hint", "p"), ("Frames", "30"), ("In-betweens", "5")] {
    tab.type(field, text)
  }

  tab.press_in("Scene", "p")
  wait(1s)
  expect counter(tab) == "Ready"
  tab.click("Play")
  wait(1s)
  expect counter(tab) != "Ready"
}

test "with less motion, a shot that arrives waits for Play, and so does shot 1 after it's removed" {
  tab = open_blank_tab()
  tab.set_reduced_motion(true)
  if each(false, true) {
    tab.visit("/")
    tab.click("Play")
  }

  tab.visit(link_to(cut_12))
  wait(1s)
  expect counter(tab) == "Ready"
  tab.click("Play")
  remove_open_shot(tab)
  wait(1s)
  expect counter(tab) == "Ready"
}

fn is_playing(tab: BrowserTab) -> Bool { tab.is_visible("Pause") }

fn is_at_start(tab: BrowserTab) -> Bool {
  tab.is_visible("Ready") or tab.count(css(".clip .waiting")) == 2
}

fn open_screen(tab: BrowserTab) -> Text { tab.texts(css("[role=tab][aria-selected=true]"))[0] }

// Presses any key of a shortcut, or any button that has words on it, and returns which.
fn press_anything(tab: BrowserTab, edit rng: Rng) -> Text {
  if rng.below(4) == 0 {
    key = ["p", "o", "m", "b", ",", ".", "1", "2"][rng.below(8)]
    tab.press(key)
    return key
  }

  buttons = ["[role=tab]", "main button:not(nav *)", "main button"][rng.below(3)]
  labels = tab.texts(css(buttons)).filter(label => not label.is_blank())
  label = labels[rng.below(labels.size)]
  tab.click(css(buttons, text: label))
  if label == "Erase the logbook" { tab.click("Erase") }
  label
}

test "with less motion, nothing but Play and the shortcuts that play ever starts a motion" {
  set_time_limit(120s)
  tab = open_with_less_motion()
  var rng = random.new(each(0..3))
  for _ in 0..50 {
    if tab.is_visible("Play") and rng.below(2) == 0 { tab.click("Play") }
    wait(600ms)
    while is_playing(tab) and is_at_start(tab) { wait(200ms) }

    (was_playing, screen) = (is_playing(tab), open_screen(tab))
    pressed = press_anything(tab, edit rng)
    if pressed is "Play" | "Pause" | "p" | "o" | "m" | "b" | "," | "." { continue }

    // A motion that's playing has only carried on, and one that has stopped is at its start.
    stayed = open_screen(tab) == screen
    if is_playing(tab) {
      expect was_playing and stayed and not is_at_start(tab)
    } else if was_playing and stayed {
      expect is_at_start(tab)
    }
  }
}

test "with less motion, a motion that was left playing is paused at its start on coming back" {
  tab = open_with_less_motion()
  screen = each("Rebuild a shot", "Train your eye")
  for label in [screen, "Play"] { tab.click(label) }
  wait(1s)
  expect not is_at_start(tab)
  for label in ["Logbook", screen] { tab.click(label) }
  wait(1s)
  expect is_at_start(tab) and not is_playing(tab)
}

test "with less motion, a round that another tab restarts waits for Play" {
  tab = open_with_less_motion()
  for label in ["Train your eye", "Play"] { tab.click(label) }
  wait(1s)
  tab.store(:local, "progress", `{"easing":{"level":7}}`)
  wait(1s)
  expect is_at_start(tab) and not is_playing(tab)
}

test "with less motion, a shortcut that Help lists as playing does play, but its button doesn't" {
  tab = open_with_less_motion()
  tab.click("Hand it in")
  for (key, button) in [("o", "Original"), ("m", "Mine"), ("b", "Both"), ("p", "Both")] {
    tab.press(key)
    wait(1s)
    expect counter(tab) != "Ready"
    tab.click(button)
    wait(1s)
    expect counter(tab) == "Ready"
  }
}

test "asking for less motion takes effect without a reload, and so does no longer asking" {
  tab = open_blank_tab()
  tab.visit("/")
  tab.set_reduced_motion(true)
  for label in ["Shot 2: The big drum", "Train your eye"] {
    tab.click(label)
    expect not is_playing(tab)
  }

  tab.set_reduced_motion(false)
  tab.click("It's clip 1")
  expect is_playing(tab)
}
