import random { Rng }
import test_tabs { BrowserTab, css, open_tab }
import ./chart { Chart }
import ./helpers { copied_link, hand_in, holds, set_ticks, ticks, time_cut_12 }
import ./pointer { Spot, on_strip, on_track, point_at, press_at, start_drag }
import ./samples { cut_12, link_to }
import ./timing { Timing }

with test_tabs

test "a tick that Undo took away in the middle of its drag comes back still, as its link has it" {
  set_time_limit(120s)
  senior = open_tab("/")
  senior.click("Set a shot")
  senior.type("Title", "Cut 12")
  senior.type("In-betweens", "4")
  start_drag(senior, on_track(80), on_track(79))
  senior.press("ctrl+z")
  senior.pointer_up()
  for label in ["Redo", "Hold A longer"] { senior.click(label) }
  for place in reverse 68..=80 { point_at(senior, on_track(place)) }
  expect ticks(senior) == [20, 40, 60, 80] and holds(senior) == [5, 3, 4, 4, 4, 4]

  apprentice = open_tab(copied_link(senior), browser: "another")
  hand_in(apprentice, [20, 40, 60, 80], [5, 3, 4, 4, 4])
  expect apprentice.texts(css(".score")) == ["100%"]
}

test "undoing a change of the frames lets go of the edge that's held, and keeps Redo" {
  set_time_limit(120s)
  tab = open_tab("/")
  time_cut_12(tab)
  tab.type("Frames", "36")
  edge = on_strip(22, frames: 36)
  press_at(tab, edge)
  tab.press("ctrl+z")
  for moved in [1.0, 101.0] { point_at(tab, edge.shifted(moved)) }
  tab.pointer_up()
  expect holds(tab) == [4, 2, 2, 3, 7]
  tab.click("Redo")
  expect holds(tab) == [8, 4, 4, 6, 14]
}

test "Undo on the desk lets go of the tick that's held, and keeps Redo" {
  tab = open_tab("/")
  set_ticks(tab, [30])
  start_drag(tab, on_track(30), on_track(40))
  expect ticks(tab) == [40, 50, 75]
  tab.press("ctrl+z")
  point_at(tab, on_track(41))
  tab.pointer_up()
  expect ticks(tab) == [25, 50, 75]
  tab.click("Redo")
  expect ticks(tab) == [30, 50, 75]
}

test "a hand-in keeps a drag as far as it has gone, and the pointer can't move the chart after" {
  tab = open_tab("/")
  is_tick = each(true, false)
  (from, to, further) = if is_tick {
    (on_track(25), on_track(40), on_track(45))
  } else {
    (on_strip(4), on_strip(7), on_strip(8))
  }

  start_drag(tab, from, to)
  tab.press_in("Hand it in", "enter")
  point_at(tab, further)
  tab.pointer_up()
  if is_tick {
    expect ticks(tab) == [40, 50, 75] and tab.texts(css(".score")) == ["12%"]
  } else {
    expect holds(tab) == [7, 2, 5, 5, 5] and tab.texts(css(".stamp")) == ["Retake"]
  }

  tab.click("Revise it")
  expect tab.is_disabled("Undo")
}

test "a tick is still held after another change, and its drag is then a step of its own" {
  tab = open_tab("/")
  start_drag(tab, on_track(25), on_track(40))
  (target, key, between) = each<(Text, Text, Int)>(
    ("Tick 1", "right", 41),
    ("Start over", "enter", 25),
    ("Shot 1: Rolling to rest", "enter", 25),
  )
  tab.press_in(target, key)
  expect ticks(tab) == [between, 50, 75]
  point_at(tab, on_track(45))
  tab.pointer_up()
  expect ticks(tab) == [45, 50, 75]
  tab.click("Undo")
  expect ticks(tab) == [between, 50, 75]
}

test "the desk and the draft each keep their own speed, pause and onion skin, until a reload" {
  tab = open_tab("/")
  for label in ["Set a shot", "½", "Onion skin", "Pause", "Rebuild a shot"] { tab.click(label) }
  expect playback(tab) == ("Full speed", "Pause", 5)
  for label in ["¼", "Shot 2: The big drum"] { tab.click(label) }
  for offered in ["Play", "Pause"] {
    tab.press("p")
    expect playback(tab) == ("¼", offered, 5)
  }

  tab.click("Set a shot")
  expect playback(tab) == ("½", "Play", 0)
  tab.reload()
  expect playback(tab) == ("Full speed", "Pause", 5)
}

// The speed, what the button beside it offers, and how many drawings the onion skin shows.
fn playback(tab: BrowserTab) -> (Text, Text, Int) {
  speed = tab.texts(css("[aria-label=Speed] [aria-pressed=true]"))[0]
  (speed, tab.texts(css(".play"))[0], tab.count(css(".cel-onion")))
}

fn shown(tab: BrowserTab) -> Chart { Chart.written(ticks(tab), holds(tab)) }

// The last marks are the ones that a change of the in-betweens takes away.
fn last_mark(tab: BrowserTab, is_tick: Bool) -> Spot {
  (places, frames) = (ticks(tab), holds(tab))
  if is_tick { return on_track(places[places.size - 1]) }
  on_strip(frames[..frames.size - 1].sum(), frames: frames.sum())
}

// Some way to the left, and over the stage, so that no mark hears the button by chance.
fn away_from(mark: Spot) -> Spot { mark.shifted(-40.0, down: -300.0) }

// Makes a change that can be undone, and that leaves room to drag.
fn change_something(tab: BrowserTab, is_draft: Bool, edit rng: Rng) {
  match rng.below(if is_draft { 4 } else { 2 }) {
    0 => tab.press_in("Tick 1", "left")
    1 => tab.press_in("Frames before drawing 1", "right")
    2 => tab.type("Frames", "{18 + rng.below(31)}")
    else => tab.type("In-betweens", "{2 + rng.below(4)}")
  }
}

test "Undo and Redo do the same in the middle of any drag as with none, and nothing moves after" {
  set_time_limit(120s)
  tab = open_tab("/")
  (is_draft, is_tick) = (each(false, true), each(false, true))
  if is_draft { tab.click("Set a shot") }
  tab.click("Pause")
  var rng = random.new(if is_tick { 1 } else { 2 })
  for round in 0..8 {
    before = shown(tab)
    while shown(tab) == before { change_something(tab, is_draft, edit rng) }
    after = shown(tab)
    is_redo = round % 2 == 1
    if is_redo { tab.click("Undo") }

    mark = last_mark(tab, is_tick)
    start_drag(tab, mark, away_from(mark))
    expect shown(tab) != before and shown(tab) != after
    tab.press(if is_redo { "ctrl+shift+z" } else { "ctrl+z" })
    point_at(tab, mark.shifted(-80.0))
    expect shown(tab) == (if is_redo { after } else { before })
    tab.pointer_up()
    if not is_redo { tab.click("Redo") }
    expect shown(tab) == after and tab.is_disabled("Redo")
  }
}

test "whatever interrupts a drag, once the button is up the chart stays still, and is the link's" {
  set_time_limit(120s)
  tab = open_tab("/")
  time_cut_12(tab)
  tab.click("Pause")
  is_tick = each(true, false)
  for interruption in each<List<Text>>(
    ["ctrl+z", "ctrl+shift+z", "escape", "left"],
    ["Start over", "Help", "Logbook", "In-betweens"],
  ) {
    for count in ["3", "4"] { tab.type("In-betweens", count) }
    mark = last_mark(tab, is_tick)
    start_drag(tab, mark, away_from(mark))
    match interruption {
      "Start over" | "Help" | "Logbook" => tab.press_in(interruption, "enter")
      "In-betweens" => tab.type(interruption, "3")
      else => tab.press(interruption)
    }

    tab.pointer_up()
    if interruption == "Help" { tab.click("Close") }
    tab.click("Set a shot")
    if tab.is_enabled("Redo") { tab.click("Redo") }
    tab.type("In-betweens", "4")
    for _ in 0..2 { tab.click("Hold A longer") }

    dropped = shown(tab)
    for offset in [0.0, -8.0, -16.0, -40.0] { point_at(tab, mark.shifted(offset)) }
    expect shown(tab) == dropped
    expect copied_link(tab) == link_to(Timing { ..cut_12, chart: dropped })
  }
}
