import random { Rng }
import test_tabs { BrowserTab, css, open_tab }
import ./chart { Chart }
import ./helpers { copied_link, hand_in, holds, link_to, set_ticks, ticks, time_cut_12 }
import ./timing { Timing, cut_12 }

with test_tabs

// Points the mouse at a share of the way from A to B.
fn point_at_track(tab: BrowserTab, share: F64) {
  track = css("#tick-track")
  tab.point_at(track, share * tab.bounding_box(track).width, 60.0)
}

test "a tick that Undo took away in the middle of its drag comes back still, as its link has it" {
  set_time_limit(120s)
  senior = open_tab("/")
  senior.click("Set a shot")
  senior.type("Title", "Cut 12")
  senior.type("In-betweens", "4")
  point_at_track(senior, 0.8)
  senior.pointer_down()
  point_at_track(senior, 0.79)
  senior.press("ctrl+z")
  senior.pointer_up()
  for label in ["Redo", "Hold A longer"] { senior.click(label) }
  for place in reverse 68..=80 { point_at_track(senior, F64(place) / 100.0) }
  expect ticks(senior) == [20, 40, 60, 80] and holds(senior) == [5, 3, 4, 4, 4, 4]

  apprentice = open_tab(copied_link(senior), browser: "another")
  hand_in(apprentice, [20, 40, 60, 80], [5, 3, 4, 4, 4])
  expect apprentice.texts(css(".score")) == ["100%"]
}

test "undoing a change of the frames lets go of the edge that's held, and keeps Redo" {
  set_time_limit(120s)
  tab = open_tab("/")
  time_cut_12(tab)
  tab.type("Frames", "36")
  strip = css("#strip")
  edge = tab.bounding_box(strip).width * 22.0 / 36.0
  tab.point_at(strip, edge, 14.0)
  tab.pointer_down()
  tab.press("ctrl+z")
  for moved in [1.0, 101.0] { tab.point_at(strip, edge + moved, 14.0) }
  tab.pointer_up()
  expect holds(tab) == [4, 2, 2, 3, 7]
  tab.click("Redo")
  expect holds(tab) == [8, 4, 4, 6, 14]
}

test "Undo on the desk lets go of the tick that's held, and keeps Redo" {
  tab = open_tab("/")
  set_ticks(tab, [30])
  point_at_track(tab, 0.3)
  tab.pointer_down()
  point_at_track(tab, 0.4)
  expect ticks(tab) == [40, 50, 75]
  tab.press("ctrl+z")
  point_at_track(tab, 0.41)
  tab.pointer_up()
  expect ticks(tab) == [25, 50, 75]
  tab.click("Redo")
  expect ticks(tab) == [30, 50, 75]
}

fn shown(tab: BrowserTab) -> Chart { Chart.written(ticks(tab), holds(tab)) }

// `place` is in pixels from the sheet's corner.
fn point_near(tab: BrowserTab, place: (F64, F64), offset: F64) {
  tab.point_at(css(".sheet"), place.0 + offset, place.1)
}

// Presses the mouse on a tick or an edge, drags it some way, and returns where the press was. The
// mouse ends up over no mark, so that none hears the button by chance.
fn start_drag(tab: BrowserTab, label: Str) -> (F64, F64) {
  tab.hover(label)
  (sheet, mark) = (tab.bounding_box(css(".sheet")), tab.bounding_box(label))
  place = (mark.x + mark.width / 2.0 - sheet.x, mark.y + mark.height / 2.0 - sheet.y)
  tab.pointer_down()
  point_near(tab, (place.0, 10.0), -40.0)
  place
}

// The last marks are the ones that a change of the in-betweens takes away.
fn last_mark(tab: BrowserTab, is_tick: Bool) -> Text {
  if is_tick { "Tick {ticks(tab).size}" } else { "Frames before drawing B" }
}

// Makes a change that can be undone, and that leaves room to drag.
fn change_something(tab: BrowserTab, is_draft: Bool, edit rng: Rng) {
  match rng.below(if is_draft { 4 } else { 2 }) {
    0 => tab.press_in("Tick 1", "left")
    1 => tab.press_in("Frames before drawing 1", "right")
    2 => tab.type("Frames", "{18 + rng.below(31)}")
    else => tab.type("In-betweens", "{2 + rng.below(4)}")
  }
}

test "Undo and Redo do the same in the middle of any drag as with none, and nothing moves after" {
  set_time_limit(120s)
  tab = open_tab("/")
  (is_draft, is_tick) = (each(false, true), each(false, true))
  if is_draft { tab.click("Set a shot") }
  tab.click("Pause")
  var rng = random.new(if is_tick { 1 } else { 2 })
  for round in 0..8 {
    before = shown(tab)
    while shown(tab) == before { change_something(tab, is_draft, edit rng) }
    after = shown(tab)
    is_redo = round % 2 == 1
    if is_redo { tab.click("Undo") }

    place = start_drag(tab, last_mark(tab, is_tick))
    expect shown(tab) != before and shown(tab) != after
    tab.press(if is_redo { "ctrl+shift+z" } else { "ctrl+z" })
    point_near(tab, place, -80.0)
    expect shown(tab) == (if is_redo { after } else { before })
    tab.pointer_up()
    if not is_redo { tab.click("Redo") }
    expect shown(tab) == after and tab.is_disabled("Redo")
  }
}

test "whatever interrupts a drag, once the button is up the chart stays still, and is the link's" {
  set_time_limit(120s)
  tab = open_tab("/")
  time_cut_12(tab)
  tab.click("Pause")
  is_tick = each(true, false)
  for interruption in each<List<Text>>(
    ["ctrl+z", "ctrl+shift+z", "escape", "left"],
    ["Start over", "Help", "Logbook", "In-betweens"],
  ) {
    for count in ["3", "4"] { tab.type("In-betweens", count) }
    place = start_drag(tab, last_mark(tab, is_tick))
    match interruption {
      "Start over" | "Help" | "Logbook" => tab.press_in(interruption, "enter")
      "In-betweens" => tab.type(interruption, "3")
      else => tab.press(interruption)
    }

    tab.pointer_up()
    if interruption == "Help" { tab.click("Close") }
    tab.click("Set a shot")
    if tab.is_enabled("Redo") { tab.click("Redo") }
    tab.type("In-betweens", "4")
    for _ in 0..2 { tab.click("Hold A longer") }

    dropped = shown(tab)
    for offset in [0.0, -8.0, -16.0, -40.0] { point_near(tab, place, offset) }
    expect shown(tab) == dropped
    expect copied_link(tab) == link_to(Timing { ..cut_12, chart: dropped })
  }
}
