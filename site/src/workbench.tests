import test_tabs { BrowserTab, css, open_tab }
import ./helpers { copied_link, hand_in, holds, set_ticks, ticks, time_cut_12 }

with test_tabs

// Points the mouse at a share of the way from A to B.
fn point_at_track(tab: BrowserTab, share: F64) {
  track = css("#tick-track")
  tab.point_at(track, share * tab.bounding_box(track).width, 60.0)
}

test "a tick that Undo took away in the middle of its drag comes back still, as its link has it" {
  set_time_limit(120s)
  senior = open_tab("/")
  senior.click("Set a shot")
  senior.type("Title", "Cut 12")
  senior.type("In-betweens", "4")
  point_at_track(senior, 0.8)
  senior.pointer_down()
  point_at_track(senior, 0.79)
  senior.press("ctrl+z")
  senior.pointer_up()
  for label in ["Redo", "Hold A longer"] { senior.click(label) }
  for place in reverse 68..=80 { point_at_track(senior, F64(place) / 100.0) }
  expect ticks(senior) == [20, 40, 60, 80] and holds(senior) == [5, 3, 4, 4, 4, 4]

  apprentice = open_tab(copied_link(senior), browser: "another")
  hand_in(apprentice, [20, 40, 60, 80], [5, 3, 4, 4, 4])
  expect apprentice.texts(css(".score")) == ["100%"]
}

test "undoing a change of the frames lets go of the edge that's held, and keeps Redo" {
  set_time_limit(120s)
  tab = open_tab("/")
  time_cut_12(tab)
  tab.type("Frames", "36")
  strip = css("#strip")
  edge = tab.bounding_box(strip).width * 22.0 / 36.0
  tab.point_at(strip, edge, 14.0)
  tab.pointer_down()
  tab.press("ctrl+z")
  for moved in [1.0, 101.0] { tab.point_at(strip, edge + moved, 14.0) }
  tab.pointer_up()
  expect holds(tab) == [4, 2, 2, 3, 7]
  tab.click("Redo")
  expect holds(tab) == [8, 4, 4, 6, 14]
}

test "Undo on the desk lets go of the tick that's held, and keeps Redo" {
  tab = open_tab("/")
  set_ticks(tab, [30])
  point_at_track(tab, 0.3)
  tab.pointer_down()
  point_at_track(tab, 0.4)
  expect ticks(tab) == [40, 50, 75]
  tab.press("ctrl+z")
  point_at_track(tab, 0.41)
  tab.pointer_up()
  expect ticks(tab) == [25, 50, 75]
  tab.click("Redo")
  expect ticks(tab) == [30, 50, 75]
}
