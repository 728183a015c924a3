import test_tabs { BrowserTab, css, open_tab, wait }
import ./helpers {
  counter, held, holds, open_chart, set_holds, set_ticks, ticks, time_cut_12, watch_ball,
}
import ./pointer { on_strip, on_track, slide, touch }

with test_tabs

test "the draft plays as it's timed" {
  tab = open_tab("/")
  time_cut_12(tab)
  expect tab.count(css("#stage .cel-painted .sleeve")) == 1
  tab.type("Scene", "Temari ball")
  expect watch_ball(tab, "#stage .cel-painted") == held([0, 50, 75, 88, 100], [4, 2, 2, 3, 7])
}

test "changing the frames stretches the holds, the in-betweens evens the chart, and both undo" {
  tab = open_tab("/")
  time_cut_12(tab)
  tab.type("Frames", "20")
  expect ticks(tab) == [50, 75, 88] and holds(tab) == [5, 2, 2, 3, 8]
  tab.type("In-betweens", "2")
  expect ticks(tab) == [33, 67] and holds(tab) == [5, 5, 5, 5]

  tab.click("Undo")
  tab.press_in("Tick 1", "ctrl+z")
  expect ticks(tab) == [50, 75, 88] and holds(tab) == [4, 2, 2, 3, 7]
  expect tab.value("Frames") == "18" and tab.value("In-betweens") == "3"
  tab.click("Start over")
  expect ticks(tab) == [25, 50, 75] and holds(tab) == [3, 4, 3, 4, 4]
}

test "a draft with twice the frames has twice the holds, and plays with them" {
  tab = open_tab("/")
  time_cut_12(tab)
  tab.type("Frames", "36")
  expect ticks(tab) == [50, 75, 88] and holds(tab) == [8, 4, 4, 6, 14]
  tab.type("Scene", "Temari ball")
  expect watch_ball(tab, "#stage .cel-painted") == held([0, 50, 75, 88, 100], [8, 4, 4, 6, 14])
}

test "an exact half rounds up, and the longest draft can be squeezed into the shortest" {
  tab = open_tab("/")
  tab.click("Set a shot")
  set_holds(tab, [6, 5, 1, 4])
  tab.type("Frames", "30")
  expect holds(tab) == [8, 6, 1, 5, 10]

  tab.type("Frames", "48")
  tab.type("In-betweens", "7")
  set_holds(tab, [8, 4, 4, 4, 4, 4, 4, 4])
  tab.type("Frames", "12")
  expect holds(tab) == [2, 1, 1, 1, 1, 1, 1, 1, 3]
}

test "only sizes within the limits are offered, and a shorter shot plays from its start" {
  tab = open_tab("/")
  tab.click("Set a shot")
  expect tab.count(css(".size option")) == 37 + 7
  tab.type("Frames", "48")
  tab.type("In-betweens", "7")
  wait(2s)
  tab.press_in("Tick 1", "p")
  expect counter(tab).ends_with(" / 48") and tab.is_visible("Play")
  tab.type("Frames", "12")
  expect counter(tab) == "Ready" and holds(tab) == [1, 1, 2, 1, 1, 2, 1, 1, 2]
  tab.type("In-betweens", "1")
  expect ticks(tab) == [50]
}

fn everything_stored(tab: BrowserTab) -> List<(Text, Text?)> {
  tab.stored_keys(:local).map(key => (key, tab.stored(:local, key)))
}

test "the draft lasts until a reload, and changes neither the desk nor what's saved" {
  tab = open_tab("/")
  set_ticks(tab, [30])
  (desk, stored) = (open_chart(tab), everything_stored(tab))
  time_cut_12(tab)
  tab.press_in("Tick 1", "ctrl+z")
  tab.press("ctrl+shift+z")
  tab.click("Copy link")
  timed = open_chart(tab)
  tab.click("Rebuild a shot")
  expect open_chart(tab) == desk and everything_stored(tab) == stored
  tab.click("Undo")
  expect ticks(tab) == [25, 50, 75]

  tab.click("Set a shot")
  expect open_chart(tab) == timed and holds(tab) == [4, 2, 2, 3, 7]
  expect tab.value("Title") == "Cut 12" and tab.value("Hint") == "Mind the wrist."
  tab.reload()
  tab.click("Set a shot")
  expect tab.value("Title") == "" and ticks(tab) == [25, 50, 75]
}

test "a tick and an edge of the draft can be dragged" {
  tab = open_tab("/")
  tab.click("Set a shot")
  for (from, to) in [(on_track(25), on_track(40)), (on_strip(4), on_strip(6))] {
    touch(tab, from)
    slide(tab, to)
    tab.finger_up()
  }

  expect ticks(tab) == [40, 50, 75] and holds(tab) == [6, 3, 5, 5, 5]
}
