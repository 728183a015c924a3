import test_tabs { css, open_tab }
import ./helpers { held, set_ticks, ticks, watch_ball }
import ./pointer { on_track, point_at, slide, start_drag, touch }

with test_tabs

test "the chart, the stage's guide and the apprentice's playback all follow the ticks" {
  tab = open_tab("/")
  expect ticks(tab) == [25, 50, 75]
  set_ticks(tab, [12, 41, 83])
  expect tab.attribute(css("#tick-track .ticks"), "d")
    == "M0 22v16M120 22v16M410 22v16M830 22v16M1000 22v16"
  expect tab.attribute(css(".guide text", text: "2"), "x") == "315"
  tab.click("Mine")
  expect tab.count(css("#stage .cel-painted")) == 0
  expect watch_ball(tab, "#stage .cel-pencil") == held([0, 12, 41, 83, 100], [4, 5, 5, 5, 5])
}

test "no tick reaches a key pose" {
  tab = open_tab("/")
  tab.press_in("Tick 1", "end")
  tab.press("right")
  expect ticks(tab) == [97, 98, 99]
  tab.press_in("Tick 3", "home")
  expect ticks(tab) == [1, 2, 3]
}

test "a drag pushes a neighbor, lets it spring back, and is one step to undo" {
  tab = open_tab("/")
  start_drag(tab, on_track(25), on_track(60))
  expect ticks(tab) == [60, 61, 75]
  point_at(tab, on_track(40))
  tab.pointer_up()
  point_at(tab, on_track(41))
  expect ticks(tab) == [40, 50, 75]
  tab.click("Undo")
  expect ticks(tab) == [25, 50, 75] and tab.is_disabled("Undo")
  tab.click("Redo")
  expect ticks(tab) == [40, 50, 75]
}

test "Escape calls off a drag, even if the pointer goes on moving" {
  tab = open_tab("/")
  start_drag(tab, on_track(25), on_track(60))
  tab.press("escape")
  point_at(tab, on_track(70))
  tab.pointer_up()
  expect ticks(tab) == [25, 50, 75] and tab.is_disabled("Undo")
}

test "a second finger takes over from the first, and an interrupted touch changes nothing" {
  tab = open_tab("/")
  touch(tab, on_track(25))
  slide(tab, on_track(10))
  touch(tab, on_track(75), finger: 2)
  slide(tab, on_track(90), finger: 2)
  slide(tab, on_track(30))
  expect ticks(tab) == [10, 50, 90]
  tab.cancel_touch()
  expect ticks(tab) == [10, 50, 75]
}

test "each shot keeps its own chart, and Undo never reaches into another" {
  tab = open_tab("/")
  set_ticks(tab, [30])
  tab.click("Shot 3: Come on in")
  expect ticks(tab) == [20, 40, 60, 80] and tab.is_disabled("Undo")
  tab.click("Shot 1: Rolling to rest")
  expect ticks(tab) == [30, 50, 75]
  tab.click("Start over")
  expect ticks(tab) == [25, 50, 75]
  tab.click("Undo")
  expect ticks(tab) == [30, 50, 75]
}

test "the onion skin shows every drawing, and can be put away" {
  tab = open_tab("/")
  expect tab.count(css(".cel-onion")) == 5
  tab.click("Onion skin")
  expect tab.count(css(".cel-onion")) == 0
}

test "a drag ends when its shot or its screen is left" {
  tab = open_tab("/")
  start_drag(tab, on_track(25), on_track(40))
  tab.press_in("Shot 2: The big drum", "enter")
  point_at(tab, on_track(10))
  tab.pointer_up()
  expect ticks(tab) == [25, 50, 75]

  start_drag(tab, on_track(25), on_track(40))
  tab.press_in("Rebuild a shot", "right")
  tab.pointer_up()
  tab.click("Rebuild a shot")
  point_at(tab, on_track(27))
  expect ticks(tab) == [25, 50, 75]
}
