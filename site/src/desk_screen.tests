import test_tabs { BrowserTab, open_tab }
import ./helpers { holds, ticks }
import ./pointer { Spot, on_strip, on_track, slide, touch }
import ./samples { cut_12, link_to }

with test_tabs

// A row of marks, and the places of its first and last.
table Row  | first: Int | last: Int {
  tick_row | 25         | 75
  edge_row | 4          | 19
}

fn Row.at(self, place: Int) -> Spot {
  if self == :tick_row { on_track(place) } else { on_strip(place) }
}

fn Row.places(self, tab: BrowserTab) -> List<Int> {
  if self == :tick_row { return ticks(tab) }
  frames = holds(tab)
  List.filled_by(frames.size - 1, i => frames[..i + 1].sum())
}

test "a second finger takes over from the first on any two marks, and each drag is a step to undo" {
  set_time_limit(120s)
  tab = open_tab("/")
  (one, two) = (Row.all[each(0..2)], Row.all[each(0..2)])
  for lifts_first in [1, 2] {
    touch(tab, one.at(one.first))
    slide(tab, one.at(one.first + 3))
    touch(tab, two.at(two.last), finger: 2)
    slide(tab, two.at(two.last + 3), finger: 2)
    slide(tab, one.at(one.first + 1))
    if lifts_first == 1 { tab.finger_up(finger: 1) }
    expect two.places(tab).last() == two.last + 3
    slide(tab, two.at(two.last + 4), finger: 2)
    tab.finger_up(finger: 2)
    if lifts_first == 2 {
      slide(tab, one.at(one.first + 2))
      tab.finger_up(finger: 1)
    }

    expect one.places(tab).first() == one.first + 3 and two.places(tab).last() == two.last + 4
    tab.click("Undo")
    expect one.places(tab).first() == one.first + 3 and two.places(tab).last() == two.last
    tab.click("Undo")
    expect one.places(tab).first() == one.first and tab.is_disabled("Undo")
  }
}

test "a finger that has taken over on an edge holds on when the first one's touch is interrupted" {
  tab = open_tab("/")
  touch(tab, on_track(25))
  touch(tab, on_strip(4), finger: 2)
  slide(tab, on_strip(6), finger: 2)
  tab.fire_event("Tick 1", "pointercancel")
  expect holds(tab) == [4, 5, 5, 5, 5]
  slide(tab, on_strip(7), finger: 2)
  tab.finger_up(finger: 2)
  expect holds(tab) == [7, 2, 5, 5, 5]
}

test "a drag is saved when it's dropped, unless another tab has changed the chart meanwhile" {
  set_time_limit(120s)
  tab = open_tab("/")
  row = Row.all[each(0..2)]
  touch(tab, row.at(row.first))
  slide(tab, row.at(row.first + 3))
  tab.finger_up()
  tab.reload()
  expect row.places(tab).first() == row.first + 3

  touch(tab, row.at(row.last))
  slide(tab, row.at(row.last + 2))
  tab.store(:local, "desk/Rolling to rest", none)
  slide(tab, row.at(row.last + 3))
  tab.finger_up()
  tab.reload()
  expect row.places(tab).first() == row.first and row.places(tab).last() == row.last
}

test "a key that was meant for one shot's chart doesn't change the shot that takes its place" {
  tab = open_tab("/")
  tab.focus(each("Tick 1", "Frames before drawing 1"))
  tab.visit(link_to(cut_12))
  tab.press("right")
  expect ticks(tab) == [25, 50, 75] and holds(tab) == [3, 4, 3, 4, 4]
}
