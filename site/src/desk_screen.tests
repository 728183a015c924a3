import test_tabs { BrowserTab, css, open_tab }
import ./helpers { holds, ticks }

with test_tabs

// A row of marks: its height for a finger, its length, and the places of its first and last marks.
table Row  | selector: Str | y: F64 | length: Int | first: Int | last: Int {
  tick_row | "#tick-track" | 50.0   | 100         | 25         | 75
  edge_row | "#strip"      | 14.0   | 24          | 4          | 19
}

fn Row.x(self, tab: BrowserTab, place: Int) -> F64 {
  tab.bounding_box(css(@selector)).width * F64(place) / F64(@length)
}

fn Row.touch(self, tab: BrowserTab, place: Int, finger: Int) {
  tab.finger_down(css(@selector), @x(tab, place), @y, finger: finger)
}

fn Row.slide(self, tab: BrowserTab, place: Int, finger: Int) {
  tab.finger_move(css(@selector), @x(tab, place), @y, finger: finger)
}

fn Row.places(self, tab: BrowserTab) -> List<Int> {
  if self == :tick_row { return ticks(tab) }
  frames = holds(tab)
  List.filled_by(frames.size - 1, i => frames[..i + 1].sum())
}

test "a second finger takes over from the first on any two marks, and each drag is a step to undo" {
  set_time_limit(120s)
  tab = open_tab("/")
  (one, two) = (Row.all[each(0..2)], Row.all[each(0..2)])
  for lifts_first in [1, 2] {
    one.touch(tab, one.first, 1)
    one.slide(tab, one.first + 3, 1)
    two.touch(tab, two.last, 2)
    two.slide(tab, two.last + 3, 2)
    one.slide(tab, one.first + 1, 1)
    if lifts_first == 1 { tab.finger_up(finger: 1) }
    expect two.places(tab).last() == two.last + 3
    two.slide(tab, two.last + 4, 2)
    tab.finger_up(finger: 2)
    if lifts_first == 2 {
      one.slide(tab, one.first + 2, 1)
      tab.finger_up(finger: 1)
    }

    expect one.places(tab).first() == one.first + 3 and two.places(tab).last() == two.last + 4
    tab.click("Undo")
    expect one.places(tab).first() == one.first + 3 and two.places(tab).last() == two.last
    tab.click("Undo")
    expect one.places(tab).first() == one.first and tab.is_disabled("Undo")
  }
}

test "a drag is saved when it's dropped, unless another tab has changed the chart meanwhile" {
  set_time_limit(120s)
  tab = open_tab("/")
  row = Row.all[each(0..2)]
  row.touch(tab, row.first, 1)
  row.slide(tab, row.first + 3, 1)
  tab.finger_up()
  tab.reload()
  expect row.places(tab).first() == row.first + 3

  row.touch(tab, row.last, 1)
  row.slide(tab, row.last + 2, 1)
  tab.store(:local, "desk/Rolling to rest", none)
  row.slide(tab, row.last + 3, 1)
  tab.finger_up()
  tab.reload()
  expect row.places(tab).first() == row.first and row.places(tab).last() == row.last
}
