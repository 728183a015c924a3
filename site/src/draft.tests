import random
import test_tabs { BrowserTab, open_tab }
import ./helpers { holds, set_holds, set_ticks, ticks, time_cut_12 }
import ./pointer { on_track, slide, touch }
import ./rhythm { stretched }

with test_tabs

fn holds_at(tab: BrowserTab, frames: Int) -> List<Int> {
  tab.type("Frames", "{frames}")
  holds(tab)
}

// From here, 36 frames gives one of two answers, which shows whether the row has gone on.
fn cut_12_at_12_frames() -> BrowserTab {
  tab = open_tab("/")
  time_cut_12(tab)
  expect holds_at(tab, 12) == [3, 1, 1, 2, 5]
  tab
}

const in_the_row: List<Int> = [8, 4, 4, 6, 14]
const in_a_new_row: List<Int> = [9, 3, 3, 6, 15]

test "lengths in a row are worked from the first, whatever is done to the title, hint or scene" {
  tab = cut_12_at_12_frames()
  (field, text) = each(("Hint", "Slower."), ("Title", "Cut 13"), ("Scene", "Paper balloon"))
  tab.type(field, text)
  expect holds_at(tab, 36) == in_the_row
  expect holds_at(tab, 18) == [4, 2, 2, 3, 7]
}

test "passing through every length moves no tick, and coming back gives back the holds" {
  tab = cut_12_at_12_frames()
  for frames in 13..=48 {
    expect holds_at(tab, frames).sum() == frames and ticks(tab) == [50, 75, 88]
  }

  expect holds_at(tab, 18) == [4, 2, 2, 3, 7]
}

test "setting the holds ends the row, and changing the in-betweens still evens the chart" {
  tab = cut_12_at_12_frames()
  set_holds(tab, [3, 2, 1, 1])
  expect holds(tab) == [3, 2, 1, 1, 5] and holds_at(tab, 24) == [6, 4, 2, 2, 10]
  tab.type("In-betweens", "2")
  expect ticks(tab) == [33, 67] and holds(tab) == [6, 6, 6, 6]
}

test "Undo and Redo end the row" {
  tab = cut_12_at_12_frames()
  tab.click("Undo")
  expect tab.value("Frames") == "18" and holds(tab) == [4, 2, 2, 3, 7]
  tab.click("Redo")
  expect tab.value("Frames") == "12" and holds(tab) == [3, 1, 1, 2, 5]
  expect holds_at(tab, 36) == in_a_new_row
}

test "each length in a row is one step to undo" {
  tab = cut_12_at_12_frames()
  expect holds_at(tab, 24) == [5, 3, 3, 4, 9] and holds_at(tab, 36) == in_the_row
  tab.click("Undo")
  expect holds(tab) == [5, 3, 3, 4, 9]
  tab.press_in("Tick 1", "ctrl+z")
  expect holds(tab) == [3, 1, 1, 2, 5] and holds_at(tab, 36) == in_a_new_row
}

test "starting over at a new length evens the chart there, keeps the title, and is a step to undo" {
  tab = open_tab("/")
  time_cut_12(tab)
  tab.type("Frames", "30")
  tab.click("Start over")
  expect ticks(tab) == [25, 50, 75] and holds(tab) == [6, 6, 6, 6, 6]
  expect tab.value("Title") == "Cut 12" and tab.is_visible("There's no link yet.")
  tab.click("Undo")
  expect ticks(tab) == [50, 75, 88] and holds(tab) == [7, 3, 3, 5, 12]
  tab.click("Undo")
  expect holds(tab) == [4, 2, 2, 3, 7]
}

test "a change ends the row even if the next one takes it back" {
  tab = cut_12_at_12_frames()
  if each(false, true) {
    for key in ["right", "left"] { tab.press_in("Tick 1", key) }
  } else {
    for label in ["Hold A longer", "Hold B longer"] { tab.click(label) }
    set_holds(tab, [3, 1, 1, 2])
  }

  expect ticks(tab) == [50, 75, 88] and holds(tab) == [3, 1, 1, 2, 5]
  expect holds_at(tab, 36) == in_a_new_row
}

test "what leaves the chart as it was doesn't end the row" {
  tab = cut_12_at_12_frames()
  for label in ["Copy link", "Pause", "Rebuild a shot", "Hold A longer", "Undo", "Set a shot"] {
    tab.click(label)
  }

  tab.press_in("Tick 1", "ctrl+shift+z")
  tab.type("In-betweens", "3")
  expect holds_at(tab, 36) == in_the_row
}

test "a drag ends the row only if it moves something" {
  tab = cut_12_at_12_frames()
  end = each(40, 50)
  touch(tab, on_track(50))
  for place in [30, end] { slide(tab, on_track(place)) }
  tab.finger_up()
  expect holds_at(tab, 36) == (if end == 50 { in_the_row } else { in_a_new_row })
}

test "set holds that look untouched at one length keep their rhythm for the rest of the row" {
  tab = open_tab("/")
  tab.click("Set a shot")
  set_holds(tab, [5, 5, 5, 5])
  expect holds_at(tab, 15) == [3, 3, 3, 3, 3] and holds_at(tab, 48) == [10, 10, 10, 10, 8]
  expect holds_at(tab, 24) == [5, 5, 5, 5, 4]
}

test "holds are untouched wherever the ticks are" {
  tab = open_tab("/")
  tab.click("Set a shot")
  set_ticks(tab, [10])
  expect holds_at(tab, 48) == [9, 10, 9, 10, 10] and ticks(tab) == [10, 50, 75]
}

fn untouched_holds(frames: Int, drawings: Int) -> List<Int> {
  List.filled_by(drawings, i => frames * (i + 1) / drawings - frames * i / drawings)
}

test "whatever is done, new frames are worked from the holds after the last other change" {
  set_time_limit(120s)
  tab = open_tab("/")
  time_cut_12(tab)
  var rng = random.new(each(0..3)), start = holds(tab)
  for _ in 0..60 {
    before = (ticks(tab), holds(tab))
    if rng.below(2) == 0 {
      length = 12 + rng.below(37)
      expected = if start == untouched_holds(start.sum(), start.size) {
        untouched_holds(length, start.size)
      } else {
        stretched(start, length)
      }

      expect holds_at(tab, length) == expected and ticks(tab) == before.0
      continue
    }

    match rng.below(10) {
      0 => tab.type("In-betweens", "{1 + rng.below(7)}")
      1 => tab.click("Start over")
      2 => tab.type("Hint", "{rng.below(100)}")
      3 => tab.press_in("Tick 1", "ctrl+z")
      4 => tab.press_in("Tick 1", "ctrl+shift+z")
      5 | 6 => tab.press_in("Tick 1", "home")
      else => if not tab.is_disabled("Hold A longer") { tab.click("Hold A longer") }
    }

    if (ticks(tab), holds(tab)) != before { start = holds(tab) }
  }
}
