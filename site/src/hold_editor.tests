import random
import test_tabs { css, open_tab }
import ./helpers { held, holds, set_holds, watch_ball }
import ./pointer { on_strip, point_at, press_at, slide, start_drag, touch }

with test_tabs

test "the sum, the strip and the playback all follow the holds" {
  tab = open_tab("/")
  expect tab.texts(css(".total")) == ["4 + 5 + 5 + 5 + 5 = 24 frames"]
  set_holds(tab, [6, 1, 3, 2])
  expect tab.texts(css(".total")) == ["6 + 1 + 3 + 2 + 12 = 24 frames"]
  expect List.filled_by(5, i => tab.count(css("#strip .block:nth-child({i + 1}) i")))
    == [6, 1, 3, 2, 12]
  expect tab.texts(css(".editor .name"))
    == ["A at 0%", "1 at 25%", "2 at 50%", "3 at 75%", "B at 100%"]
  tab.click("Mine")
  expect watch_ball(tab, "#stage .cel-pencil") == held([0, 25, 50, 75, 100], [6, 1, 3, 2, 12])
}

test "one drawing can take every spare frame, and no more" {
  tab = open_tab("/")
  for _ in 0..15 { tab.click("Hold 2 longer") }
  expect holds(tab) == [1, 1, 20, 1, 1]
  expect tab.is_disabled("Hold 2 longer") and tab.is_disabled("Hold A shorter")
}

test "an edge is dragged by whole frames, and pushes the others along" {
  tab = open_tab("/")
  frame = on_strip(1).left(tab)
  start_drag(tab, on_strip(4), on_strip(24))
  expect holds(tab) == [20, 1, 1, 1, 1]
  point_at(tab, on_strip(7).shifted(-0.3 * frame))
  tab.pointer_up()
  expect holds(tab) == [7, 2, 5, 5, 5]
  expect (tab.bounding_boxes(css("#strip .block"))[0].width - 7.0 * frame).abs() < 1.0
  tab.click("Undo")
  expect holds(tab) == [4, 5, 5, 5, 5]
}

test "Escape calls off an edge's drag, even if the pointer goes on moving" {
  tab = open_tab("/")
  start_drag(tab, on_strip(4), on_strip(7))
  expect holds(tab) == [7, 2, 5, 5, 5]
  tab.press("escape")
  point_at(tab, on_strip(8))
  tab.pointer_up()
  expect holds(tab) == [4, 5, 5, 5, 5] and tab.is_disabled("Undo")
}

test "an arrow key moves an edge by one frame, on a screen of any width" {
  tab = open_tab("/")
  tab.resize(each(360, 1600), 900)
  tab.press_in("Frames before drawing B", "left")
  expect holds(tab) == [4, 5, 5, 4, 6]
  tab.press("left")
  expect holds(tab) == [4, 5, 5, 3, 7]
}

test "an edge's drag doesn't carry over to another shot" {
  tab = open_tab("/")
  press_at(tab, on_strip(4))
  tab.press_in("Shot 2: The big drum", "enter")
  point_at(tab, on_strip(7))
  tab.pointer_up()
  expect holds(tab) == [4, 5, 5, 5, 5]
}

test "an arrow key still moves an edge after the window is widened" {
  tab = open_tab("/")
  tab.resize(360, 900)
  tab.press_in("Frames before drawing B", "left")
  tab.resize(1600, 900)
  tab.press("left")
  expect holds(tab) == [4, 5, 5, 3, 7]
}

test "a key moves an edge by one frame and a drag by its length, whatever the width was before" {
  set_time_limit(120s)
  tab = open_tab("/")
  widths = [360, 1600, 700, 1280, 360]
  tab.focus("Frames before drawing 1")
  for width in widths {
    tab.resize(width, 1200)
    tab.press("right")
    expect holds(tab) == [5, 4, 5, 5, 5]
    tab.press("left")
  }

  for width in widths {
    tab.resize(width, 1200)
    start_drag(tab, on_strip(4), on_strip(7))
    tab.pointer_up()
    expect holds(tab) == [7, 2, 5, 5, 5]
    for _ in 0..3 { tab.press_in("Frames before drawing 1", "left") }
    expect holds(tab) == [4, 5, 5, 5, 5]
  }
}

test "a second finger's drag of an edge isn't lost when the first finger moves" {
  tab = open_tab("/")
  touch(tab, on_strip(4))
  slide(tab, on_strip(2))
  touch(tab, on_strip(19), finger: 2)
  slide(tab, on_strip(22), finger: 2)
  slide(tab, on_strip(2).shifted(0.2 * on_strip(1).left(tab)))
  tab.finger_up(finger: 2)
  tab.finger_up()
  expect holds(tab) == [2, 7, 5, 8, 2]
}

test "on a phone, a finger on an edge beside a short hold drags that edge" {
  set_time_limit(120s)
  tab = open_tab("/")
  tab.resize(each(390, 320), 800)
  for label in ["Shot 8: Over the rooftops", "Pause"] { tab.click(label) }
  set_holds(tab, [6, 3, 3, 2, 1, 2, 3, 4])
  for (from, to, expected) in [
    (14, 12, [6, 3, 2, 1, 3, 2, 3, 4, 12]),
    (14, 16, [6, 3, 3, 4, 1, 1, 2, 4, 12]),
    (15, 17, [6, 3, 3, 2, 3, 1, 2, 4, 12]),
  ] {
    expect holds(tab) == [6, 3, 3, 2, 1, 2, 3, 4, 12]
    touch(tab, on_strip(from, frames: 36))
    slide(tab, on_strip(to, frames: 36))
    tab.finger_up()
    expect holds(tab) == expected
    tab.click("Undo")
  }
}

test "however the edges crowd, a press near any of them picks up the nearest" {
  set_time_limit(120s)
  tab = open_tab("/")
  (width, is_finger) = (each(320, 600), each(false, true))
  tab.resize(width, 1200)
  for label in ["Set a shot", "Pause"] { tab.click(label) }
  tab.type("Frames", "48")
  tab.type("In-betweens", "7")
  var rng = random.new(width)
  set_holds(tab, List.filled_by(8, _ => [1, 1, 2, 3][rng.below(4)]))

  (frames, frame) = (holds(tab), on_strip(1, frames: 48).left(tab))
  edges = List.filled_by(8, i => F64(frames[..i + 1].sum()) * frame)
  for _ in 0..30 {
    x = max(0.0, edges[rng.below(8)] + 16.0 * rng.float() - 8.0)
    spot = on_strip(0).shifted(x)
    if is_finger { touch(tab, spot) } else { press_at(tab, spot) }
    held_at = tab.attribute(css(".edge.dragging"), "aria-valuenow")?.to_int()
      else panic("the edge has no frame")
    distance = (F64(held_at) * frame - x).abs()

    // A browser places a press to the pixel, so within one of halfway is a tie.
    expect edges.all(edge => distance <= (edge - x).abs() + 2.0)
    if is_finger { tab.finger_up() } else { tab.pointer_up() }
  }

  expect holds(tab) == frames
}
