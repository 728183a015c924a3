import test_tabs { BrowserTab, css, open_tab, wait }
import ./chart { percent }
import ./helpers { every_chart, hand_in, open_chart, open_shot_name, original_chart, shot_button }
import ./samples { cut_12, link_to }
import ./timing { Timing }

with test_tabs

test "going on from the last set shot comes back to a surprise that's waiting to be revised" {
  tab = open_tab("/")
  tab.click("Shot 9: Surprise shot")
  hand_in(tab, [10], [])
  left = open_chart(tab)
  tab.click("Shot 8: Over the rooftops")
  tab.click("Hand it in")
  tab.click("Next shot")
  expect open_chart(tab) == left
}

test "no way of leaving a shot changes any chart, except going on from a surprise to the next" {
  set_time_limit(120s)
  tab = open_tab("/")
  are_handed_in = each(false, true)
  for number in 1..=9 {
    tab.click(shot_button(number))
    tab.press_in("Tick 1", "shift+left")
    if are_handed_in { tab.click("Hand it in") }
  }

  before = every_chart(tab)
  for from in 1..=9 {
    tab.click(shot_button(from))
    for screen in ["Train your eye", "Logbook", "Rebuild a shot"] { tab.click(screen) }
    if are_handed_in { tab.click("Next shot") }
    after = every_chart(tab)
    expect after[..8] == before[..8]
    expect (after[8] != before[8]) == (are_handed_in and from == 9)
  }
}

// Hands in the open shot untouched, and then again as a copy of the original's chart.
fn pass_by_copying(tab: BrowserTab) {
  tab.click("Hand it in")
  original = original_chart(tab)
  tab.click("Revise it")
  last = original.drawings() - 1
  hand_in(tab, original.ticks[1..last].map(tick => tick / percent), original.holds()[..last])
  expect tab.texts(css(".stamp")) == ["OK"]
}

test "a new surprise isn't marked as passed because the last one was" {
  tab = open_tab("/")
  tab.click("Shot 9: Surprise shot")
  pass_by_copying(tab)
  tab.click("Next shot")
  expect tab.texts(css(".best")) == []
}

// The mark on each shot in the list, or "" if it has none.
fn marks(tab: BrowserTab) -> List<Text> {
  List.filled_by(9, i => tab.texts(css("nav button:nth-child({i + 1}) .best")).join(""))
}

test "a shot's mark is one that it earned itself, all through the reel and the surprises after it" {
  set_time_limit(120s)
  tab = open_tab("/")
  var earned = List<Text>.filled(9, "")
  for turn in 0..12 {
    if turn % 4 == 1 { pass_by_copying(tab) } else { tab.click("Hand it in") }
    if turn < 8 {
      earned[turn] = tab.texts(css(".score"))[0].replace("100%", "OK")
    }

    tab.click("Next shot")
    expect marks(tab) == earned
  }

  tab.reload()
  expect marks(tab) == earned
  tab.click("Logbook")
  expect tab.texts(css("h2")) == ["2 of 8 set shots passed"]
  expect tab.count(css("tbody tr"), showing: "Surprise shot") == 5
}

fn is_in_sight(tab: BrowserTab, target: Str) -> Bool {
  box = tab.bounding_box(target)
  box.x >= 0.0 and box.x + box.width <= 360.0 and box.y >= -1.0 and box.y + box.height <= 740.0
}

test "each of 30 studio shots can be reached on a phone, and the page doesn't scroll sideways" {
  set_time_limit(120s)
  tab = open_tab("/")
  tab.resize(360, 740)
  tab.set_frame_rate(4)
  titles = List.filled_by(30, i => "{i}".pad_end(40, 'W'))
  for title in titles {
    tab.visit(link_to(Timing { ..cut_12, title, hint: "m".repeat(200) }))
  }

  expect is_in_sight(tab, shot_button(39))

  for i, title in titles {
    // A quicker tap in the same place would be taken for half of a double tap.
    wait(600ms)
    tab.tap(shot_button(10 + i))
    expect open_shot_name(tab) == "Shot {10 + i}: {title}" and is_in_sight(tab, shot_button(10 + i))
    expect not tab.overflows_horizontally(css("html"))
  }

  tab.press_in("Remove this shot", "enter")
  expect not tab.overflows_horizontally(css("dialog"))
  tab.press("escape")
  for label in ["Hand it in", "Logbook"] {
    tab.click(label)
    expect not tab.overflows_horizontally(css("html"))
  }
}
