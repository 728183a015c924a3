import test_tabs { css, open_tab }
import ./helpers { counter, ticks }
import ./pointer { on_track, start_drag }

with test_tabs

test "README.md's example goes from a retake to a pass, as it's shown" {
  set_time_limit(120s)
  tab = open_tab("/")
  tab.click("Hand it in")
  expect tab.texts(css(".stamp, h2, .score, .remark")) == [
    "Retake",
    "Rolling to rest",
    "0%",
    "Spacing too even. The original starts fast and slows down, so its ticks crowd toward B. Yours are too alike, which looks mechanical.",
    "Wrong holds. Held too long: 1, 2, 3. Gone too soon: A, B.",
  ]

  tab.click("Revise it")
  for (from, to) in [(75, 92), (50, 75), (25, 45)] {
    start_drag(tab, on_track(from), on_track(to))
    tab.pointer_up()
  }

  for (label, presses) in [("Hold A longer", 2), ("Hold 2 shorter", 2), ("Hold 3 shorter", 4)] {
    for _ in 0..presses { tab.click(label) }
  }

  expect ticks(tab) == [45, 75, 92]
    and tab.texts(css(".total")) == ["6 + 3 + 3 + 3 + 9 = 24 frames"]
  tab.click("Hand it in")
  expect tab.texts(css(".stamp, .score, .remark"))
    == ["OK", "100%", "Passed. It starts fast and slows down, just as it should."]
}

test "the shortcuts follow the screen, and the overlay's waits for a hand-in" {
  tab = open_tab("/")
  tab.press_in("Tick 1", "right")
  tab.press("ctrl+z")
  expect ticks(tab) == [25, 50, 75]
  tab.press("m")
  tab.press("b")
  tab.press("1")
  expect tab.count(css("#stage .cel-painted")) == 0
  tab.click("Hand it in")
  tab.press("o")
  tab.press("b")
  tab.press(".")
  expect tab.count(css("#stage .cel")) == 2 and counter(tab) == "Frame 1 / 24"
  tab.click("Train your eye")
  expect tab.name_of(css(".trace")) == "Levels this round: 2"
}

test "a key that's pressed again doesn't answer a pair again" {
  tab = open_tab("/")
  tab.click("Train your eye")
  for key in ["1", "1", "2", "2"] { tab.press(key) }
  tab.press("enter")
  expect tab.texts(css(".eyebrow"))[0].starts_with("Pair 2 of 10")
}

test "help lists the shortcuts that work now" {
  tab = open_tab("/")
  tab.click("Help")
  expect tab.texts(css("dialog dt"))
    == ["Play or pause", "Play the original", "Play mine", "Undo", "Redo"]
  tab.click("Close")
  expect tab.count(css("dialog")) == 0
}

test "help explains studio shots, and lists the draft's shortcuts there" {
  tab = open_tab("/")
  for label in ["Set a shot", "Help"] { tab.click(label) }
  expect tab.is_visible("Studio shots") and tab.has_text(css("dialog"), "“Copy link”")
  expect tab.has_text(
    css("dialog"),
    "stretches or squeezes the holds that you've set in proportion",
  )
  expect tab.texts(css("dialog dt")) == ["Play or pause", "Undo", "Redo"]
}

test "every screen fits a phone" {
  tab = open_tab("/")
  tab.resize(each(320, 360), 740)
  expect not tab.overflows_horizontally(css("[role=tablist]"))
  expect not tab.bounding_box(css("hgroup p")).overlaps(tab.bounding_box(css("[role=tablist]")))
  for target in [
    "Shot 8: Over the rooftops",
    "Hand it in",
    "Train your eye",
    "It's clip 1",
    "Logbook",
    "Set a shot",
  ] {
    tab.click(target)
    expect not tab.overflows_horizontally(css("html"))
  }
}

test "the page survives random use" {
  set_time_limit(180s)
  tab = open_tab("/")
  tab.click(each("Rebuild a shot", "Train your eye", "Set a shot"))
  tab.run_random_steps(60)
}
