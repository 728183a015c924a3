import test_tabs { css, open_tab }
import ./helpers { counter, ticks }

with test_tabs

test "the shortcuts follow the screen, and the overlay's waits for a hand-in" {
  tab = open_tab("/")
  tab.press_in("Tick 1", "right")
  tab.press("ctrl+z")
  expect ticks(tab) == [25, 50, 75]
  tab.press("m")
  tab.press("b")
  tab.press("1")
  expect tab.count(css("#stage .cel-painted")) == 0
  tab.click("Hand it in")
  tab.press("o")
  tab.press("b")
  tab.press(".")
  expect tab.count(css("#stage .cel")) == 2 and counter(tab) == "Frame 1 / 24"
  tab.click("Train your eye")
  expect tab.name_of(css(".trace")) == "Levels this round: 2"
}

test "a key that's pressed again doesn't answer a pair again" {
  tab = open_tab("/")
  tab.click("Train your eye")
  for key in ["1", "1", "2", "2"] { tab.press(key) }
  tab.press("enter")
  expect tab.texts(css(".eyebrow"))[0].starts_with("Pair 2 of 10")
}

test "help lists the shortcuts that work now" {
  tab = open_tab("/")
  tab.click("Help")
  expect tab.texts(css("dialog dt"))
    == ["Play or pause", "Play the original", "Play mine", "Undo", "Redo"]
  tab.click("Close")
  expect tab.count(css("dialog")) == 0
}

test "help explains studio shots, and lists the draft's shortcuts there" {
  tab = open_tab("/")
  for label in ["Set a shot", "Help"] { tab.click(label) }
  expect tab.is_visible("Studio shots") and tab.has_text(css("dialog"), "“Copy link”")
  expect tab.has_text(
    css("dialog"),
    "stretches or squeezes the holds that you've set in proportion",
  )
  expect tab.texts(css("dialog dt")) == ["Play or pause", "Undo", "Redo"]
}

test "every screen fits a phone" {
  tab = open_tab("/")
  tab.resize(each(320, 360), 740)
  expect not tab.overflows_horizontally(css("[role=tablist]"))
  expect not tab.bounding_box(css("hgroup p")).overlaps(tab.bounding_box(css("[role=tablist]")))
  for target in [
    "Shot 8: Over the rooftops",
    "Hand it in",
    "Train your eye",
    "It's clip 1",
    "Logbook",
    "Set a shot",
  ] {
    tab.click(target)
    expect not tab.overflows_horizontally(css("html"))
  }
}

test "the page survives random use" {
  set_time_limit(180s)
  tab = open_tab("/")
  tab.click(each("Rebuild a shot", "Train your eye", "Set a shot"))
  tab.run_random_steps(60)
}
