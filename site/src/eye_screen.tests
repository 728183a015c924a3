import test_tabs { BrowserTab, css, open_tab, wait }
import ./helpers { answer, clip_that_slows, hand_in }

with test_tabs

fn open_training() -> BrowserTab {
  tab = open_tab("/")
  tab.click("Train your eye")
  tab
}

test "the checker offers pairs for just the faults that it found" {
  tab = open_tab("/")
  tab.click("Hand it in")
  expect tab.texts(css("aside > button"))
    == ["Train your eye for spacing", "Train your eye for holds"]
  tab.click("Train your eye for spacing")
  expect tab.texts(css("h2")) == ["Which one moves at an even speed?"]
  tab.click("Rebuild a shot")
  tab.click("Revise it")
  hand_in(tab, [10, 25, 55], [6, 3, 3, 3])
  expect tab.texts(css("aside > button")) == ["Train your eye for easing"]
  tab.click("Train your eye for easing")
  expect tab.texts(css("h2")) == ["Which one slows down as it goes?"]
}

test "the clips take turns, and after an answer they play together above their charts" {
  tab = open_training()
  slowing = clip_that_slows(tab)
  expect tab.count(css(".clip-first .waiting")) == 1
    and tab.count(css(".clip-second .waiting, .ticks")) == 0
  tab.click("It's clip {slowing}")
  wait(1s)
  expect tab.count(css(".waiting")) == 0
  expect tab.texts(css(".wanted")) == ["Clip {slowing}: Slows down (your choice)"]
  expect (tab.attribute(css(".wanted + svg .ticks"), "d") else "").starts_with(
    "M0 22v16M172 22v16M328 "
  )
  expect tab.is_focused("Next pair")
}

test "a holds pair shows the same ticks, and its long hold is in the wanted clip" {
  tab = open_training()
  tab.click("Holds Level 2 of 8")
  tab.click("It's clip 1")
  expect tab.attribute(css(".clip-first .ticks"), "d")
    == tab.attribute(css(".clip-second .ticks"), "d")
  expect tab.count(css(".wanted ~ .exposure .block:not(.key) i")) == 8 * 2 + 6
  expect tab.count(css("h3:not(.wanted) ~ .exposure .block:not(.key) i")) == 9 * 2
}

test "a round narrows after two right in a row, widens after a miss, and is summed up" {
  set_time_limit(120s)
  tab = open_training()
  var told = List<Text>()
  for i, level in [2, 2, 3, 3, 2, 2, 3, 3, 4, 3] {
    expect tab.texts(css(".eyebrow")) == ["Pair {i + 1} of 10 · Level {level}"]
    answer(tab, is_right: i != 3 and i != 8)
    told.push(tab.texts(css(".outcome p"))[0])
    if i < 9 { tab.click("Next pair") }
  }

  expect told[1..4] == [
    "That's two in a row, so the difference shrinks.",
    "Get the next one too, and the difference shrinks.",
    "The difference grows.",
  ]
  expect tab.texts(css(".summary"))
    == ["You got 8 of 10 this round. You began at level 2, and are now at level 3."]
  expect tab.name_of(css(".trace")) == "Levels this round: 2, 2, 3, 3, 2, 2, 3, 3, 4, 3, 3"
  expect (tab.attribute(css(".trace polyline"), "points") else "").starts_with(
    "90,108 130,108 170,92 "
  )
  expect tab.count(css(".trace .miss")) == 2
  expect tab.texts(css(".qualities small")) == ["Level 3 of 8", "Level 2 of 8", "Level 2 of 8"]
  tab.click("Another round")
  expect tab.texts(css(".eyebrow")) == ["Pair 1 of 10 · Level 3"]

  // The last round ended on one right answer, so this makes two in a row.
  answer(tab, is_right: true)
  tab.click("Next pair")
  expect tab.texts(css(".eyebrow")) == ["Pair 2 of 10 · Level 4"]
}

test "a round outlasts a visit to the desk, and a press on its own quality" {
  tab = open_training()
  answer(tab, is_right: false)
  tab.click("Next pair")
  tab.click("Rebuild a shot")
  tab.click("Train your eye")
  tab.click("Easing Level 1 of 8")
  expect tab.texts(css(".eyebrow")) == ["Pair 2 of 10 · Level 1"]
}

test "either clip may be the wanted one, and the page says whether the answer was right" {
  set_time_limit(120s)
  tab = open_training()
  var wanted = Set<Int>()
  for _ in 0..8 {
    slowing = clip_that_slows(tab)
    wanted.add(slowing)
    tab.click("It's clip 1")
    said = if slowing == 1 { "Right, it's clip 1." } else { "No, it was clip 2." }
    expect tab.texts(css(".outcome h3")) == [said]
    tab.click("Next pair")
  }

  expect wanted.size == 2
}

test "coming back to a quality whose round is over starts another, at the level that it reached" {
  tab = open_training()
  for i in 0..10 {
    tab.press("1")
    if i < 9 { tab.click("Next pair") }
  }

  level = tab.texts(css(".qualities small"))[0].replace(" of 8", "")
  tab.click("Logbook")
  tab.click("Train for easing")
  expect tab.texts(css(".eyebrow")) == ["Pair 1 of 10 · {level}"]
}
