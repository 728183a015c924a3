import test_tabs { css, open_blank_tab, open_tab }
import ./helpers { answer, ask_to_erase, erase_logbook, hand_in }

with test_tabs

test "the logbook lists each take, newest first, and counts the faults" {
  tab = open_tab("/")
  tab.click("Hand it in")
  tab.click("Revise it")
  hand_in(tab, [55, 75, 90], [6])
  tab.click("Revise it")
  hand_in(tab, [], [6, 3, 3, 3])
  for _ in 0..2 {
    tab.click("Revise it")
    hand_in(tab, [45], [])
  }

  tab.click("Next shot")
  tab.click("Hand it in")
  tab.click("Logbook")
  expect tab.texts(css("h2")) == ["1 of 8 set shots passed"]
  expect tab.texts(css("tbody tr")) == [
    "6 The big drum Spacing too even · Wrong holds 0%",
    "5 Rolling to rest Passed 100%",
    "4 Rolling to rest Passed 100%",
    "3 Rolling to rest Ticks out of place 87%",
    "2 Rolling to rest Ticks out of place · Wrong holds 50%",
    "1 Rolling to rest Spacing too even · Wrong holds 0%",
  ]
  expect tab.texts(css(".found")) == [
    "Reversed easing in 0 of 6 charts.",
    "Spacing too even in 2 of 6 charts.",
    "Wrong holds in 3 of 6 charts.",
  ]
}

// The ticks are right, reversed, too even or out of place, and the holds are right or wrong.
test "every kind of take is logged under just the names that its notes had" {
  tab = open_tab("/")
  hand_in(
    tab,
    each([45, 75, 92], [10, 25, 55], [30, 55, 80], [60, 85, 95]),
    each([6, 3, 3, 3], [6, 2, 2, 2]),
  )
  names = tab.texts(css(".remark b")).map(title => title.replace(".", "")).join(" · ")
  score = tab.texts(css(".score"))[0]
  tab.reload()
  tab.click("Logbook")
  expect tab.texts(css("tbody tr")) == ["1 Rolling to rest {names} {score}"]
}

test "erasing asks first, and then takes the scores, the levels and the round" {
  tab = open_tab("/")
  tab.click("Hand it in")
  tab.click("Train your eye")
  answer(tab, is_right: false)
  ask_to_erase(tab)
  tab.press("escape")
  expect tab.texts(css(".level"))[0] == "Your eye is at level 1 of 8."
  erase_logbook(tab, then: "Logbook")
  expect tab.is_visible("Hand in a chart, and it will be listed here.")
  tab.click("Train for easing")
  expect tab.texts(css(".eyebrow")) == ["Pair 1 of 10 · Level 2"]
}

test "a chart with one slip in sixteen isn't passed anywhere, until that's put right" {
  set_time_limit(120s)
  tab = open_tab("/")
  tab.click("Shot 8: Over the rooftops")
  hand_in(tab, [4, 12, 27, 56, 73, 88, 96], [6, 3, 3, 2, 1, 2, 3, 4])
  expect tab.texts(css(".best, .stamp, .score")) == ["93%", "Retake", "93%"]
  tab.click("Logbook")
  expect tab.texts(css("h2, tbody tr"))
    == ["0 of 8 set shots passed", "1 Over the rooftops Ticks out of place 93%"]

  tab.click("Rebuild a shot")
  tab.click("Revise it")
  hand_in(tab, [4, 12, 29, 55, 76], [])
  expect tab.texts(css(".best, .stamp, .score")) == ["OK", "OK", "100%"]
  tab.click("Logbook")
  expect tab.texts(css("h2, tbody tr"))[..2]
    == ["1 of 8 set shots passed", "2 Over the rooftops Passed 100%"]
}

test "erasing takes the round too when a miss has just brought it to the starting level" {
  tab = open_blank_tab()
  tab.store(:local, "progress", `{"easing":{"level":3}}`)
  tab.visit("/")
  tab.click("Train your eye")
  answer(tab, is_right: false)
  erase_logbook(tab, then: "Train for easing")
  expect tab.texts(css(".eyebrow")) == ["Pair 1 of 10 · Level 2"]
}

test "after erasing, training is as it is on a first visit, wherever the round stood" {
  set_time_limit(120s)
  tab = open_blank_tab()
  tab.store(:local, "progress", "\{\"easing\":\{\"level\":{each(1..=3)}}}")
  tab.visit("/")
  tab.click("Train your eye")
  for mark in each("o", "x", "oo", "oox").chars {
    answer(tab, is_right: mark == 'o')
    tab.click("Next pair")
  }

  erase_logbook(tab, then: "Train your eye")
  newcomer = open_tab("/", browser: "another")
  newcomer.click("Train your eye")
  expect tab.screen() == newcomer.screen()
}
