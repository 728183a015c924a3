import test_tabs { css, open_blank_tab, open_tab }
import ./helpers { answer, hand_in }

with test_tabs

test "each shot's best score outlasts a worse take and a reload" {
  tab = open_tab("/")
  hand_in(tab, [45, 75, 90], [6, 3, 3, 3])
  tab.click("Revise it")
  hand_in(tab, [20], [])
  tab.click("Next shot")
  hand_in(tab, [10, 25], [])
  tab.reload()
  expect tab.texts(css(".best")) == ["OK", "25%"]
}

test "two tabs climb one staircase, which outlasts a reload" {
  (one, two) = (open_tab("/"), open_tab("/"))
  one.click("Train your eye")
  answer(one, is_right: true)
  two.click("Train your eye")
  answer(two, is_right: true)
  expect one.texts(css(".eyebrow")) == ["Pair 1 of 10 · Level 3"]
  two.reload()
  two.click("Train your eye")
  expect two.texts(css(".qualities small")) == ["Level 3 of 8", "Level 2 of 8", "Level 2 of 8"]
}

test "a round goes on when nothing can be saved" {
  tab = open_tab("/")
  tab.set_storage_full(true)
  tab.click("Train your eye")
  for _ in 0..2 {
    answer(tab, is_right: true)
    tab.click("Next pair")
  }

  expect tab.texts(css(".eyebrow")) == ["Pair 3 of 10 · Level 3"]
}

test "a saved level that's out of range is ignored" {
  tab = open_blank_tab()
  tab.store(:local, "progress", `{"easing":{"level":99}}`)
  tab.visit("/")
  tab.click("Train your eye")
  expect tab.texts(css(".eyebrow")) == ["Pair 1 of 10 · Level 2"]
}
