import test_tabs { css, open_blank_tab, open_tab }
import ./helpers { answer, hand_in }

with test_tabs

test "each shot's best score outlasts a worse take and a reload" {
  tab = open_tab("/")
  hand_in(tab, [45, 75, 90], [6, 3, 3, 3])
  tab.click("Revise it")
  hand_in(tab, [20], [])
  tab.click("Next shot")
  hand_in(tab, [10, 25], [])
  tab.reload()
  expect tab.texts(css(".best")) == ["OK", "25%"]
}

test "two tabs climb one staircase, which outlasts a reload" {
  (one, two) = (open_tab("/"), open_tab("/"))
  one.click("Train your eye")
  answer(one, is_right: true)
  two.click("Train your eye")
  answer(two, is_right: true)
  expect one.texts(css(".eyebrow")) == ["Pair 1 of 10 · Level 3"]
  two.reload()
  two.click("Train your eye")
  expect two.texts(css(".qualities small")) == ["Level 3 of 8", "Level 2 of 8", "Level 2 of 8"]
}

test "a round goes on when nothing can be saved" {
  tab = open_tab("/")
  tab.set_storage_full(true)
  tab.click("Train your eye")
  for _ in 0..2 {
    answer(tab, is_right: true)
    tab.click("Next pair")
  }

  expect tab.texts(css(".eyebrow")) == ["Pair 3 of 10 · Level 3"]
}

test "a saved level that's out of range is ignored" {
  tab = open_blank_tab()
  tab.store(:local, "progress", `{"easing":{"level":99}}`)
  tab.visit("/")
  tab.click("Train your eye")
  expect tab.texts(css(".eyebrow")) == ["Pair 1 of 10 · Level 2"]
}

test "takes that were saved with only a score and faults keep their names beside a new one" {
  tab = open_blank_tab()
  takes = [
    `{"shot":"A sudden draft","score":70,"faults":["spacing"]}`,
    `{"shot":"Come on in","score":80,"faults":[]}`,
    `{"shot":"Rolling to rest","score":50,"faults":["holds"]}`,
    `{"shot":"The big drum","score":100,"faults":[]}`,
  ]
  tab.store(:local, "progress", `{"takes":[` + takes.join(",") + "]}")
  tab.visit("/")
  hand_in(tab, [6, 50, 94], [6, 2, 2, 2])
  tab.reload()
  tab.click("Logbook")
  expect tab.texts(css("tbody tr")) == [
    "5 Rolling to rest Ticks out of place · Wrong holds 25%",
    "4 The big drum Passed 100%",
    "3 Rolling to rest Wrong holds 50%",
    "2 Come on in Ticks out of place 80%",
    "1 A sudden draft Spacing too even 70%",
  ]
  expect tab.is_visible("Spacing too even in 1 of 5 charts.")
}
