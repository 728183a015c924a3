import test_tabs { css, open_tab, wait }
import ./helpers { counter, held, watch_ball }

with test_tabs

test "the original plays each drawing in its place, for as long as it's held" {
  tab = open_tab("/")
  expect watch_ball(tab, "#stage .cel-painted") == held([0, 45, 75, 92, 100], [6, 3, 3, 3, 9])
  tab.click("Shot 5: A sudden draft")
  expect tab.texts(css(".brief .eyebrow")) == ["24 frames · 4 in-betweens"]
  expect watch_ball(tab, "#stage .cel-painted") == held([0, 5, 14, 32, 60, 100], [6, 4, 3, 2, 2, 7])
}

test "it runs at 24 frames a second, or slower, and stops when it's paused" {
  tab = open_tab("/")
  wait(1030ms)
  expect counter(tab) == "Frame 13 / 24"
  tab.click("¼")
  wait(1s)
  expect counter(tab) == "Frame 19 / 24"
  tab.click("Pause")
  wait(1s)
  expect counter(tab) == "Frame 19 / 24"
}
