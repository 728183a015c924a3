import test_tabs { BrowserTab, css, open_blank_tab, wait }
import ./helpers { counter }

with test_tabs

fn open_with_less_motion() -> BrowserTab {
  tab = open_blank_tab()
  tab.set_reduced_motion(true)
  tab.set_frame_rate(10)
  tab.visit("/")
  tab
}

test "with less motion, opening a shot, handing it in and revising it all wait for Play" {
  tab = open_with_less_motion()
  for label in ["Shot 2: The big drum", "Hand it in", "Revise it"] {
    tab.click(label)
    wait(2s)
    expect counter(tab) == "Ready" and tab.is_visible("Play")
  }

  tab.click("Play")
  wait(1s)
  expect counter(tab) != "Ready"
}

test "with less motion, each pair and each answer waits for Play" {
  tab = open_with_less_motion()
  for label in ["Train your eye", "It's clip 1", "Next pair"] {
    tab.click(label)
    wait(1s)
    expect tab.count(css(".waiting")) == 2
    tab.click("Play")
    wait(1s)
    expect tab.count(css(".clip-first .waiting")) == 0
  }
}
