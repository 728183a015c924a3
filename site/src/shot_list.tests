import test_tabs { BrowserTab, css, open_tab }
import ./helpers { hand_in }

with test_tabs

// The apprentice's chart, and after a hand-in its stamp and the original's chart.
fn sheet(tab: BrowserTab) -> List<Text> { tab.texts(css(".stamp, .editor .name, .total, .answer")) }

test "going on from the last set shot comes back to a surprise that's waiting to be revised" {
  tab = open_tab("/")
  tab.click("Shot 9: Surprise shot")
  hand_in(tab, [10], [])
  left = sheet(tab)
  tab.click("Shot 8: Over the rooftops")
  tab.click("Hand it in")
  tab.click("Next shot")
  expect sheet(tab) == left
}
