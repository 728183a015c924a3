import test_tabs { css, open_tab }

test "the graph has a step for each drawing, and adds the original after a hand-in" with test_tabs {
  tab = open_tab("/")
  expect tab.attribute(css("figure .steps"), "d") == "M0 1000V1000H4V750H9V500H14V250H19V0H24"
  tab.click("Hand it in")
  expect tab.attribute(css("figure .original"), "d") == "M0 1000V1000H6V550H9V250H12V80H15V0H24"
}
