import test_tabs { BrowserTab, css, open_tab }
import ./helpers {
  every_chart, hand_in, link_to, logbook, open_shot_name, remove_open_shot, set_ticks, studio_shots,
  ticks, warnings,
}
import ./link { code_of }
import ./timing { Timing, cut_12 }

with test_tabs

const cut_13 = Timing { ..cut_12, title: "Cut 13" }

fn key_at(place: Int, timing: Timing) -> Text { "desk/studio/{place}/{code_of(timing)}" }

test "a removed shot stays gone, and its link brings back its mark but not its chart" {
  tab = open_tab(link_to(cut_12))
  hand_in(tab, [50, 75, 88], [4, 2, 2, 3])
  remove_open_shot(tab)
  expect open_shot_name(tab) == "Shot 1: Rolling to rest" and tab.is_focused(css("#shot-1"))
  tab.reload()
  expect studio_shots(tab) == [] and open_shot_name(tab) == "Shot 1: Rolling to rest"
  expect logbook(tab) == ["1 Cut 12 (studio) Passed 100%"]

  tab.visit(link_to(cut_12))
  expect ticks(tab) == [25, 50, 75] and studio_shots(tab) == ["10 Cut 12", "OK"]
  set_ticks(tab, [30])
  for label in ["Logbook", "Erase the logbook", "Erase", "Rebuild a shot", "Shot 10: Cut 12"] {
    tab.click(label)
  }

  expect ticks(tab) == [25, 50, 75] and studio_shots(tab) == ["10 Cut 12"]
}

test "only a studio shot can be removed, only after a yes, and no other chart changes" {
  tab = open_tab("/")
  set_ticks(tab, [20])
  expect not tab.is_visible("Remove this shot")
  for timing in [cut_13, cut_12] {
    tab.visit(link_to(timing))
    set_ticks(tab, [if timing == cut_12 { 12 } else { 13 }])
  }

  var charts = every_chart(tab)
  for label in ["Shot 10: Cut 13", "Remove this shot", "Cancel"] { tab.click(label) }
  expect ticks(tab) == [13, 50, 75]
  set_ticks(tab, [14])
  remove_open_shot(tab)
  expect tab.is_disabled("Undo") and studio_shots(tab) == ["10 Cut 12"]
  _ = charts.remove(9)
  expect every_chart(tab) == charts
}

test "a tab stays on its shot when another is removed, and goes to shot 1 when its own is" {
  (one, two) = (open_tab(link_to(cut_12)), open_tab(link_to(cut_13)))
  set_ticks(two, [13])
  remove_open_shot(one)
  expect open_shot_name(two) == "Shot 10: Cut 13" and two.is_enabled("Undo")

  one.click("Shot 10: Cut 13")
  remove_open_shot(one)
  expect open_shot_name(two) == "Shot 1: Rolling to rest" and two.is_disabled("Undo")
  one.visit(link_to(cut_13))
  expect open_shot_name(two) == "Shot 1: Rolling to rest"
}

test "a yes removes the shot that was asked about, though the list has changed meanwhile" {
  (one, two) = (open_tab(link_to(cut_12)), open_tab(link_to(cut_13)))
  one.click("Remove this shot")
  two.click("Shot 10: Cut 12")
  remove_open_shot(two)
  one.click("Remove")
  expect studio_shots(one) == ["10 Cut 13"]
}

test "a tab that hasn't heard of a removal doesn't bring the shot back, or mark another" {
  tab = open_tab(link_to(cut_12))
  set_ticks(tab, [40])
  tab.store(:local, key_at(1, cut_12), none, is_heard: false)
  label = each("Hand it in", "Hold A longer", "Undo")
  tab.click(label)
  expect open_shot_name(tab) == "Shot 1: Rolling to rest" and ticks(tab) == [25, 50, 75]
  expect tab.is_disabled("Undo")
  tab.reload()
  expect studio_shots(tab) == [] and tab.texts(css(".best")) == []
  expect logbook(tab).all(row => row.starts_with("1 Cut 12 (studio)"))
}

test "a shot that two tabs have saved in two places is listed once, and removed from both" {
  tab = open_tab(link_to(cut_12))
  tab.store(:local, key_at(2, cut_12), tab.stored(:local, key_at(1, cut_12)))
  expect studio_shots(tab) == ["10 Cut 12"] and warnings(tab) == []
  remove_open_shot(tab)
  tab.reload()
  expect studio_shots(tab) == []
}
