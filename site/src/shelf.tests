import random
import test_tabs { BrowserTab, css, open_tab }
import ./helpers {
  erase_logbook, every_chart, hand_in, logbook, open_chart, open_shot_name, remove_open_shot,
  set_ticks, shot_button, studio_shots, ticks, warnings,
}
import ./samples { code_of, cut_12, link_to }
import ./timing { Timing }

with test_tabs

const cut_13 = Timing { ..cut_12, title: "Cut 13" }

fn key_at(place: Int, timing: Timing) -> Text { "desk/studio/{place}/{code_of(timing)}" }

test "a removed shot stays gone, and its link brings back its mark but not its chart" {
  tab = open_tab(link_to(cut_12))
  hand_in(tab, [50, 75, 88], [4, 2, 2, 3])
  remove_open_shot(tab)
  expect open_shot_name(tab) == "Shot 1: Rolling to rest" and tab.is_focused(css("#shot-1"))
  tab.reload()
  expect studio_shots(tab) == [] and open_shot_name(tab) == "Shot 1: Rolling to rest"
  expect logbook(tab) == ["1 Cut 12 (studio) Passed 100%"]

  tab.visit(link_to(cut_12))
  expect ticks(tab) == [25, 50, 75] and studio_shots(tab) == ["10 Cut 12", "OK"]
  set_ticks(tab, [30])
  erase_logbook(tab)
  tab.click("Shot 10: Cut 12")
  expect ticks(tab) == [25, 50, 75] and studio_shots(tab) == ["10 Cut 12"]
}

test "only a studio shot can be removed, only after a yes, and no other chart changes" {
  tab = open_tab("/")
  set_ticks(tab, [20])
  expect not tab.is_visible("Remove this shot")
  for timing in [cut_13, cut_12] {
    tab.visit(link_to(timing))
    set_ticks(tab, [if timing == cut_12 { 12 } else { 13 }])
  }

  var charts = every_chart(tab)
  for label in ["Shot 10: Cut 13", "Remove this shot", "Cancel"] { tab.click(label) }
  expect ticks(tab) == [13, 50, 75]
  set_ticks(tab, [14])
  remove_open_shot(tab)
  expect tab.is_disabled("Undo") and studio_shots(tab) == ["10 Cut 12"]
  _ = charts.remove(9)
  expect every_chart(tab) == charts
}

test "a tab stays on its shot when another is removed, and goes to shot 1 when its own is" {
  (one, two) = (open_tab(link_to(cut_12)), open_tab(link_to(cut_13)))
  set_ticks(two, [13])
  remove_open_shot(one)
  expect open_shot_name(two) == "Shot 10: Cut 13" and two.is_enabled("Undo")

  one.click("Shot 10: Cut 13")
  remove_open_shot(one)
  expect open_shot_name(two) == "Shot 1: Rolling to rest" and two.is_disabled("Undo")
  one.visit(link_to(cut_13))
  expect open_shot_name(two) == "Shot 1: Rolling to rest"
}

test "a yes removes the shot that was asked about, though the list has changed meanwhile" {
  (one, two) = (open_tab(link_to(cut_12)), open_tab(link_to(cut_13)))
  one.click("Remove this shot")
  two.click("Shot 10: Cut 12")
  remove_open_shot(two)
  one.click("Remove")
  expect studio_shots(one) == ["10 Cut 13"]
}

test "a tab that hasn't heard of a removal doesn't bring the shot back, or mark another" {
  tab = open_tab(link_to(cut_12))
  set_ticks(tab, [40])
  tab.store(:local, key_at(1, cut_12), none, is_heard: false)
  label = each("Hand it in", "Hold A longer", "Undo")
  tab.click(label)
  expect open_shot_name(tab) == "Shot 1: Rolling to rest" and ticks(tab) == [25, 50, 75]
  expect tab.is_disabled("Undo")
  tab.reload()
  expect studio_shots(tab) == [] and tab.texts(css(".best")) == []
  expect logbook(tab).all(row => row.starts_with("1 Cut 12 (studio)"))
}

test "a shot that two tabs have saved in two places is listed once, and removed from both" {
  tab = open_tab(link_to(cut_12))
  tab.store(:local, key_at(2, cut_12), tab.stored(:local, key_at(1, cut_12)))
  expect studio_shots(tab) == ["10 Cut 12"] and warnings(tab) == []
  remove_open_shot(tab)
  tab.reload()
  expect studio_shots(tab) == []
}

test "two tabs each receive a shot, a third lists both, and damage to one costs only its chart" {
  (one, two) = (open_tab("/"), open_tab("/"))
  one.visit(link_to(cut_13))
  two.visit(link_to(cut_12))
  set_ticks(one, [13])
  set_ticks(two, [12])
  three = open_tab("/")
  expect studio_shots(three) == ["10 Cut 13", "11 Cut 12"] and warnings(three) == []

  text = three.stored(:local, key_at(1, cut_13)) else panic("it wasn't saved")
  three.store(:local, key_at(1, cut_13), each<Text>("", text[..20], text.replace("18]", "19]")))
  three.reload()
  expect warnings(three) == ["A saved chart couldn't be read, so “Cut 13” starts afresh."]
  expect open_shot_name(three) == "Shot 11: Cut 12" and ticks(three) == [12, 50, 75]
  three.click("Shot 10: Cut 13")
  expect ticks(three) == [25, 50, 75]
  three.click("Dismiss")
  three.reload()
  expect warnings(three) == [] and studio_shots(three) == ["10 Cut 13", "11 Cut 12"]
}

test "two damaged charts are both reported, though their shots share a title" {
  tab = open_tab("/")
  tab.store(:local, key_at(1, cut_12), "\{")
  tab.store(:local, key_at(2, Timing { ..cut_12, hint: "" }), "\{")
  expect warnings(tab).size == 2
}

test "a shot whose own code is damaged is reported as lost, until that's dismissed or erased" {
  tab = open_tab(link_to(cut_12))
  set_ticks(tab, [12])
  key = key_at(2, cut_13)
  tab.store(:local, each<Text>(key[..key.size - 1], key.replace("/2/", "/x/")), "")
  tab.reload()
  expect warnings(tab)
    == ["A saved studio shot couldn't be read. Open its link again to get it back."]
  expect studio_shots(tab) == ["10 Cut 12"] and ticks(tab) == [12, 50, 75]

  if each(false, true) { erase_logbook(tab) } else { tab.click("Dismiss") }
  expect warnings(tab) == []
  tab.reload()
  expect warnings(tab) == []
}

test "a shot that can't be saved stays in the list, with a warning until it is saved" {
  tab = open_tab("/")
  tab.set_storage_full(true)
  tab.visit(link_to(cut_12))
  set_ticks(tab, [30])
  tab.hide()
  tab.show()
  expect open_shot_name(tab) == "Shot 10: Cut 12" and ticks(tab) == [30, 50, 75]
  expect warnings(tab) == ["This browser couldn't save a studio shot, so a reload would lose it."]

  tab.set_storage_full(false)
  tab.visit(link_to(cut_12))
  expect warnings(tab) == []
  tab.reload()
  expect open_shot_name(tab) == "Shot 10: Cut 12" and ticks(tab) == [30, 50, 75]
}

test "a tab that hasn't heard of a shot doesn't add it twice, and clears its chart on erasing" {
  tab = open_tab("/")
  sheet = `{"chart":{"ticks":[0,120,500,750,1000],"edges":[0,3,7,10,14,18]},"is_handed_in":false}`
  tab.store(:local, key_at(4, cut_12), sheet, is_heard: false)
  is_erased = each(false, true)
  if is_erased { erase_logbook(tab, then: "Logbook") }
  tab.visit(link_to(cut_12))
  expect studio_shots(tab) == ["10 Cut 12"] and ticks(tab)[0] == (if is_erased { 25 } else { 12 })
}

// A plain model of one line of the list. The shots all have the title of the second set shot.
data Line { hint: Text, chart: List<Text>, mark: Text }

fn read_line(tab: BrowserTab, number: Int) -> Line {
  tab.click(shot_button(number))
  Line {
    hint: tab.texts(css(".brief .muted")).join(""),
    chart: open_chart(tab),
    mark: tab.texts(css("nav [aria-pressed=true] .best")).join(""),
  }
}

test "whichever tab adds, works on or removes a studio shot, no other chart or mark changes" {
  set_time_limit(120s)
  tabs = [open_tab("/"), open_tab("/")]
  set_ticks(tabs[0], [20])
  set_shots = [read_line(tabs[0], 1), read_line(tabs[0], 2)]
  var rng = random.new(each(0..3)), lines = List<Line>(), marks = Map<Text, Text>()
  for _ in 0..25 {
    (tab, hint) = (tabs[rng.below(2)], ["one", "two", "three"][rng.below(3)])
    tab.visit(link_to(Timing { ..cut_12, title: "The big drum", hint }))
    if not lines.any(line => line.hint == hint) {
      expect ticks(tab) == [25, 50, 75]
      lines.push(Line { hint, chart: open_chart(tab), mark: marks.get(hint) else "" })
    }

    at = lines.find_where(line => line.hint == hint) else panic("it has just been added")
    expect open_shot_name(tab) == "Shot {10 + at}: The big drum"
    if rng.below(4) == 0 {
      remove_open_shot(tab)
      _ = lines.remove(at)
    } else {
      if tab.is_visible("Revise it") { tab.click("Revise it") }
      tab.press_in("Tick {1 + rng.below(3)}", "shift+right")
      tab.click(["Hand it in", "Hold A longer", "Hold B longer"][rng.below(3)])
      lines[at] = read_line(tab, 10 + at)
      marks[hint] = lines[at].mark
    }

    witness = tabs[rng.below(2)]
    if rng.below(4) == 0 { witness.reload() }
    expect List.filled_by(witness.count(css("nav button")) - 9, i => read_line(witness, 10 + i))
      == lines
  }

  for tab in tabs { expect [read_line(tab, 1), read_line(tab, 2)] == set_shots }
}
