import test_tabs { BrowserTab, css, open_blank_tab, open_tab }
import ./chart { Chart }
import ./helpers {
  ask_to_erase, every_chart, hand_in, holds, logbook, open_shot_name, original_chart,
  remove_open_shot, set_ticks, studio_shots, ticks, warnings,
}
import ./samples { cut_12, link_to }
import ./timing { Timing }

with test_tabs

fn notes(tab: BrowserTab) -> List<Text> { tab.texts(css(".score, .remark, aside > button")) }

test "a link adds its shot with an untouched chart, and it's checked as a set shot is" {
  tab = open_tab(link_to(cut_12))
  expect open_shot_name(tab) == "Shot 10: Cut 12"
  expect tab.texts(css(".brief :is(p, h2)"))
    == ["18 frames · 3 in-betweens", "Cut 12", "Mind the wrist."]
  expect ticks(tab) == [25, 50, 75] and holds(tab) == [3, 4, 3, 4, 4]
  expect tab.count(css(".original")) == 0 and tab.count(css("#stage .sleeve")) > 0

  tab.click("Hand it in")
  expect notes(tab) == [
    "0%",
    "Spacing too even. The original's steps shrink. Yours are too alike, which looks mechanical.",
    "Wrong holds. Held too long: 1, 2, 3. Gone too soon: A, B.",
    "Train your eye for spacing",
    "Train your eye for holds",
  ]

  tab.click("Revise it")
  hand_in(tab, [12, 25, 50], [4, 2, 2, 3])
  expect notes(tab) == [
    "62%",
    "Reversed easing. The original's steps shrink. Yours go the opposite way.",
    "Train your eye for easing",
  ]

  tab.click("Revise it")
  hand_in(tab, [50, 75, 88], [])
  expect notes(tab) == ["100%", "Passed."]
}

test "no pairs are offered for stray ticks against an even original" {
  tab = open_tab(link_to(Timing { ..cut_12, chart: Chart.written([33, 67], [7, 3, 3, 7]) }))
  hand_in(tab, [40, 60], [7, 3, 3])
  expect notes(tab)
    == ["66%", "Ticks out of place. Tick 1 is 7% too near B. Tick 2 is 7% too near A."]
}

test "shots that share a title keep their own charts and marks, and a link adds no copy" {
  first = Timing { ..cut_12, title: "The big drum" }
  tab = open_tab(link_to(first))
  hand_in(tab, [50, 75, 88], [4, 2, 2, 3])
  expect tab.texts(css(".best")) == ["OK"] and studio_shots(tab) == ["10 The big drum", "OK"]
  tab.click("Shot 2: The big drum")
  expect ticks(tab) == [25, 50, 75] and holds(tab) == [4, 5, 5, 5, 5]
  tab.click("Logbook")
  expect tab.texts(css("h2, tbody tr"))
    == ["0 of 8 set shots passed", "1 The big drum (studio) Passed 100%"]

  tab.visit(link_to(Timing { ..first, chart: Chart.written([50, 75, 88], [4, 2, 3, 2, 7]) }))
  expect open_shot_name(tab) == "Shot 11: The big drum" and ticks(tab) == [25, 50, 75]
  tab.visit(link_to(first))
  expect open_shot_name(tab) == "Shot 10: The big drum" and tab.texts(css(".stamp")) == ["OK"]
  expect studio_shots(tab) == ["10 The big drum", "OK", "11 The big drum"]
  expect logbook(tab).size == 1

  for next in ["Shot 11: The big drum", "Shot 9: Surprise shot", "Shot 9: Surprise shot"] {
    tab.click("Next shot")
    expect open_shot_name(tab) == next
    tab.click("Hand it in")
  }
}

test "a shot that differs only in its title, its hint or its scene is another shot" {
  tab = open_tab(link_to(cut_12))
  tab.visit(link_to(Timing { ..cut_12, title: "cut 12" }))
  tab.visit(link_to(Timing { ..cut_12, hint: "" }))
  tab.visit(link_to(Timing { ..cut_12, scene: :cat }))
  expect studio_shots(tab) == ["10 Cut 12", "11 cut 12", "12 Cut 12", "13 Cut 12"]
}

test "a title arrives just as it was written, and is kept so" {
  title = each("カット12 & <b>#1?", "Surprise shot", "studio/1/%41")
  tab = open_tab(link_to(Timing { ..cut_12, title }))
  expect tab.texts(css("h2")) == [title]
  tab.reload()
  expect open_shot_name(tab) == "Shot 10: {title}"
}

test "a studio shot that has the surprise's title is still a studio shot" {
  tab = open_tab(link_to(Timing { ..cut_12, title: "Surprise shot" }))
  hand_in(tab, [25, 50, 75], [4, 2, 2, 3])
  expect tab.texts(css(".remark")) == [
    "Spacing too even. The original's steps shrink. Yours are too alike, which looks mechanical.",
  ]
  expect studio_shots(tab) == ["10 Surprise shot", "62%"]
  expect logbook(tab) == ["1 Surprise shot (studio) Spacing too even 62%"]

  tab.click("Next shot")
  expect open_shot_name(tab) == "Shot 9: Surprise shot"
  tab.click("Shot 10: Surprise shot")
  expect original_chart(tab) == cut_12.chart
}

test "a broken link is reported once, and changes nothing" {
  tab = open_tab(link_to(Timing { ..cut_12, title: "Cut 3" }))
  set_ticks(tab, [30])
  before = every_chart(tab)
  tab.click("Shot 2: The big drum")
  whole = link_to(cut_12)
  tab.visit(each<Text>(whole[..whole.size - 1], "/#h", "/#%E0%A4%", "/#字字字字"))
  expect warnings(tab) == ["This link doesn't hold a whole shot."]
  expect open_shot_name(tab) == "Shot 2: The big drum" and every_chart(tab) == before
  tab.reload()
  expect warnings(tab) == []
}

test "the warning about a broken link goes when it's dismissed, or a whole one is opened" {
  tab = open_tab("/#broken")
  expect warnings(tab).size == 1
  if each(false, true) { tab.click("Dismiss") } else { tab.visit(link_to(cut_12)) }
  expect warnings(tab) == []
}

test "a link acts once, so a reload opens the shot that was last opened" {
  tab = open_tab(link_to(cut_12))
  expect tab.address() == "/"
  set_ticks(tab, [40])
  tab.reload()
  expect open_shot_name(tab) == "Shot 10: Cut 12" and ticks(tab) == [40, 50, 75]
  tab.click("Shot 3: Come on in")
  tab.reload()
  expect open_shot_name(tab) == "Shot 3: Come on in"
}

test "erasing says that it keeps studio shots, and clears their charts and marks" {
  tab = open_tab(link_to(cut_12))
  hand_in(tab, [50, 75, 88], [4, 2, 2, 3])
  ask_to_erase(tab)
  expect tab.has_text(css("dialog"), "Studio shots stay in the list")
  for label in ["Erase", "Rebuild a shot"] { tab.click(label) }
  if each(false, true) { tab.reload() }
  expect studio_shots(tab) == ["10 Cut 12"]
  tab.click("Shot 10: Cut 12")
  expect ticks(tab) == [25, 50, 75] and holds(tab) == [3, 4, 3, 4, 4]
  expect tab.count(css(".stamp")) == 0
}

test "neither Back nor Forward follows a link again" {
  tab = open_tab("/")
  tab.visit(link_to(cut_12))
  remove_open_shot(tab)
  tab.back()
  tab.forward()
  expect studio_shots(tab) == [] and tab.address() == "/"
}

test "a desk that was saved before there were studio shots opens as it was, and takes one" {
  tab = open_blank_tab()
  tab.store(:local, "open_shot", "The big drum")
  tab.store(
    :local,
    "desk/The big drum",
    `{"chart":{"ticks":[0,120,300,600,1000],"edges":[0,7,10,13,15,24]},"is_handed_in":false}`,
  )
  tab.store(
    :local,
    "progress",
    `{"takes":[{"shot":"The big drum","score":62,"faults":["easing"]}]}`,
  )
  tab.visit("/")
  expect open_shot_name(tab) == "Shot 2: The big drum" and ticks(tab) == [12, 30, 60]
  tab.visit(link_to(Timing { ..cut_12, title: "The big drum" }))
  expect tab.texts(css(".best")) == ["62%"] and studio_shots(tab) == ["10 The big drum"]
  expect logbook(tab) == ["1 The big drum Reversed easing 62%"] and warnings(tab) == []
}

test "the largest shot, with the longest words, arrives and can be passed" {
  set_time_limit(120s)
  letter = "👩\u{200d}👩\u{200d}👧\u{200d}👦"
  chart = Chart.written([1, 2, 3, 50, 97, 98, 99], [1, 1, 1, 1, 1, 1, 1, 1, 40])
  tab = open_tab(link_to(Timing {
    title: letter.repeat(40),
    hint: letter.repeat(200),
    scene: :cat,
    chart,
  }))

  hand_in(tab, [1, 2, 3, 50, 97, 98, 99], [1, 1, 1, 1, 1, 1, 1, 1])
  tab.reload()
  expect tab.texts(css(".best, .score")) == ["OK", "100%"]
  expect tab.texts(css(".brief [dir]")) == [letter.repeat(40), letter.repeat(200)]
}
