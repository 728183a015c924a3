// The first shot's original has ticks at 45, 75 and 92, and holds of 6, 3, 3, 3 and 9.
import test_tabs { BrowserTab, css, open_blank_tab, open_tab, wait }
import ./chart { Chart }
import ./helpers {
  ball_percent, counter, hand_in, held, original_chart, set_holds, set_ticks, ticks, watch_ball,
}

with test_tabs

// The qualities that the notes offer pairs for.
fn offers(tab: BrowserTab) -> List<Text> {
  labels = tab.texts(css("aside > button"))
  labels.map(label => label.replace("Train your eye for ", ""))
}

test "an untouched chart is too even, and has the wrong holds" {
  tab = open_tab("/")
  tab.click("Hand it in")
  expect tab.texts(css(".stamp, .score, .tally"))
    == ["Retake", "0%", "0 of 3 ticks in place · 0 of 5 holds right"]
  expect tab.texts(css(".remark")) == [
    "Spacing too even. The original starts fast and slows down, so its ticks crowd toward B. Yours are too alike, which looks mechanical.",
    "Wrong holds. Held too long: 1, 2, 3. Gone too soon: A, B.",
  ]
  expect offers(tab) == ["spacing", "holds"]
}

test "an untouched chart is too even on each set shot, and on the surprise after them" {
  tab = open_tab("/")
  for _ in 0..9 {
    tab.click("Hand it in")
    expect tab.texts(css(".remark b"))[0] == "Spacing too even." and offers(tab)[0] == "spacing"
    tab.click("Next shot")
  }

  tab.click("Logbook")
  expect tab.is_visible("Spacing too even in 9 of 9 charts.")
}

test "a chart that's back to front has reversed easing" {
  tab = open_tab("/")
  hand_in(tab, [10, 25, 55], [6, 3, 3, 3])
  expect tab.texts(css(".score, .tally, .remark b"))
    == ["62%", "0 of 3 ticks in place · 5 of 5 holds right", "Reversed easing."]
}

test "a chart that's reversed only at its start is told which ticks go the opposite way" {
  tab = open_tab("/")
  tab.click("Shot 3: Come on in")
  hand_in(tab, [50, 75, 87, 94], [6, 3, 3, 3, 3])
  expect tab.texts(css(".score, .remark")) == [
    "70%",
    "Reversed easing. The original is slow at both ends and fast in the middle, so its ticks crowd toward both key poses. Only ticks 1 and 2 go the opposite way.",
  ]
  expect offers(tab) == ["easing"]
}

test "ticks that have the right shape but stray are named" {
  tab = open_tab("/")
  hand_in(tab, [55, 75, 85], [6, 3, 3, 3])
  expect tab.texts(css(".remark"))
    == ["Ticks out of place. Tick 1 is 10% too near B. Tick 3 is 7% too near A."]
}

test "easing at both ends isn't too even, in the notes or in the logbook" {
  tab = open_tab("/")
  tab.click("Shot 5: A sudden draft")
  hand_in(tab, [5, 25, 75, 95], [6, 4, 3, 2, 2])
  expect tab.texts(css(".score, .remark")) == [
    "70%",
    "Ticks out of place. Tick 2 is 11% too near B. Tick 3 is 43% too near B. Tick 4 is 35% too near B.",
  ]
  expect offers(tab) == []
  tab.click("Logbook")
  expect tab.texts(css("tbody tr")) == ["1 A sudden draft Ticks out of place 70%"]
  expect tab.is_visible("Spacing too even in 0 of 1 chart.")
}

test "uneven stray ticks with wrong holds lead only to pairs for holds" {
  tab = open_tab("/")
  hand_in(tab, [6, 50, 94], [6, 2, 2, 2])
  expect tab.texts(css(".score, .remark b")) == ["25%", "Ticks out of place.", "Wrong holds."]
  expect offers(tab) == ["holds"]
  tab.click("Logbook")
  expect tab.texts(css("tbody tr")) == ["1 Rolling to rest Ticks out of place · Wrong holds 25%"]
}

test "jerky steps aren't too even, though their ticks are near the even places" {
  tab = open_tab("/")
  tab.click("Shot 6: The softest beat")
  hand_in(tab, [1, 9, 74, 75, 76], [7, 1, 2, 2, 3, 4])
  expect tab.texts(css(".score, .remark")) == [
    "58%",
    "Ticks out of place. Tick 1 is 37% too near A. Tick 2 is 55% too near A. Tick 3 is 6% too near A. Tick 4 is 15% too near A. Tick 5 is 20% too near A.",
  ]
}

test "a chart whose ticks are all near enough is sent back if its steps jerk" {
  tab = open_tab("/")
  tab.click("Shot 6: The softest beat")
  hand_in(tab, [33, 69, 75, 95, 96], [7, 1, 2, 2, 3, 4])
  expect tab.texts(css(".stamp, .score, .tally, .remark")) == [
    "Retake",
    "91%",
    "4 of 5 ticks in place · 7 of 7 holds right",
    "Ticks out of place. Your steps jerk at tick 3, from 6% to 20%.",
  ]
  expect offers(tab) == []
  tab.click("Logbook")
  expect tab.texts(css("tbody tr")) == ["1 The softest beat Ticks out of place 91%"]
}

test "the instructions give all three things that a pass needs" {
  expect open_tab("/").texts(css("aside small")) == [
    "To pass, get every tick within 5% and every hold exact, with no jerk. A jerk is a step that grows or shrinks by more than 5% where the original's doesn't.",
  ]
}

// The unevenness of "Come on in" is 48. These charts have 36 and 34.
test "exactly three quarters of the original's unevenness isn't too even, but less is" {
  tab = open_tab("/")
  tab.click("Shot 3: Come on in")
  hand_in(tab, [14, 31, 69, 89], [6, 3, 3, 3, 3])
  expect tab.texts(css(".score, .remark"))
    == ["90%", "Ticks out of place. Tick 1 is 6% too near B."]
  tab.click("Revise it")
  hand_in(tab, [14, 31, 68, 88], [])
  expect tab.texts(css(".score, .remark b")) == ["90%", "Spacing too even."]
}

test "steps that are alike are too even, though their ticks drift far from the even places" {
  tab = open_tab("/")
  tab.click("Shot 3: Come on in")
  hand_in(tab, [28, 52, 72, 88], [6, 3, 3, 3, 3])
  expect tab.texts(css(".score, .remark b")) == ["80%", "Spacing too even."]
  expect offers(tab) == ["spacing"]
}

test "steps that are alike still pass if every tick is in place" {
  tab = open_tab("/")
  tab.click("Shot 3: Come on in")
  hand_in(tab, [13, 33, 67, 87], [6, 3, 3, 3, 3])
  expect tab.texts(css(".score, .remark b")) == ["100%", "Passed."]
}

test "steps that are alike but ease the wrong way are only called reversed" {
  tab = open_tab("/")
  hand_in(tab, [18, 42, 69], [6, 3, 3, 3])
  expect tab.texts(css(".score, .remark b")) == ["62%", "Reversed easing."]
}

test "a close chart passes, and leads on to a clean sheet" {
  tab = open_tab("/")
  hand_in(tab, [40, 75, 95], [6, 3, 3, 3])
  expect tab.texts(css(".stamp, .score, .remark b")) == ["OK", "100%", "Passed."]
  tab.click("Next shot")
  expect tab.texts(css("h2, .stamp")) == ["The big drum"]
}

test "the apprentice's version is replayed over the original, and can be stepped through" {
  set_time_limit(120s)
  tab = open_tab("/")
  tab.click("Hand it in")
  expect watch_ball(tab, "#stage .cel-painted") == held([0, 45, 75, 92, 100], [6, 3, 3, 3, 9])
  expect watch_ball(tab, "#stage .cel-painted ~ .cel-pencil")
    == held([0, 25, 50, 75, 100], [4, 5, 5, 5, 5])
  for _ in 0..7 { tab.click("Next frame") }
  wait(1s)
  expect counter(tab) == "Frame 7 / 24"
  expect tab.attribute(css("figure rect"), "x") == "6"
  expect (ball_percent(tab, "#stage .cel-painted"), ball_percent(tab, ".cel-pencil"))
    == (45.0, 25.0)
  for _ in 0..7 { tab.click("Previous frame") }
  expect counter(tab) == "Frame 24 / 24"
}

test "the original's chart shows only while the apprentice's is locked" {
  tab = open_tab("/")
  expect tab.count(css(".original")) == 0 and not tab.is_visible("Both")
  hand_in(tab, [30], [])
  expect tab.is_visible("Both")
  expect tab.attribute(css(".original .ticks"), "d")
    == "M0 22v16M450 22v16M750 22v16M920 22v16M1000 22v16"
  thread = css(".threads line:first-child")
  expect tab.attribute(thread, "x1") == "450" and tab.attribute(thread, "x2") == "300"
  expect tab.count(css(".original .block:last-child i")) == 9
  expect tab.texts(css(".answer"))[..2] == ["Original: 0% for 6", "Original: 45% for 3"]
  tab.focus("Tick 1")
  tab.press("right")
  expect ticks(tab) == [30, 50, 75] and tab.is_disabled("Hold 1 longer")

  tab.click("Revise it")
  expect tab.count(css(".original, .cel-pencil")) == 0 and not tab.is_visible("Both")
  tab.press_in("Tick 1", "right")
  expect ticks(tab) == [31, 50, 75]
}

test "shots of different lengths can be left and come back to while they're handed in" {
  tab = open_tab("/")
  tab.click("Hand it in")
  tab.click("Shot 8: Over the rooftops")
  tab.click("Hand it in")
  wait(1900ms)
  expect tab.count(css(".answer")) == 9
  tab.click("Shot 1: Rolling to rest")
  expect tab.count(css(".answer")) == 5 and tab.count(css("#stage .cel")) == 2
}

test "on a phone, handing in brings the replay into view" {
  tab = open_tab("/")
  tab.resize(390, 600)
  tab.click("Hand it in")
  wait(1s)
  expect -1.0 <= tab.bounding_box(css("#stage")).y < 450.0
  expect not tab.overflows_horizontally(css("html"))
}

test "after the last set shot, there's a fresh surprise each time" {
  tab = open_tab("/")
  tab.click("Shot 8: Over the rooftops")
  var originals = Set<(List<Int>, List<Int>)>()
  for _ in 0..4 {
    tab.click("Hand it in")
    original = original_chart(tab)
    originals.add((original.ticks, original.edges))
    tab.click("Next shot")
    expect tab.texts(css("h2")) == ["Surprise shot"]
  }

  expect originals.size == 4
}

test "the second half of a double click doesn't press the button that has just appeared" {
  set_time_limit(120s)
  tab = open_tab("/")
  set_ticks(tab, [45, 75, 90])
  set_holds(tab, [6, 3, 3, 3])
  tab.point_at("Hand it in", 250.0, 16.0)
  tab.double_click("Hand it in")
  expect tab.texts(css(".stamp, h2")) == ["OK", "Rolling to rest"]
  tab.double_click("Next shot")
  expect tab.texts(css(".stamp, h2")) == ["The big drum"]
}

test "the strip's playhead is on the frame that's showing" {
  tab = open_tab("/")
  tab.click("Hand it in")
  for _ in 0..7 { tab.click("Next frame") }
  expect counter(tab) == "Frame 7 / 24"
  (strip, playhead) = (tab.bounding_box(css("#strip")), tab.bounding_box(css(".playhead")))
  expect (playhead.x - strip.x - strip.width / 4.0).abs() < 1.0
}

// Undo puts back a whole attempt, so the attempt's own claims don't cover it.
test "Undo neither unlocks a chart that's handed in, nor hands in one that's been taken back" {
  tab = open_tab("/")
  hand_in(tab, [30], [])
  tab.focus("Tick 1")
  for key in ["ctrl+z", "right"] { tab.press(key) }
  expect ticks(tab) == [30, 50, 75] and tab.texts(css(".stamp")) == ["Retake"]
  tab.click("Revise it")
  tab.press_in("Tick 1", "ctrl+z")
  expect ticks(tab) == [30, 50, 75] and tab.count(css(".stamp, .original")) == 0
}

// Its ticks crowd toward A, but its holds slow it down: 16, 15 and then 12% a frame.
const surprise_30 =
  `{"seed":30,"chart":{"ticks":[0,250,500,750,1000],"edges":[0,8,9,11,15,24]},"is_handed_in":false}`

test "the notes on a surprise shot say only where its ticks crowd" {
  tab = open_blank_tab()
  tab.store(:local, "desk/Surprise shot", surprise_30)
  tab.visit("/")
  tab.click("Shot 9: Surprise shot")
  (places, note) = each<(List<Int>, Text)>(
    (
      [25, 50, 75],
      "Spacing too even. The original's ticks crowd toward A. Yours are too alike, which looks mechanical.",
    ),
    (
      [48, 78, 94],
      "Reversed easing. The original's ticks crowd toward A. Yours go the opposite way.",
    ),
    ([6, 22, 52], "Passed."),
  )
  hand_in(tab, places, [])
  expect tab.texts(css(".remark")) == [note]
  expect original_chart(tab) == Chart.written([6, 22, 52], [8, 1, 2, 4, 9])
}

test "a surprise that's passed is logged, but marks no shot and isn't counted as a set shot" {
  tab = open_blank_tab()
  tab.store(:local, "desk/Surprise shot", surprise_30)
  tab.visit("/")
  tab.click("Shot 9: Surprise shot")
  hand_in(tab, [6, 22, 52], [8, 1, 2, 4])
  expect tab.count(css(".best")) == 0
  tab.click("Logbook")
  expect tab.texts(css("h2, tbody tr"))
    == ["0 of 8 set shots passed", "1 Surprise shot Passed 100%"]
}

test "a pass on a set shot says how it moves" {
  tab = open_tab("/")
  tab.click("Shot 2: The big drum")
  hand_in(tab, [10, 25, 55], [8, 3, 2, 2])
  expect tab.texts(css(".remark")) == ["Passed. It starts slowly and speeds up, just as it should."]
}
