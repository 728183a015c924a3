import test_tabs { BrowserTab, css, open_tab }
import ./chart { Chart }
import ./helpers {
  copied_link, hand_in, holds, logbook, open_shot_name, original_chart, set_holds, studio_shots,
  time_cut_12,
}
import ./samples { cut_12, link_to }

with test_tabs

// Asks for a link, which mustn't be given, and returns the reasons.
fn refusal(tab: BrowserTab) -> List<Text> {
  tab.set_clipboard("as it was")
  tab.click("Copy link")
  expect tab.copied() == "as it was" and not tab.is_visible("Link")
  expect tab.is_focused(css("#flaws"))
  tab.texts(css(".flaw"))
}

test "the link is copied and shown, and opens just the shot that was timed in another browser" {
  senior = open_tab("/?from=chat")
  time_cut_12(senior)
  address = copied_link(senior)
  expect address == link_to(cut_12)

  apprentice = open_tab(address, browser: "another")
  expect open_shot_name(apprentice) == "Shot 10: Cut 12"
    and apprentice.is_visible("Mind the wrist.")
  apprentice.click("Hand it in")
  expect original_chart(apprentice) == Chart.written([50, 75, 88], [4, 2, 2, 3, 7])
}

test "a shot that an untouched chart would pass gets no link, until its holds are changed" {
  tab = open_tab("/")
  time_cut_12(tab)
  tab.type("Frames", "20")
  tab.type("In-betweens", "2")
  expect refusal(tab)
    == ["An untouched chart would pass it, so move a tick further or change a hold."]
  set_holds(tab, [7, 3, 3])
  apprentice = open_tab(copied_link(tab), browser: "another")
  expect apprentice.is_visible("20 frames · 2 in-betweens") and tab.count(css(".flaw")) == 0
}

test "a title or a hint that's outside its limits gets no link, and the page says why" {
  tab = open_tab("/")
  time_cut_12(tab)
  tab.type("Title", " \u{3000} ")
  expect refusal(tab) == ["It needs a title."]
  tab.type("Title", "字".repeat(41))
  tab.type("Hint", "a".repeat(201))
  expect refusal(tab)
    == ["Its title has more than 40 characters.", "Its hint has more than 200 characters."]
}

test "the spaces at the ends of a title and a hint are dropped, and don't count" {
  tab = open_tab("/")
  time_cut_12(tab)
  tab.type("Title", "  Cut 12\u{3000}")
  tab.type("Hint", " Mind the wrist. ")
  expect copied_link(tab) == link_to(cut_12)

  title = "カット12 & <b>#1?{"字".repeat(26)}"
  tab.type("Title", " {title} ")
  expect open_tab(copied_link(tab), browser: "another").texts(css("h2")) == [title]
}

test "a link is shown only while it's the draft's" {
  tab = open_tab("/")
  time_cut_12(tab)
  _ = copied_link(tab)
  expect tab.is_visible("Link")
  if each(false, true) { tab.click("Hold A longer") } else { tab.type("Hint", "") }
  expect not tab.is_visible("Link") and tab.texts(css("#flaws p")) == []
}

test "holds that haven't been set are still untouched at another length, so there's no link" {
  tab = open_tab("/")
  tab.click("Set a shot")
  expect tab.value("Frames") == "24" and holds(tab) == [4, 5, 5, 5, 5]
  tab.type("Title", "Cut 13")
  tab.type("Frames", "48")
  expect holds(tab) == [9, 10, 9, 10, 10]
  expect refusal(tab)
    == ["An untouched chart would pass it, so move a tick further or change a hold."]
}

test "a stretched draft is another shot, with a link of its own" {
  senior = open_tab("/")
  time_cut_12(senior)
  first = copied_link(senior)
  senior.type("Frames", "24")
  expect holds(senior) == [5, 3, 3, 4, 9] and not senior.is_visible("Link")
  second = copied_link(senior)

  apprentice = open_tab(first, browser: "another")
  expect open_shot_name(apprentice) == "Shot 10: Cut 12"
    and apprentice.is_visible("18 frames · 3 in-betweens")
  apprentice.visit(second)
  expect open_shot_name(apprentice) == "Shot 11: Cut 12"
    and apprentice.is_visible("24 frames · 3 in-betweens")
  hand_in(apprentice, [50, 75, 88], [5, 3, 3, 4])
  expect holds(apprentice) == [5, 3, 3, 4, 9]
  expect studio_shots(apprentice) == ["10 Cut 12", "11 Cut 12", "OK"]
  expect logbook(apprentice)[0].contains("100%")
}
