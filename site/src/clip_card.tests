// These tell a pair's clips apart as an apprentice has to, by watching them.
import test_tabs { BrowserTab, css, open_tab }
import ./helpers { held, watch_clips }

with test_tabs

const even = [0, 10, 20, 30, 40, 50, 60, 70, 80, 90, 100]
const steady = [6, 2, 2, 2, 2, 2, 2, 2, 2, 2, 10]

fn open_pair(quality: Str) -> BrowserTab {
  tab = open_tab("/")
  tab.click("Logbook")
  tab.click("Train for {quality}")
  tab
}

// The number of the clip that played these frames.
fn clip_with(clips: [List<Int>], frames: List<Int>) -> Int {
  1 + (clips.find(frames) else panic("neither clip played that motion"))
}

fn card(clip: Int) -> Str {
  if clip == 1 { ".clip-first" } else { ".clip-second" }
}

// The ticks of the chart below a clip, in thousandths. Each is drawn as "M{tick} 22v16".
fn charted_ticks(tab: BrowserTab, clip: Int) -> List<Int> {
  path = tab.attribute(css("{card(clip)} .ticks"), "d") else panic("the clip has no chart")
  path.replace("22v16", "").replace("M", "").words().list().filter_map(word => word.to_int())
}

fn charted_holds(tab: BrowserTab, clip: Int) -> List<Int> {
  blocks = "{card(clip)} .block"
  List.filled_by(tab.count(css(blocks)), i => tab.count(css("{blocks}:nth-child({i + 1}) i")))
}

test "in a spacing pair the even clip is the right answer, and each chart is the one that played" {
  tab = open_pair("spacing")
  clips = watch_clips(tab)
  even_clip = clip_with(clips, held(even, steady))
  eased_clip = clip_with(clips, held([0, 4, 11, 21, 34, 50, 66, 79, 89, 96, 100], steady))

  is_right = each(true, false)
  tab.click("It's clip {if is_right { even_clip } else { eased_clip }}")
  (said, by_even, by_eased) = if is_right {
    ("Right, it's", " (your choice)", "")
  } else {
    ("No, it was", "", " (your choice)")
  }

  expect tab.texts(css(".outcome h3")) == ["{said} clip {even_clip}."]
  expect tab.texts(css("{card(even_clip)} h3")) == ["Clip {even_clip}: Even all the way{by_even}"]
  expect tab.texts(css("{card(eased_clip)} h3"))
    == ["Clip {eased_clip}: Eased at both ends{by_eased}"]
  expect charted_ticks(tab, even_clip) == even.map(tick => tick * 10)
  expect charted_ticks(tab, eased_clip) == [0, 40, 110, 210, 340, 500, 660, 790, 890, 960, 1000]
  expect charted_holds(tab, 1) == steady and charted_holds(tab, 2) == steady
}

test "in an easing pair the slowing clip is the right answer, and each chart is the one that played" {
  tab = open_pair("easing")
  clips = watch_clips(tab)
  slowing = clip_with(clips, held([0, 17, 33, 47, 59, 70, 79, 87, 93, 97, 100], steady))
  speeding = clip_with(clips, held([0, 3, 7, 13, 21, 30, 41, 53, 67, 83, 100], steady))

  tab.click("It's clip {slowing}")
  expect tab.texts(css(".outcome h3")) == ["Right, it's clip {slowing}."]
  expect tab.texts(css("{card(speeding)} h3")) == ["Clip {speeding}: Speeds up"]
  expect charted_ticks(tab, slowing) == [0, 172, 328, 468, 592, 700, 792, 868, 928, 972, 1000]
  expect charted_ticks(tab, speeding) == [0, 28, 72, 132, 208, 300, 408, 532, 672, 828, 1000]
  expect charted_holds(tab, 1) == steady and charted_holds(tab, 2) == steady
}

test "in a holds pair the clip with a hitch is the right answer, and each chart is the one that played" {
  tab = open_pair("holds")
  clips = watch_clips(tab)
  smooth = clip_with(clips, held(even, steady))
  hitching = 3 - smooth

  tab.click("It's clip {hitching}")
  expect tab.texts(css(".outcome h3")) == ["Right, it's clip {hitching}."]
  expect tab.texts(css("{card(hitching)} h3")) == ["Clip {hitching}: One long hold (your choice)"]
  expect tab.texts(css("{card(smooth)} h3")) == ["Clip {smooth}: Steady holds"]
  expect charted_holds(tab, smooth) == steady
  expect charted_holds(tab, hitching)[3..8].sorted() == [2, 2, 2, 2, 6]
  expect clips[hitching - 1] == held(even, charted_holds(tab, hitching))
}

// The eased clip's third in-between is at 21% on level 2 and 23% on level 3, where 30% is even.
test "the spacing that's played narrows after two right answers, and widens after a miss" {
  set_time_limit(120s)
  tab = open_pair("spacing")
  var thirds = List<Int>()
  for is_right in [true, true, false, false, false, true] {
    clips = watch_clips(tab)
    even_clip = clip_with(clips, held(even, steady))
    eased_clip = 3 - even_clip
    thirds.push(clips[eased_clip - 1][10])

    // The chart stays that of the clip that was played, though the level may have changed.
    tab.press("{if is_right { even_clip } else { eased_clip }}")
    expect charted_ticks(tab, eased_clip)[3] / 10 == thirds.last()
    tab.click("Next pair")
  }

  expect thirds == [21, 21, 23, 21, 18, 18]
}

test "the long hold isn't always on the same drawing" {
  tab = open_pair("holds")
  var places = Set<Int>()
  for _ in 0..8 {
    tab.press("1")
    hitching = if tab.is_visible("Right, it's clip 1.") { 1 } else { 2 }
    in_betweens = charted_holds(tab, hitching)[1..10]
    places.add(in_betweens.find_where(hold => hold > in_betweens[0]) else panic("no hold is long"))
    tab.click("Next pair")
  }

  expect places.size > 1
}
