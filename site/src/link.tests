import random
import ./chart { Chart }
import ./samples { code_of, cut_12 }
import ./shots { Scene }

// If this changes, every link that has been handed out stops working.
expect code_of(cut_12)
  == "hOIGbC1wQnDrgtt9y7HpBQAA9AHuAnAD6ANGAAQGCAsSRkN1dCAxMk9NaW5kIHRoZSB3cmlzdC7Aglg.f4e2272f"

test "any shot that gets a link is read back from it" (title: Text, hint: Text, seed: Int) {
  var rng = random.new(seed)
  in_betweens = 1 + rng.below(7)
  var chart = Chart.written(
    List.filled_by(in_betweens, i => i + 1),
    List.filled(in_betweens + 1, 1) + [11 + rng.below(37) - in_betweens],
  )
  for drawing in 1..chart.drawings() {
    chart.move_tick(drawing, 10 * rng.below(100))
    chart.move_edge(drawing, rng.below(chart.frames()))
  }

  timing = Timing { title: "<{title}>", hint: "<{hint}>", scene: Scene.all[rng.below(4)], chart }
  expect timing_in(encode(timing)) == (if timing.flaws().is_empty() { timing } else { none })
}

test "a code that's cut short anywhere, or has any one character changed, holds no shot" {
  code = code_of(cut_12)
  for at in 0..code.size {
    expect timing_in(code[..at]) is none and timing_in(code[at + 1..]) is none
    for byte in 32..127 {
      changed = "{code[..at]}{Char(u8(byte))}{code[at + 1..]}"
      expect changed == code or timing_in(changed) is none
    }

    expect timing_in("{code[..at]}字{code[at + 1..]}") is none
  }
}

test "a whole code is refused if its shot breaks a rule" {
  timing = each(
    Timing { ..cut_12, title: "" },
    Timing { ..cut_12, title: "   " },
    Timing { ..cut_12, title: "a".repeat(41) },
    Timing { ..cut_12, hint: "a".repeat(201) },
    Timing { ..cut_12, chart: Chart.written([50], [4, 2, 5]) },
    Timing { ..cut_12, chart: Chart.written([50], [4, 2, 43]) },
    Timing { ..cut_12, chart: Chart.written([], [4, 8]) },
    Timing { ..cut_12, chart: Chart.written([50], [4, 4, 4]) },
    Timing { ..cut_12, chart: Chart([0, 505, 1000], [0, 5, 7, 12]) },
  )
  expect code_for(timing) is none and timing_in(encode(timing)) is none
}

// What someone who forges a link could put in it.
data Loose { ticks: List<Int>, edges: List<Int> }
data Forged { title: Text = "Cut 12", hint: Text = "", scene: Scene = :drum, chart: Loose }
Forged is bytes.Bytes

fn forge(ticks: List<Int>, edges: List<Int>) -> Text {
  forged = Forged { chart: Loose { ticks, edges } }
  seal(codec.base64_with(bytes.encode(forged), codec.base64_url_safe))
}

test "a whole code is refused if a key pose has moved, or its chart is out of order" {
  expect timing_in(forge([0, 300, 600, 1000], [0, 5, 7, 9, 12])) is not none
  (ticks, edges) = each<(List<Int>, List<Int>)>(
    ([10, 300, 600, 1000], [0, 5, 7, 9, 12]),
    ([0, 300, 600, 990], [0, 5, 7, 9, 12]),
    ([0, 600, 300, 1000], [0, 5, 7, 9, 12]),
    ([0, Int.max_value(), 600, 1000], [0, 5, 7, 9, 12]),
    ([0, 300, 600, 1000], [1, 5, 7, 9, 12]),
    ([0, 300, 600, 1000], [0, 5, 5, 9, 12]),
    ([0, 300, 600, 1000], [0, 5, 7, 12]),
    ([], []),
  )
  expect timing_in(forge(ticks, edges)) is none
}
