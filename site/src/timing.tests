import ./samples { cut_12 }

test "a title has 1 to 40 characters, and a hint up to 200, in any script" {
  letter = each("a", "字", "𠮷", "か\u{3099}", "कि", "👩\u{200d}🎨")
  expect Timing { ..cut_12, title: letter, hint: "" }.flaws() == []
  expect Timing { ..cut_12, title: letter.repeat(40), hint: letter.repeat(200) }.flaws() == []
  expect Timing { ..cut_12, title: letter.repeat(41) }.flaws() == [:long_title]
  expect Timing { ..cut_12, title: "", hint: letter.repeat(201) }.flaws() == [:no_title, :long_hint]
}

test "neither may have a space at an end" {
  text = each(" ", "a ", "\u{3000}a", "a\n")
  expect Timing { ..cut_12, title: text }.flaws() == [:loose_ends]
  expect Timing { ..cut_12, hint: text }.flaws() == [:loose_ends]
}

test "a shot has 12 to 48 frames, and 1 to 7 in-betweens" {
  (frames, in_betweens) = (each(11, 12, 48, 49, Int.max_value()), each(0, 1, 7, 8))
  chart = Chart.written(
    List.filled_by(in_betweens, i => i + 1),
    List.filled(in_betweens + 1, 1) + [frames - in_betweens - 1],
  )
  flaws = Timing { ..cut_12, chart }.flaws()
  if frames is 12 | 48 and in_betweens is 1 | 7 {
    expect flaws == []
  } else {
    expect flaws == [:wrong_size]
  }
}

test "a shot is too easy until a tick is over 5% from an untouched chart's, or a hold differs" {
  expect Timing { ..cut_12, chart: Chart.written([33, 67], [5, 5, 5, 5]) }.flaws() == [:too_easy]
  expect Timing { ..cut_12, chart: Chart.written([28, 72], [5, 5, 5, 5]) }.flaws() == [:too_easy]
  expect Timing { ..cut_12, chart: Chart.written([27, 67], [5, 5, 5, 5]) }.flaws() == []
  expect Timing { ..cut_12, chart: Chart.written([33, 67], [7, 3, 3, 7]) }.flaws() == []
}
