import ./shots { reel }

// "The big drum" has three in-betweens and 24 frames. These holds are 7, 3, 3, 2 and 9.
const drum =
  `{"chart":{"ticks":[0,120,300,600,1000],"edges":[0,7,10,13,15,24]},"is_handed_in":true}`

test "a saved sheet is read as the chart that it was" {
  attempt = from_text(reel[1], drum) else panic("it wasn't read")
  expect attempt.chart == Chart.written([12, 30, 60], [7, 3, 3, 2, 9]) and attempt.is_handed_in
  expect to_text(attempt) == drum
}

test "a sheet that can't be read, or breaks a rule, is refused" {
  (sound, damaged) = each(
    (drum, ""),
    (drum, "null"),
    (drum, "\{}"),
    ("true}", "tr"),
    ("24]", "23]"),
    ("24]", "25]"),
    ("[0,7", "[1,7"),
    ("7,10", "7,7"),
    ("7,10", "10,7"),
    ("7,10", "7"),
    ("7,10", "9223372036854775807,10"),
    ("7,10", "-9223372036854775808,10"),
    ("[0,120", "[10,120"),
    ("1000]", "990]"),
    ("120,300", "300,120"),
    ("120,300", "120,125"),
    ("120,300", "9223372036854775807,300"),
    ("0,120,300,600,1000", ""),
    (`600,1000],"edges":[0,7,`, `1000],"edges":[0,`),
    (`{"chart"`, `{"seed":1,"chart"`),
  )
  expect drum.contains(sound) and from_text(reel[1], drum.replace(sound, damaged)) is none
}

test "a surprise's sheet brings back its shot, even if the chart is damaged" (seed: Int) {
  attempt = Attempt(surprise_shot(seed))
  text = to_text(attempt)
  expect from_text(surprise_in(text), text) == attempt

  damaged = text.replace("1000]", "990]")
  expect surprise_in(damaged) == attempt.shot and from_text(attempt.shot, damaged) is none
}

// If this changes, the surprise on every desk changes with it.
expect surprise_shot(7).original == Chart.written([5, 25, 75, 95], [8, 4, 1, 1, 2, 8])
