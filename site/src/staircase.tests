// An "o" is a right answer, and an "x" is a miss.
fn levels_after(answers: Str) -> List<Int> {
  var staircase = Staircase {}, levels = List<Int>()
  for answer in answers.chars {
    staircase = staircase.after(answer == 'o')
    levels.push(staircase.level)
  }

  levels
}

expect levels_after("oooo") == [2, 3, 3, 4]
expect levels_after("oooxoxoo") == [2, 3, 3, 2, 2, 1, 1, 2]
expect levels_after("xxx") == [1, 1, 1]
expect levels_after("o".repeat(14) + "x")[11..] == [8, 8, 8, 7]
