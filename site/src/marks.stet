// Marks along a line, whose two ends are pinned. A chart has two such lines: one of distance, which
// its ticks divide, and one of time, which its changes of drawing divide.

// Whether the marks start at zero, and each is at least `room` past the one before.
pub fn are_spread(marks: [Int], room: Int) -> Bool {
  claim result == is_ruler(marks, room)

  if marks.size < 2 or marks[0] != 0 { return false }
  for i in 1..marks.size {
    if marks[i] < marks[i - 1] + room { return false }
  }

  true
}

pub spec fn is_ruler(marks: [Int], room: Int) -> Bool {
  marks.size >= 2 and marks[0] == 0 and every i in 1..marks.size { marks[i - 1] + room <= marks[i] }
}

// The distance from each mark to the next.
pub fn gaps(marks: [Int]) -> List<Int> {
  require marks.size > 0
  claim result.size == marks.size - 1
  claim every i in 0..result.size { result[i] == marks[i + 1] - marks[i] }
  claim result.sum() == marks[marks.size - 1] - marks[0]

  var found = List<Int>()
  for i in 0..marks.size - 1 { found.push(marks[i + 1] - marks[i]) }

  found
}

// The marks that start at zero and are these distances apart.
pub fn from_gaps(distances: [Int]) -> List<Int> {
  claim result.size == distances.size + 1 and result[0] == 0
  claim every i in 0..distances.size { result[i + 1] - result[i] == distances[i] }

  List.filled_by(distances.size + 1, i => distances[..i].sum())
}

// Moves an inner mark as near to `goal` as there's room for, and pushes along any in its way.
pub fn slide(marks: [Int], index: Int, goal: Int, room: Int) -> List<Int> {
  proved require room > 0 and is_ruler(marks, room) and 0 < index < marks.size - 1
  claim is_ruler(result, room) and result.size == marks.size
  claim result[marks.size - 1] == marks[marks.size - 1]
  claim if index * room <= goal <= marks[marks.size - 1] - (marks.size - 1 - index) * room {
    result[index] == goal
  }

  // Another mark moves only if it's in the way, and no further than it has to.
  claim every i in 0..index {
    result[i] == min(marks[i], result[index] - (index - i) * room)
  }

  claim every i in index + 1..marks.size {
    result[i] == max(marks[i], result[index] + (i - index) * room)
  }

  last = marks.size - 1
  proof has_room(marks, room, last)
  place = max(index * room, min(goal, marks[last] - (last - index) * room))
  List.filled_by(marks.size, i => {
    packed = place + (i - index) * room
    if i < index {
      min(marks[i], packed)
    } else if i > index {
      max(marks[i], packed)
    } else {
      place
    }
  })
}

// Marks that start together and have the same gaps are the same marks.
pub proof fn gaps_fix_the_marks(marks: [Int], others: [Int], index: Int) {
  require marks.size == others.size and 0 <= index < marks.size and marks[0] == others[0]
  require every i in 0..index { marks[i + 1] - marks[i] == others[i + 1] - others[i] }
  claim every i in 0..=index { marks[i] == others[i] }

  if index > 0 { gaps_fix_the_marks(marks, others, index - 1) }
}

proof fn has_room(marks: [Int], room: Int, index: Int) {
  require is_ruler(marks, room) and 0 <= index < marks.size
  claim index * room <= marks[index]

  if index > 0 { has_room(marks, room, index - 1) }
}

expect gaps([0, 3, 4, 10]) == [3, 1, 6]
expect from_gaps([3, 1, 6]) == [0, 3, 4, 10]
