// Chooses how fine the next comparison is. Two right answers in a row go up a level, where the
// difference is smaller, and any miss goes down one.
import json { Json }

pub const top_level = 8

pub type Level = Int where 1 <= it <= top_level

// It starts at the second level, so that a first miss has somewhere to go.
pub data Staircase { level: Level = 2, has_one_right: Bool = false }
pub Staircase is Json

pub fn Staircase.after(self, is_right: Bool) -> Staircase {
  claim (result.level > @level) == (is_right and @has_one_right and @level < top_level)
  claim (result.level < @level) == (not is_right and @level > 1)
  claim (result.level - @level).abs() <= 1
  claim result.has_one_right == (is_right and not @has_one_right)

  if not is_right { return Staircase { level: max(@level - 1, 1) } }
  if @has_one_right { return Staircase { level: min(@level + 1, top_level) } }
  Staircase { level: @level, has_one_right: true }
}

// One lucky guess is never enough, wherever the staircase stood before.
pub proof fn climbs_only_after_two_right(start: Staircase, first: Bool, second: Bool) {
  spec between = start.after(first)
  claim if between.after(second).level > between.level {
    first and second and between.level == start.level
  }

  claim Staircase {}.after(first).level <= Staircase {}.level
}
