import json { Json }

// The three things about timing that the drill teaches, each with the name of its mistake.
pub table Quality | title: Str | mistake: Str {
  easing          | "Easing"   | "Reversed easing"
  spacing         | "Spacing"  | "Spacing too even"
  holds           | "Holds"    | "Wrong holds"
}

pub Quality is Json
