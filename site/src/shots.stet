// The motions that an apprentice rebuilds.
import ./chart { Chart }

pub table Scene | label: Str {
  temari        | "Temari ball"
  drum          | "Drum"
  cat           | "Beckoning cat"
  balloon       | "Paper balloon"
}

// The shape of a motion's spacing: how it looks on the screen, and where its ticks crowd together.
pub table Ease | motion: Str                                    | crowding: Str {
  slow_out     | "starts slowly and speeds up"                  | "toward A"
  slow_in      | "starts fast and slows down"                   | "toward B"
  slow_ends    | "is slow at both ends and fast in the middle"  | "toward both key poses"
  slow_middle  | "is fast at both ends and hangs in the middle" | "toward the middle"
}

// Where a shot comes from. A surprise can be made again from its `seed`, and a studio shot from its
// `code`. A draft is a studio shot that a senior is still timing, so it's never checked or saved.
// Those two have no ease, since their charts may have any shape.
pub type Kind = set(ease: Ease) | surprise(ease: Ease, seed: Int) | studio(code: Text) | draft

pub data Shot { title: Text, hint: Text, scene: Scene, kind: Kind, original: Chart }

// The set shots, from the easiest to the hardest.
pub const reel: List<Shot> = [
  Shot {
    title: "Rolling to rest",
    hint: "A temari ball rolls across the tatami. Watch how far it jumps from one drawing to the next.",
    scene: :temari,
    kind: :set(:slow_in),
    original: Chart.written([45, 75, 92], [6, 3, 3, 3, 9]),
  },
  Shot {
    title: "The big drum",
    hint: "The drummer waits, and then strikes. Where does the blow get its weight?",
    scene: :drum,
    kind: :set(:slow_out),
    original: Chart.written([10, 25, 55], [8, 3, 2, 2, 9]),
  },
  Shot {
    title: "Come on in",
    hint: "The shop's cat beckons. Look for the one big step that its paw takes.",
    scene: :cat,
    kind: :set(:slow_ends),
    original: Chart.written([8, 28, 72, 92], [6, 3, 3, 3, 3, 6]),
  },
  Shot {
    title: "Paper balloon",
    hint: "It weighs almost nothing. Both the ticks and the holds have to say so.",
    scene: :balloon,
    kind: :set(:slow_middle),
    original: Chart.written([27, 43, 50, 57, 73], [4, 2, 3, 4, 3, 2, 6]),
  },
  Shot {
    title: "A sudden draft",
    hint: "Someone has opened a door. The holds change as the ball gets going.",
    scene: :temari,
    kind: :set(:slow_out),
    original: Chart.written([5, 14, 32, 60], [6, 4, 3, 2, 2, 7]),
  },
  Shot {
    title: "The softest beat",
    hint: "The same swing, played as quietly as can be. One drawing is gone in a blink.",
    scene: :drum,
    kind: :set(:slow_in),
    original: Chart.written([38, 64, 80, 90, 96], [7, 1, 2, 2, 3, 4, 11]),
  },
  Shot {
    title: "Second thoughts",
    hint: "The cat isn't sure about this customer. Find the drawing where it hesitates.",
    scene: :cat,
    kind: :set(:slow_middle),
    original: Chart.written([28, 44, 51, 57, 73], [5, 2, 2, 6, 2, 2, 11]),
  },
  Shot {
    title: "Over the rooftops",
    hint: "The wind lifts the balloon and sets it down again, in seven in-betweens.",
    scene: :balloon,
    kind: :set(:slow_ends),
    original: Chart.written([4, 12, 27, 50, 73, 88, 96], [6, 3, 3, 2, 1, 2, 3, 4, 12]),
  },
]
