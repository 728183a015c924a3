// Makes up shots, for an apprentice who knows the set ones by heart.
import random { Rng }
import ./chart { Chart }
import ./shots { Ease, Scene, Shot }

pub const surprise_title = "Surprise shot"

// In percent. A smaller step would look like a longer hold.
const least_step = 4

// Only the seed is saved, so a change to what a seed makes would change the shot on someone's desk.
pub fn surprise_shot(seed: Int) -> Shot {
  claim result.kind is :surprise(_, kept) and kept == seed

  var rng = random.new(seed)
  ease = Ease.all[rng.below(Ease.all.size)]
  in_betweens = 3 + rng.below(4)
  ticks = eased_ticks(ease, in_betweens, sharpness: 1.3 + rng.float())
  Shot {
    title: surprise_title,
    hint: "This one was timed just now, so there are no hints. There's always another after it.",
    scene: Scene.all[rng.below(Scene.all.size)],
    kind: :surprise(ease, seed),
    original: Chart.written(ticks, random_holds(edit rng, in_betweens)),
  }
}

// Each step gets the least that it may, and a share of the rest that goes by its speed.
fn eased_ticks(ease: Ease, in_betweens: Int, sharpness: F64) -> List<Int> {
  steps = in_betweens + 1
  speeds = List.filled_by(steps, i => speed(ease, (F64(i) + 0.5) / F64(steps)).pow(sharpness))
  spare = F64(100 - steps * least_step)
  List.filled_by(in_betweens, i => {
    share = spare * speeds[..i + 1].sum() / speeds.sum()
    (i + 1) * least_step + share.round().to_int_clamped(0, 100)
  })
}

// Both the speed and `part`, which is how much of the motion is over, run from 0 to 1.
fn speed(ease: Ease, part: F64) -> F64 {
  from_middle = (2.0 * part - 1.0).abs()
  match ease {
    :slow_out => part
    :slow_in => 1.0 - part
    :slow_ends => 1.0 - from_middle
    :slow_middle => from_middle
  }
}

// Key pose B holds for at least four frames, and on to the next quarter of a second.
fn random_holds(edit rng: Rng, in_betweens: Int) -> List<Int> {
  var holds: List<Int> = [4 + rng.below(5)]
  for _ in 0..in_betweens { holds.push([1, 2, 2, 3, 3, 4][rng.below(6)]) }
  frames = (holds.sum() + 4).ceil_div(6) * 6
  holds + [frames - holds.sum()]
}
