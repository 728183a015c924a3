// The round so far, as a staircase with a mark for each answer.
import ./round { Answer, round_length }
import ./staircase { top_level }

fn x_of(pair: Int) -> Int { 90 + pair * 40 }

fn y_of(level: Int) -> Int { 12 + (top_level - level) * 16 }

pub view RoundTrace(answers: [Answer], next_level: Int) {
  live levels = answers.map(answer => Int(answer.level)) + [next_level]
  live points = List.filled_by(@levels.size, i => "{x_of(i)},{y_of(@levels[i])}")

  <svg
    class="trace"
    viewBox="0 0 504 138"
    role="img"
    aria-label="Levels this round: {@levels.map(level => "{level}").join(", ")}"
  >
    for level in 1..=top_level { <path class="rung" d="M70 {y_of(level)}H504"/> }
    <text y={y_of(top_level)}>"{top_level} · Subtle"</text>
    <text y={y_of(1)}>"1 · Obvious"</text>
    <polyline points={@points.join(" ")}/>
    for i, answer in answers key i {
      <g class={if answer.is_right { "hit" } else { "miss" }} transform="translate({@points[i]})">
        <circle r="9"/>
        <path d={if answer.is_right { "M-4 0l3 3l5-6" } else { "M-3-3l6 6m0-6l-6 6" }}/>
      </g>
    }
    <circle class="next" cx={x_of(answers.size)} cy={y_of(next_level)} r="6"/>
  </svg>
}
