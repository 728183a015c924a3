// The panel beside the desk. It says what to do, and then what the checker made of it.
import icons { Icon }
import ./chart { percent }
import ./checker { Verdict, jerk_tolerance, tolerance }
import ./desk
import ./eye
import ./remarks { remarks_on }

pub view Notes() {
  <aside tabindex="-1" aria-label="Notes" aria-live="polite">
    if desk.verdict is some(verdict) {
      <Corrections verdict={verdict}/>
      <NextSteps verdict={verdict}/>
    } else {
      <Instructions/>
    }
  </aside>
}

view Instructions() {
  <ol class="steps">
    <li><b>"Watch the original."</b>" Slow it down if that helps."</li>
    <li><b>"Place the ticks."</b>" Close together is slow, and far apart is fast."</li>
    <li><b>"Set the holds:"</b>" how many frames each drawing stays on the screen."</li>
  </ol>
  <button class="primary" on.click={desk.hand_in()}><Icon name={icons.stamp}/>"Hand it in"</button>
  <small class="muted">
    "To pass, get every tick within {tolerance / percent}% and every hold exact, with no jerk. "
    "A jerk is a step that grows or shrinks by more than {jerk_tolerance / percent}% where the original's doesn't."
  </small>
}

view Corrections(verdict: Verdict) {
  <section class="paper light corrections" class.passed={verdict.passes()}>
    <header>
      <h3>"Checker's notes"</h3>
      <b class="score">"{verdict.score()}%"</b>
    </header>
    <p class="tally">
      "{verdict.ticks_in_place()} of {verdict.in_betweens()} ticks in place · {verdict.holds_right()} of {verdict.drawings} holds right"
    </p>
    for remark in remarks_on(verdict, desk.shot) {
      <p class="remark"><b>"{remark.title}."</b>" {remark.detail}"</p>
    }
    if verdict.passes() {
      <p class="remark">
        <b>"Passed."</b>
        if desk.shot.kind is :set(ease) { " It {ease.motion}, just as it should." }
      </p>
    }
  </section>
}

view NextSteps(verdict: Verdict) {
  for i, quality in verdict.faults() key quality {
    <button class.primary={i == 0} on.click={eye.train(quality)}>
      <Icon name={icons.eye}/>"Train your eye for {quality.name}"
    </button>
  }
  <div class="onward">
    <button on.click={desk.retake()}><Icon name={icons.pencil}/>"Revise it"</button>
    <button class.primary={verdict.passes()} on.click={desk.open_next_shot()}>
      "Next shot"<Icon name={icons.arrow_right}/>
    </button>
  </div>
}
