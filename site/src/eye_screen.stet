// The screen where an apprentice compares pairs of motions.
import icons { Icon }
import ./clip_card { ClipCard }
import ./eye
import ./navigation
import ./quality { Quality }
import ./round { Clip, round_length }
import ./round_trace { RoundTrace }
import ./saved
import ./staircase { top_level }

table question(quality: Quality) -> Str {
  :easing  => "Which one slows down as it goes?"
  :spacing => "Which one moves at an even speed?"
  :holds   => "Which one holds a drawing too long on the way?"
}

table difference(quality: Quality) -> Str {
  :easing  => "Both take the same steps, with the same holds. Only the order of the steps is reversed."
  :spacing => "Both have the same holds. The other one is slower at its ends than in its middle."
  :holds   => "Both have the very same drawings, and the same length. Watch for a hitch."
}

pub view EyeScreen() {
  live quality = eye.current.quality
  live pair_number = eye.current.answers.size + (if eye.is_answered { 0 } else { 1 })

  <div class="eye">
    <header>
      <div class="question" id="question">
        <p class="eyebrow">"Pair {@pair_number} of {round_length} · Level {eye.current.level}"</p>
        <h2>{question(@quality)}</h2>
        <p class="muted">{difference(@quality)}</p>
      </div>
      <Qualities/>
    </header>
    <div class="clips">
      for clip in Clip.all { <ClipCard clip={clip}/> }
    </div>
    <footer>
      <div class="outcome" tabindex="-1" aria-live="polite"><Outcome/></div>
      <RoundTrace answers={eye.current.answers} next_level={eye.current.staircase.level}/>
    </footer>
  </div>
}

view Qualities() {
  <div class="qualities" role="group" aria-label="Quality">
    for quality in Quality.all {
      <button
        class="plain"
        aria-pressed={quality == eye.current.quality}
        on.click={eye.train(quality)}
      >
        <b>{quality.title}</b>" "
        <small>"Level {saved.so_far.staircase(quality).level} of {top_level}"</small>
      </button>
    }
  </div>
}

view Outcome() {
  live wanted = eye.current.deal.wanted
  live is_right = eye.current.is_answered_right()

  if not eye.is_answered {
    <h3>"Watch both, then choose."</h3>
    <p>"Two right in a row shrink the difference, and a miss makes it grow."</p>
  } else {
    <h3 class={if @is_right { "success" } else { "danger" }}>
      if @is_right {
        "Right, it's clip {@wanted.number}."
      } else {
        "No, it was clip {@wanted.number}."
      }
    </h3>
    <p>{eye.current.consequence()}</p>
  }
  if eye.current.is_over() {
    <p class="summary">
      "You got {eye.current.right_count()} of {round_length} this round. You began at level {eye.current.answers[0].level}, and are now at level {eye.current.staircase.level}."
    </p>
  }
  <Buttons/>
}

view Buttons() {
  <div class="row">
    if eye.current.is_over() {
      <button class="primary" autofocus on.click={navigation.go_to(:desk)}>
        "Back to the shot"
      </button>
      <button on.click={eye.start_round(eye.current.quality)}>"Another round"</button>
    } else if eye.is_answered {
      <button class="primary" autofocus on.click={eye.next_pair()}>
        "Next pair"<Icon name={icons.arrow_right}/>
      </button>
    }
    <button class="ghost end" on.click={eye.toggle_playing()}>
      if eye.is_playing {
        <Icon name={icons.pause}/>"Pause"
      } else {
        <Icon name={icons.play}/>"Play"
      }
    </button>
  </div>
}
