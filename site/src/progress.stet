// What's remembered about an apprentice from one visit to the next.
import json { Json }
import ./checker { Verdict }
import ./quality { Quality }
import ./shots { Shot, reel }
import ./staircase { Staircase }

// One hand-in. `shot` is what the logbook calls the shot, and `code` tells studio shots apart.
pub data Take {
  shot: Text,
  score: Int,
  faults: List<Quality>,
  has_ticks_out_of_place: Bool = false,
  code: Text? = none,
}

pub Take is Json

pub fn Take.new(shot: Shot, verdict: Verdict) -> Take {
  claim match shot.kind {
    :studio(code) => result.shot == "{shot.title} (studio)" and result.code == code
    else => result.shot == shot.title and result.code is none
  }

  claim result.is_of(shot) and result.score == verdict.score()
  claim every quality: Quality { result.faults.has(quality) == verdict.finds(quality) }
  claim result.has_ticks_out_of_place == verdict.has_ticks_out_of_place()

  // The logbook never passes a chart that the checker sent back, or the other way round.
  claim (result.summary() == "Passed") == verdict.passes()

  Take {
    shot: if shot.kind is :studio(_) { "{shot.title} (studio)" } else { shot.title },
    score: verdict.score(),
    faults: verdict.faults(),
    has_ticks_out_of_place: verdict.has_ticks_out_of_place(),
    code: if shot.kind is :studio(code) { code } else { none },
  }
}

// A studio shot is known by its code, and any other by its title.
fn Take.is_of(self, shot: Shot) -> Bool {
  claim if shot.kind is not :studio(_) { result == (@code is none and @shot == shot.title) }
  claim if shot.kind is :studio(code) { result == (@code == code) }

  match shot.kind {
    :studio(code) => @code == code
    else => @code is none and @shot == shot.title
  }
}

pub fn Take.summary(self) -> Text {
  claim (result == "Passed") == (@score == 100)

  if @score == 100 { return "Passed" }
  var names = @faults.map(quality => "{quality.mistake}")

  // A saved take may lack the field. If it failed with no faults, that was for its ticks.
  if @has_ticks_out_of_place or @faults.is_empty() { names.insert(0, "Ticks out of place") }
  names.join(" · ")
}

pub data Progress {
  takes: List<Take> = [],
  easing: Staircase = Staircase {},
  spacing: Staircase = Staircase {},
  holds: Staircase = Staircase {},
}

pub Progress is Json

pub fn Progress.staircase(self, quality: Quality) -> edit Staircase {
  match quality {
    :easing => @easing
    :spacing => @spacing
    :holds => @holds
  }
}

pub fn Progress.add_answer(edit self, quality: Quality, is_right: Bool) {
  claim @staircase(quality) == (old self).staircase(quality).after(is_right)

  // Training one quality never costs anyone their level in another, or a take.
  claim every other: Quality {
    other == quality or @staircase(other) == (old self).staircase(other)
  }

  claim @takes == old @takes

  @staircase(quality) = @staircase(quality).after(is_right)
}

pub fn Progress.add_take(edit self, handed_in: Take) {
  claim @takes == old @takes + [handed_in]
  claim self == Progress { ..old self, takes: @takes }

  @takes.push(handed_in)
}

pub fn Progress.best_score(self, shot: Shot) -> Int? {
  claim match result {
    none => every it in @takes { not it.is_of(shot) }
    some(best) => any it in @takes { it.is_of(shot) and it.score == best }
  }

  // A worse take never costs anyone their best score.
  claim every it in @takes {
    if it.is_of(shot) { result is some(best) and best >= it.score }
  }

  @takes.filter(it => it.is_of(shot)).map(it => it.score).max()
}

pub fn Progress.shots_passed(self) -> Int { reel.count(shot => @best_score(shot) == 100) }

pub fn Progress.times_found(self, quality: Quality) -> Int {
  @takes.count(it => it.faults.has(quality))
}

// Whatever their titles, work on a studio shot never changes another shot's best score, and work on
// another shot never changes its own.
pub proof fn scores_stay_apart(
  before: Progress,
  after: Progress,
  worked_on: Shot,
  verdict: Verdict,
  other: Shot,
) {
  require after.takes == before.takes + [Take(worked_on, verdict)]
  require worked_on.kind != other.kind
    and (worked_on.kind is :studio(_) or other.kind is :studio(_))

  claim after.best_score(other) == before.best_score(other)
}
