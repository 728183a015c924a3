// What's remembered about an apprentice from one visit to the next.
import json { Json }
import ./checker { Verdict }
import ./quality { Quality }
import ./shots { reel }
import ./staircase { Staircase }

// One hand-in. `shot` is the shot's title.
pub data Take {
  shot: Text,
  score: Int,
  faults: List<Quality>,
  has_ticks_out_of_place: Bool = false,
}

pub Take is Json

pub fn Take.new(shot: Str, verdict: Verdict) -> Take {
  claim result.shot == shot and result.score == verdict.score()
  claim every quality: Quality { result.faults.has(quality) == verdict.finds(quality) }
  claim result.has_ticks_out_of_place == verdict.has_ticks_out_of_place()

  // The logbook never passes a chart that the checker sent back, or the other way round.
  claim (result.summary() == "Passed") == verdict.passes()

  Take {
    shot,
    score: verdict.score(),
    faults: verdict.faults(),
    has_ticks_out_of_place: verdict.has_ticks_out_of_place(),
  }
}

pub fn Take.summary(self) -> Text {
  claim (result == "Passed") == (@score == 100)

  if @score == 100 { return "Passed" }
  var names = @faults.map(quality => "{quality.mistake}")

  // A saved take may lack the field. If it failed with no faults, that was for its ticks.
  if @has_ticks_out_of_place or @faults.is_empty() { names.insert(0, "Ticks out of place") }
  names.join(" · ")
}

pub data Progress {
  takes: List<Take> = [],
  easing: Staircase = Staircase {},
  spacing: Staircase = Staircase {},
  holds: Staircase = Staircase {},
}

pub Progress is Json

pub fn Progress.staircase(self, quality: Quality) -> edit Staircase {
  match quality {
    :easing => @easing
    :spacing => @spacing
    :holds => @holds
  }
}

pub fn Progress.add_answer(edit self, quality: Quality, is_right: Bool) {
  claim @staircase(quality) == (old self).staircase(quality).after(is_right)

  // Training one quality never costs anyone their level in another, or a take.
  claim every other: Quality {
    other == quality or @staircase(other) == (old self).staircase(other)
  }

  claim @takes == old @takes

  @staircase(quality) = @staircase(quality).after(is_right)
}

pub fn Progress.add_take(edit self, handed_in: Take) {
  claim @takes == old @takes + [handed_in]
  claim self == Progress { ..old self, takes: @takes }

  @takes.push(handed_in)
}

pub fn Progress.best_score(self, shot: Str) -> Int? {
  claim match result {
    none => every it in @takes { it.shot != shot }
    some(best) => any it in @takes { it.shot == shot and it.score == best }
  }

  // A worse take never costs anyone their best score.
  claim every it in @takes {
    if it.shot == shot { result is some(best) and best >= it.score }
  }

  @takes.filter(it => it.shot == shot).map(it => it.score).max()
}

pub fn Progress.shots_passed(self) -> Int { reel.count(shot => @best_score(shot.title) == 100) }

pub fn Progress.times_found(self, quality: Quality) -> Int {
  @takes.count(it => it.faults.has(quality))
}
