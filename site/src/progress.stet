// What's remembered about an apprentice from one visit to the next.
import json { Json }
import ./quality { Quality }
import ./shots { reel }
import ./staircase { Staircase }

// One hand-in. `shot` is the shot's title.
pub data Take { shot: Text, score: Int, faults: List<Quality> }
pub Take is Json

pub fn Take.summary(self) -> Text {
  if @score == 100 { return "Passed" }
  if @faults.is_empty() { return "Ticks out of place" }
  @faults.map(quality => "{quality.mistake}").join(" · ")
}

pub data Progress {
  takes: List<Take> = [],
  easing: Staircase = Staircase {},
  spacing: Staircase = Staircase {},
  holds: Staircase = Staircase {},
}

pub Progress is Json

pub fn Progress.staircase(self, quality: Quality) -> edit Staircase {
  match quality {
    :easing => @easing
    :spacing => @spacing
    :holds => @holds
  }
}

pub fn Progress.best_score(self, shot: Str) -> Int? {
  @takes.filter(it => it.shot == shot).map(it => it.score).max()
}

pub fn Progress.shots_passed(self) -> Int { reel.count(shot => @best_score(shot.title) == 100) }

pub fn Progress.times_found(self, quality: Quality) -> Int {
  @takes.count(it => it.faults.has(quality))
}
