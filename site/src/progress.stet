// What's remembered about an apprentice from one visit to the next.
import json { Json }
import ./quality { Quality }
import ./staircase { Staircase }

// One hand-in. `shot` is the shot's title.
pub data Take { shot: Text, score: Int, faults: List<Quality> }
pub Take is Json

pub data Progress {
  takes: List<Take> = [],
  easing: Staircase = Staircase {},
  spacing: Staircase = Staircase {},
  holds: Staircase = Staircase {},
}

pub Progress is Json

pub fn Progress.staircase(self, quality: Quality) -> edit Staircase {
  match quality {
    :easing => @easing
    :spacing => @spacing
    :holds => @holds
  }
}

pub fn Progress.best_score(self, shot: Str) -> Int? {
  @takes.filter(it => it.shot == shot).map(it => it.score).max()
}
