// A round of comparisons, all in one quality.
import ./chart { Chart }
import ./pairs { MiddleDrawing, Pair }
import ./quality { Quality }
import ./shots { Scene }
import ./staircase { Level, Staircase, top_level }

pub const round_length = 10

pub table Clip | number: Int {
  first        | 1
  second       | 2
}

// All that's left to chance about a pair.
pub data Deal { scene: Scene, wanted: Clip, late: MiddleDrawing }

pub data Answer { level: Level, is_right: Bool }

// `level` is that of the pair on show. It lags behind the staircase from an answer until the next
// deal.
pub type Round {
  pub readonly quality: Quality,
  pub readonly staircase: Staircase,
  pub readonly level: Level,
  pub readonly deal: Deal,
  pub readonly picked: Clip? = none,
  pub readonly answers: List<Answer> = [],
}
  claim if @picked is none { @level == @staircase.level and @answers.size < round_length }
  claim @answers.size <= round_length

pub fn Round.new(quality: Quality, staircase: Staircase, deal: Deal) -> Round {
  // A round takes up where the last one ended, even halfway through two in a row.
  claim result.staircase == staircase and result.level == staircase.level
  claim result.quality == quality and result.deal == deal
  claim result.picked is none and result.answers.is_empty()

  Round { quality, staircase, level: staircase.level, deal }
}

pub fn Round.pair(self) -> Pair {
  claim result.quality == @quality
  claim if @picked is none { result == Pair(@quality, @staircase.level, @deal.late) }

  Pair(@quality, @level, @deal.late)
}

pub fn Round.chart_of(self, clip: Clip) -> Chart {
  claim (result == @pair().wanted) == (clip == @deal.wanted)
  claim (result == @pair().other) == (clip != @deal.wanted)

  if clip == @deal.wanted { @pair().wanted } else { @pair().other }
}

// The clips are the two charts of one pair, so nobody is asked to tell a motion from itself.
pub proof fn shows_one_pair(round: Round) {
  spec pair = round.pair()
  spec shown = (round.chart_of(:first), round.chart_of(:second))
  claim shown == (pair.wanted, pair.other) or shown == (pair.other, pair.wanted)
  claim shown.0 != shown.1
}

// Returns false if the pair has been answered already, since only the first answer counts.
pub fn Round.pick(edit self, clip: Clip) -> Bool {
  spec is_miss = clip != (old @deal).wanted
  claim result == (old @picked is none)
  claim if result { @staircase == (old @staircase).after(not is_miss) } else { self == old self }
  claim @quality == old @quality and @level == old @level and @deal == old @deal
  claim if result { @is_answered_right() == not is_miss }
  claim if result {
    @picked == clip and @answers == old @answers + [Answer { level: @level, is_right: not is_miss }]
  }

  // The same charts stay up to be studied, even if the answer changes the level.
  claim every shown: Clip { @chart_of(shown) == (old self).chart_of(shown) }

  if @picked is not none { return false }
  is_right = clip == @deal.wanted
  @picked = clip
  @answers.push(Answer { level: @level, is_right })
  @staircase = @staircase.after(is_right)
  true
}

// Moves on, unless this pair is unanswered or was the last.
pub fn Round.deal_next(edit self, deal: Deal) {
  spec may_move_on = old @picked is not none and old @answers.size < round_length
  claim @staircase == old @staircase and @quality == old @quality and @answers == old @answers
  claim if may_move_on { @picked is none and @deal == deal } else { self == old self }

  if @picked is none or @is_over() { return }
  @picked = none
  @level = @staircase.level
  @deal = deal
}

// The staircase's rule as an apprentice meets it, from one pair on show to the next.
pub proof fn next_pair_follows_the_answer(round: Round, clip: Clip, deal: Deal) {
  require round.picked is none

  spec is_right = round.chart_of(clip) == round.pair().wanted
  spec next = answered(round, clip, deal)
  claim (next.level > round.level)
    == (is_right and round.staircase.has_one_right and round.level < top_level)
  claim (next.level < round.level) == (not is_right and round.level > 1)
  claim next.staircase.has_one_right == (is_right and not round.staircase.has_one_right)
  claim next.picked is none and next.quality == round.quality
}

// Answers a pair and goes on to the next, which may be in another round.
spec fn answered(round: Round, clip: Clip, deal: Deal) -> Round {
  var next = round
  _ = next.pick(clip)
  if next.is_over() { return Round(next.quality, next.staircase, deal) }
  next.deal_next(deal)
  next
}

pub fn Round.is_over(self) -> Bool { @answers.size == round_length }

pub fn Round.is_answered_right(self) -> Bool { @picked == @deal.wanted }

pub fn Round.right_count(self) -> Int { @answers.count(answer => answer.is_right) }

// What the latest answer does to the next pair.
pub fn Round.consequence(self) -> Text {
  if @staircase.level > @level { return "That's two in a row, so the difference shrinks." }
  if @staircase.level < @level { return "The difference grows." }
  if not @is_answered_right() { return "The difference is already as wide as it goes." }
  if @level == top_level { return "The difference is already as fine as it goes." }
  "Get the next one too, and the difference shrinks."
}
