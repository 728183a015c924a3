// An attempt as it's saved from one visit to the next.
import json { Json }
import ./attempt { Attempt }
import ./chart { Chart }
import ./shots { Shot }
import ./surprise { surprise_shot }

data Sheet { seed: Int?, chart: Chart, is_handed_in: Bool }
Sheet is Json { is_saved = true }

// The part of a surprise's sheet that says which shot it's for.
data Heading { seed: Int }
Heading is Json { is_saved = true }

fn seed_of(shot: Shot) -> Int? {
  if shot.kind is :surprise(_, seed) { seed } else { none }
}

pub fn to_text(attempt: Attempt) -> Text {
  claim from_text(attempt.shot, result) == attempt

  json.encode(Sheet {
    seed: seed_of(attempt.shot),
    chart: attempt.chart,
    is_handed_in: attempt.is_handed_in,
  })
}

// Returns none if the text can't be read, or its chart breaks a rule or is for another shot.
pub fn from_text(shot: Shot, text: Str) -> Attempt? {
  // Nothing that's saved can change the shot, and so neither its frames nor its original.
  claim if result is some(attempt) { attempt.shot == shot }

  sheet = try json.try_decode<Sheet>(text)
  if sheet.seed != seed_of(shot) { return none }
  Attempt.resume(shot, sheet.chart, sheet.is_handed_in)
}

// The surprise that a sheet is for, even if its chart is damaged. If the seed is lost too, it's
// always the same stand-in, so that a reload doesn't change it.
pub fn surprise_in(text: Str) -> Shot { surprise_shot(json.try_decode<Heading>(text)?.seed else 0) }
