// A shot as a senior has timed it, and the limits that it has to keep to be handed out.
import bytes { Bytes }
import unicode
import ./chart { Chart, percent }
import ./checker { check_chart }
import ./shots { Scene }

const longest_title = 40
const longest_hint = 200
pub const least_frames = 12
pub const most_frames = 48
pub const most_in_betweens = 7

pub data Timing { title: Text, hint: Text, scene: Scene, chart: Chart }
pub Timing is Bytes

// A reason why a shot gets no link.
pub table Flaw | reason: Str {
  no_title     | "It needs a title."
  long_title   | "Its title has more than 40 characters."
  long_hint    | "Its hint has more than 200 characters."
  loose_ends   | "Its title or its hint begins or ends with a space."
  wrong_size   | "It needs 12 to 48 frames, and 1 to 7 in-betweens."
  part_percent | "Its ticks have to be in whole percents."
  too_easy     | "An untouched chart would pass it, so move a tick further or change a hold."
}

pub fn Timing.flaws(self) -> List<Flaw> {
  claim result.is_empty() == keeps_the_limits(self)

  Flaw.all.filter(flaw => @has(flaw))
}

// A character is what a reader would count as one, such as a letter with its accents.
fn Timing.has(self, flaw: Flaw) -> Bool {
  match flaw {
    :no_title => @title.is_empty()
    :long_title => unicode.grapheme_count(@title) > longest_title
    :long_hint => unicode.grapheme_count(@hint) > longest_hint
    :loose_ends => unicode.trim(@title) != @title or unicode.trim(@hint) != @hint
    :wrong_size => not has_right_size(@chart)
    :part_percent => @chart.ticks.any(tick => tick % percent != 0)
    :too_easy => has_right_size(@chart) and check_chart(@chart.evened(), @chart).passes()
  }
}

fn has_right_size(chart: Chart) -> Bool {
  least_frames <= chart.frames() <= most_frames and 1 <= chart.drawings() - 2 <= most_in_betweens
}

pub spec fn keeps_the_limits(timing: Timing) -> Bool {
  timing.title != ""
    and unicode.grapheme_count(timing.title) <= 40
    and unicode.grapheme_count(timing.hint) <= 200
    and unicode.trim(timing.title) == timing.title
    and unicode.trim(timing.hint) == timing.hint
    and 12 <= timing.chart.frames() <= 48
    and 3 <= timing.chart.drawings() <= 9
    and (every tick in timing.chart.ticks { tick % 10 == 0 })
    and not check_chart(timing.chart.evened(), timing.chart).passes()
}
