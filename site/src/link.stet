// The code that stands for a studio shot in its link: the shot's bytes in base64, a dot, and a
// checksum. Links that have been handed out hold these codes, and so do saved desks and logbooks.
import bytes
import codec
import crc
import ./shots { Shot }
import ./timing { Timing, keeps_the_limits }

// The dot and eight hex digits.
const seal_size = 9

// Returns none if the shot has a flaw.
pub fn code_for(timing: Timing) -> Text? {
  claim (result is not none) == keeps_the_limits(timing)
  claim if result is some(code) { timing_in(code) == timing }

  if timing.flaws().is_empty() { encode(timing) } else { none }
}

// Returns none if the code isn't whole, or its shot has a flaw.
pub fn shot_in(code: Str) -> Shot? {
  claim match result {
    none => timing_in(code) is none
    some(shot) => shot.kind == :studio(code) and timing_in(code) == timing_of(shot)
  }

  Timing { title, hint, scene, chart } = try timing_in(code)
  Shot { title, hint, scene, kind: :studio(code), original: chart }
}

spec fn timing_of(shot: Shot) -> Timing {
  Timing { title: shot.title, hint: shot.hint, scene: shot.scene, chart: shot.original }
}

fn timing_in(code: Str) -> Timing? {
  // A shot has just one code, so two codes are the same just when their shots are.
  claim if result is some(timing) { keeps_the_limits(timing) and code == encode(timing) }

  if code.size < seal_size { return none }
  body = try codec.from_base64_exact(code.bytes[..code.size - seal_size], codec.base64_url_safe)
  timing = try bytes.try_decode<Timing>(body)
  if code == encode(timing) and timing.flaws().is_empty() { timing } else { none }
}

fn encode(timing: Timing) -> Text {
  seal(codec.base64_with(bytes.encode(timing), codec.base64_url_safe))
}

fn seal(body: Str) -> Text { "{body}.{codec.hex(crc.crc32(0, body).be_bytes())}" }

spec fn is_sealed(code: [u8]) -> Bool {
  end = code.size - 9
  end >= 0
    and code[end] == '.'
    and codec.hex_decoded(code[end + 1..]) is some(sum)
    and sum.be32(0) == crc.crc32_of(0, code[..end])
    and code[end + 1..] == codec.hex_of(crc.crc32_of(0, code[..end]).be_bytes())
}

// A link that's cut short, anywhere, opens nothing.
pub proof fn cut_short_is_refused(code: Str, shorter: Str) {
  require timing_in(code) is not none
  require shorter.size < code.size and shorter.bytes == code.bytes[..shorter.size]

  claim timing_in(shorter) is none
}

// Nor does one in which any one byte has been changed.
pub proof fn one_change_is_refused(code: Str, changed: Str, at: Int, byte: u8) {
  require timing_in(code) is not none
  require 0 <= at < code.size and byte != code[at]
  require changed.bytes == code.bytes.with_item_at(at, byte)

  claim timing_in(changed) is none

  // If both were whole, they'd have the same checksum, or else the same body.
  if timing_in(changed) is not none {
    end = code.size - seal_size
    body = code.bytes[..end]
    prove is_sealed(code) and is_sealed(changed)
    if at < end {
      prove changed.bytes[..end] == body.with_item_at(at, byte)
      prove changed.bytes[end + 1..] == code.bytes[end + 1..]
      prove crc.crc32_of(0, changed.bytes[..end]) == crc.crc32_of(0, body)
      crc.crc32_shows_change(0, body, at, byte)
    } else {
      prove changed.bytes[..end] == body
    }
  }
}
