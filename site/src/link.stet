// The code that stands for a studio shot in its link: the shot's bytes in base64, a dot, and a
// checksum. Links that have been handed out hold these codes, and so do saved desks and logbooks.
import bytes
import codec
import crc
import ./timing { Timing, keeps_the_limits }

// The dot and eight hex digits.
const seal_size = 9

// Returns none if the shot has a flaw.
pub fn code_for(timing: Timing) -> Text? {
  claim (result is not none) == keeps_the_limits(timing)
  claim if result is some(code) { timing_in(code) == timing }

  if timing.flaws().is_empty() { encode(timing) } else { none }
}

// Returns none if the code isn't whole, or its shot has a flaw.
pub fn timing_in(code: Str) -> Timing? {
  // A shot has just one code, so two codes are the same just when their shots are.
  claim if result is some(timing) { keeps_the_limits(timing) and code == encode(timing) }

  if code.size < seal_size { return none }
  body = try codec.from_base64_exact(code.bytes[..code.size - seal_size], codec.base64_url_safe)
  timing = try bytes.try_decode<Timing>(body)
  if code == encode(timing) and timing.flaws().is_empty() { timing } else { none }
}

fn encode(timing: Timing) -> Text {
  seal(codec.base64_with(bytes.encode(timing), codec.base64_url_safe))
}

fn seal(body: Str) -> Text { "{body}.{codec.hex(crc.crc32(0, body).be_bytes())}" }
