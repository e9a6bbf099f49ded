// The floats at the start of a buffer that say whose it is. A mark has to come first, since that's
// the only part that every later owner overwrites, however little of the buffer it uses.

import ./dsp/chain { Progress }
import ./dsp/encoding { Format }
import ./dsp/quality { Quality }
import ./plan { PlanRate }

// This is 64 bytes, so what follows a mark is as well aligned as the buffer.
pub const mark_size = 16

// All that a plan's filters depend on.
pub data PlanId { input_rate: PlanRate, output_rate: PlanRate, quality: Quality, is_exact: Bool }

// A history's mark has the totals of the stream that left it, and its format if it's a byte stream.
pub type Mark = workspace(PlanId) | history(PlanId, Format?, Progress)

// A float would round a large number, so each is written in digits that a float holds exactly.
const base = 1 << 21

type Digit = Int where 0 <= it < base

// These are arbitrary, but unlikely to be in a buffer by chance.
const workspace_tag = 1_871_243
const history_tag = 1_402_517

pub fn Mark.write(self, edit buffer: [F32]) {
  require buffer.size >= mark_size
  claim @is_on(buffer) and identical(buffer[mark_size..], (old buffer)[mark_size..])
  claim every other: Mark { other.is_on(buffer) == (other == self) } by {
    is_unique(self, other, buffer)
  }

  for i, digit in @digits() { buffer[i] = F32(digit) }
}

pub fn Mark.is_on(self, buffer: [F32]) -> Bool {
  claim result
    == (buffer.size >= mark_size and every i in 0..mark_size { buffer[i] == F32(@digits()[i]) })

  if buffer.size < mark_size { return false }
  for i, digit in @digits() {
    if buffer[i] != F32(digit) { return false }
  }

  true
}

fn Mark.digits(self) -> [Digit; mark_size] {
  (tag, plan, format, totals) = match self {
    :workspace(id) => (workspace_tag, id, 0, Progress {})
    :history(id, bytes, so_far) => (history_tag, id, number_of(bytes), so_far)
  }

  var digits: [Digit; mark_size] = [0; mark_size]
  digits[0] = tag
  digits[1] = Int(plan.quality)
  digits[2] = Int(plan.is_exact) + 2 * format
  (digits[3], digits[4], _) = split(plan.input_rate)
  (digits[5], digits[6], _) = split(plan.output_rate)
  (digits[7], digits[8], digits[9]) = split(totals.consumed)
  (digits[10], digits[11], digits[12]) = split(totals.produced)
  (digits[13], digits[14], digits[15]) = split(totals.clamped)
  digits
}

// Each format has a number of its own, and none has 0.
fn number_of(format: Format?) -> Int {
  bytes = format else return 0
  Int(bytes.input) + 8 * Int(bytes.output) + 64 * bytes.channels
}

fn split(number: Int) -> (Digit, Digit, Digit) {
  require number >= 0
  claim number == result.0 + base * result.1 + base * base * result.2

  (number % base, number / base % base, number / base / base)
}

// No buffer passes for two marks.
pub proof fn is_unique(mark: Mark, other: Mark, buffer: [F32]) {
  require mark.is_on(buffer)
  claim other.is_on(buffer) == (other == mark)

  prove every i in 0..mark_size {
    if other.is_on(buffer) { other.digits()[i] == mark.digits()[i] }
  } by {
    digits_are_exact(other.digits()[i], mark.digits()[i])
  }
}

proof fn digits_are_exact(a: Digit, b: Digit) { claim (F32(a) == F32(b)) == (a == b) }
