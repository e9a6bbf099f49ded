// The two telephone codes of ITU-T G.711, with their levels in 16-bit steps.
//
// A code is a sign, one of 8 segments and one of 16 intervals in that segment. Its level is the
// middle of the interval. Before it's sent, A-law inverts every other bit, and mu-law all of them.

const a_law_mask: u8 = 0x55

// With this added to a magnitude, each of mu-law's segments starts at a power of two.
const mu_law_bias = 132

// This is where mu-law's last interval ends.
const mu_law_top = 32_635

pub inline fn a_law_level(code: u8) -> i32 {
  claim -32_256 <= result <= 32_256

  bits = i32(code ^ a_law_mask)
  segment = (bits >> 4) & 7
  middle = 16 * (bits & 15) + 8

  // The first two segments have intervals of the same width.
  size = if segment == 0 { middle } else { (256 + middle) << (segment - 1) }
  if bits >= 0x80 { size } else { -size }
}

pub inline fn mu_law_level(code: u8) -> i32 {
  claim -32_124 <= result <= 32_124

  bits = i32(~code)
  size = ((8 * (bits & 15) + mu_law_bias) << ((bits >> 4) & 7)) - mu_law_bias
  if bits >= 0x80 { -size } else { size }
}

// Returns the code of the interval that holds a sample.
pub inline fn a_law_code(sample: i16) -> u8 {
  claim (result >= 0x80) == (sample >= 0)
  claim (a_law_level(result) - Int(sample)).abs() <= max(8, Int(sample).abs() / 32)

  size = magnitude(sample)
  interval = if size < 256 { u8(size >> 4) } else { interval_of(size) }
  (if sample >= 0 { interval | 0x80 } else { interval }) ^ a_law_mask
}

// Returns the code of the interval that holds a sample, or the top code if it's beyond them all.
pub inline fn mu_law_code(sample: i16) -> u8 {
  claim (result >= 0x80) == (sample >= 0)
  claim (mu_law_level(result) - Int(sample)).abs() <= (Int(sample).abs() + 132) / 32

  interval = interval_of(min(magnitude(sample), mu_law_top) + mu_law_bias)
  ~(if sample >= 0 { interval } else { interval | 0x80 })
}

// The negative samples mirror the others, so -1 is like 0, and the lowest like the highest.
inline fn magnitude(sample: i16) -> i32 {
  if sample < 0 { -1 - i32(sample) } else { sample }
}

// Numbers the intervals from 128 up, where each segment ends twice as high as it starts.
inline fn interval_of(size: i32) -> u8 {
  require 128 <= size <= 32_767
  claim result < 0x80

  segment = i32(32 - u32(size >> 8).leading_zeros())
  u8(16 * segment + ((size >> (segment + 3)) & 15))
}

// A loud peak never wraps around.
pub proof fn a_higher_sample_never_gets_a_lower_level(low: i16, high: i16) {
  require low <= high
  decreases high - low
  claim a_law_level(a_law_code(low)) <= a_law_level(a_law_code(high))
  claim mu_law_level(mu_law_code(low)) <= mu_law_level(mu_law_code(high))

  if low < high {
    a_higher_sample_never_gets_a_lower_level(low, high - 1)
    the_sample_below_is_no_higher(high)
  }
}

proof fn the_sample_below_is_no_higher(sample: i16) {
  require sample > -32_768
  claim a_law_level(a_law_code(sample - 1)) <= a_law_level(a_law_code(sample))
  claim mu_law_level(mu_law_code(sample - 1)) <= mu_law_level(mu_law_code(sample))
}
