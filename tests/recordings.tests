// The rates, sizes and recordings that the tests of whole streams share.

import math { tau }
import random
import /dsp/raw_bytes { float_bytes }
import /dsp/tones { noise }

// Between them, these take every kind of route.
pub const rate_pairs: List<(u32, u32)> = [
  (8000, 8000),
  (16_000, 8000),
  (48_000, 8000),
  (44_100, 8000),
  (192_000, 8000),
  (8000, 48_000),
  (11_025, 16_000),
  (8001, 8000),
  (23_999, 8000),
  (24_001, 8000),
  (7, 3),
]

// A place in that list, for a test to draw.
pub type Pair = Int where 0 <= it < rate_pairs.size

pub type Rate = u32 where it > 0

// The size of a buffer, which may be more than one of the library's blocks.
pub type Cut = Int where 0 <= it <= 700
pub type ByteCut = Int where 0 <= it <= 3000

// Returns one sample of a sine of amplitude 1, which starts at 0.
pub fn sine_at(hertz: F64, rate: Int, index: Int) -> F64 {
  (tau * hertz * F64(index) / F64(rate)).sin()
}

// This is 1 kHz, at an amplitude of 10,000.
pub fn second_of_tone(rate: Size = 44_100) -> List<i16> {
  List.filled_by(rate, i => i16((10_000.0 * sine_at(1000.0, rate, i)).round().to_int_clamped()))
}

pub fn loud_noise(seed: Int, size: Size) -> List<i16> {
  noise(seed, size).map(value => i16((32_767.0 * value).to_int_clamped()))
}

// A stretch of a recording. Real prompts have long runs of digital silence, which noise never does.
pub type Stretch = silence | speech | held(i16)

pub fn prompt(stretches: [Stretch], each_size: Size) -> List<i16> {
  stretches.flat_map(stretch => match stretch {
    :silence => List.filled(each_size, i16(0))
    :speech => loud_noise(each_size, each_size)
    :held(level) => List.filled(each_size, level)
  })
}

// Returns how many inputs it takes to give this many outputs.
pub fn lasting(outputs: Size, rates: (u32, u32)) -> Size { (outputs * rates.0).ceil_div(rates.1) }

// As floats, these are of every size, and some aren't numbers.
pub fn random_bytes(seed: Int, size: Size) -> List<u8> {
  var rng = random.new(seed)
  List.filled_by(size, _ => u8(rng.below(256)))
}

// Returns floats that are a click at each of these places, and another value between them.
pub fn clicks(size: Size, places: [Int], click: F32, between: F32) -> List<u8> {
  float_bytes(List.filled_by(size, i => if places.has(i) { click } else { between }))
}
