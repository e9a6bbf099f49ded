// Turns samples into floats for the filters, and the filters' floats back into dithered
// 16-bit samples. A float is in the same units as a sample, so full scale is 32,768.
// The rule comes first, and then its code. Equal rates have a rule of their own (unfiltered.stet).

import ./silence { is_silence }

internal const lowest = -32_768
internal const highest = 32_767

pub simd fn to_floats<Sample: Number>(samples: [Sample], edit floats: [F32]) {
  require floats.size == samples.size
  claim every i in 0..samples.size { identical(floats[i], F32(samples[i])) }

  for i, sample in samples { floats[i] = F32(sample) }
}

// Dither and rounding move a value by at most 1.5, so these are out of range whatever the dither.
internal spec fn is_too_high(value: F32) -> Bool { value >= 32_769.0 }
internal spec fn is_too_low(value: F32) -> Bool { value <= -32_770.0 }

// And these are in range whatever the dither.
internal spec fn is_safe(value: F32) -> Bool { -32_766.0 <= value <= 32_765.0 }

// A sample that had wrapped around would be some 65,536 from its value.
internal spec fn is_faithful(sample: Int, value: F32) -> Bool {
  (if is_too_high(value) { sample == 32_767 })
    and (if is_too_low(value) { sample == -32_768 })
    and (if -32_770.0 < value < 32_769.0 { (F64(sample) - F64(value)).abs() <= 3.0 })
}

// The level that output number `position` would have for this value, if samples had no limits.
spec fn rounded(value: F32, position: u32) -> F32 {
  if identical(value, F32(0)) { 0.0 } else { (value + dither(position)).round_half_even() }
}

internal spec fn fits(level: F32) -> Bool { -32_769.0 < level < 32_768.0 }

// The sample that's written for a value, as output number `position`.
pub spec fn sample_of(value: F32, position: Int) -> Int {
  opaque

  claim -32_768 <= result <= 32_767 and is_faithful(result, value)

  rounded(value, u32.wrap(position)).to_int_clamped(-32_768, 32_767)
}

// Says that this sample counts as clamped. So does one whose value is a NaN.
pub spec fn is_clamped(value: F32, position: Int) -> Bool {
  opaque

  claim if is_too_high(value) or is_too_low(value) { result }
  claim if is_safe(value) { not result }
  claim if result { sample_of(value, position) is -32_768 | 32_767 }

  not fits(rounded(value, u32.wrap(position)))
}

// The sample for a value with its dither, whether or not it's silence.
pub spec fn dithered_sample_of(value: F32, position: Int) -> Int {
  opaque

  (value + dither(u32.wrap(position))).round_half_even().to_int_clamped(-32_768, 32_767)
}

// Silence is 0 and isn't clamped. Any other value is dithered.
pub proof fn only_silence_is_undithered(value: F32, position: Int) {
  claim if identical(value, F32(0)) {
    sample_of(value, position) == 0 and not is_clamped(value, position)
  } else {
    sample_of(value, position) == dithered_sample_of(value, position)
  }
}

// Dithers each float that isn't silence, rounds them all, and returns how many had to be clamped.
// `first` is the position of the first one in the whole output.
pub simd fn to_samples(floats: [F32], first: Int, edit samples: [i16]) -> Size {
  require samples.size == floats.size
  claim every i in 0..floats.size { samples[i] == sample_of(floats[i], first + i) }
  claim result == range_list(0, floats.size).count(i => is_clamped(floats[i], first + i))

  // The dither repeats after 2^32 samples, which is six days at 8 kHz.
  start = u32.wrap(first)
  var clamped: Size = 0
  for i, value in floats {
    invariant every done in 0..i { samples[done] == sample_of(floats[done], first + done) }
    invariant clamped == range_list(0, i).count(done => is_clamped(floats[done], first + done))

    level = dithered(value, start +% u32.wrap(i))
    prove (level < lowest or level > highest) == is_clamped(value, first + i)
    samples[i] = i16(level.clamp(lowest, highest))
    clamped += Int(level < lowest or level > highest)
  }

  clamped
}

// Dithers a value unless it's silence, and rounds it to the nearest level. All that are out of
// range become the first level past their end of it, which is enough to tell that they have to be
// clamped.
internal inline fn dithered(value: F32, position: u32) -> i32 {
  claim if is_too_high(value) { result > highest }
  claim if is_too_low(value) { result < lowest }
  claim if is_safe(value) { lowest <= result <= highest }
  claim is_faithful(Int(result).clamp(lowest, highest), value)
  claim (lowest <= result <= highest) == fits(rounded(value, position))

  noise = if is_silence(value) { 0.0 } else { dither(position) }
  i32((value + noise).round_half_even().to_int_clamped(lowest - 1, highest + 1))
}

// Returns triangular noise between -1 and 1, as the difference of two uniform numbers. It's a hash
// of the sample's position and has no state, so it can't depend on how the output is cut up.
inline fn dither(position: u32) -> F32 {
  claim -1.0 <= result <= 1.0

  var hash = (position +% 1) *% 0x9e37_79b1
  hash = (hash ^ (hash >> 16)) *% 0x85eb_ca6b
  hash = (hash ^ (hash >> 13)) *% 0xc2b2_ae35
  hash ^= hash >> 16
  F32(i32(hash >> 16) - i32(hash & 0xffff)) * (1.0 / 65_536.0)
}
