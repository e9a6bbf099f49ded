// Turns 16-bit samples into floats for the filters, and the filters' floats back into dithered
// 16-bit samples. A float is in the same units as a sample, so full scale is 32,768.

const lowest = -32_768
const highest = 32_767

pub simd fn to_floats(samples: [i16], edit floats: [F32]) {
  require floats.size == samples.size

  for i, sample in samples { floats[i] = F32(sample) }
}

// Dithers and rounds each float, and returns how many had to be clamped. `first` is the position of
// the first one in the whole output.
pub simd fn to_samples(floats: [F32], first: Int, edit samples: [i16]) -> Size {
  require samples.size == floats.size

  // The dither repeats after 2^32 samples, which is six days at 8 kHz.
  start = u32.wrap(first)
  var clamped: Size = 0
  for i, value in floats {
    level = rounded(value + dither(start +% u32.wrap(i)))
    samples[i] = i16(level.clamp(lowest, highest))
    clamped += Int(level < lowest or level > highest)
  }

  clamped
}

// Rounds to the nearest level. All that are out of range become the first level past their end of
// it, which is enough to tell that they have to be clamped.
inline fn rounded(value: F32) -> i32 {
  i32(value.round_half_even().to_int_clamped(lowest - 1, highest + 1))
}

// Returns triangular noise between -1 and 1, as the difference of two uniform numbers. It's a hash
// of the sample's position and has no state, so it can't depend on how the output is cut up.
inline fn dither(position: u32) -> F32 {
  var hash = (position +% 1) *% 0x9e37_79b1
  hash = (hash ^ (hash >> 16)) *% 0x85eb_ca6b
  hash = (hash ^ (hash >> 13)) *% 0xc2b2_ae35
  hash ^= hash >> 16
  F32(i32(hash >> 16) - i32(hash & 0xffff)) * (1.0 / 65_536.0)
}
