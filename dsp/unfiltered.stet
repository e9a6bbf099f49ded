// Turns floats into 16-bit samples at equal rates, where no filter has touched them. A whole number
// of steps needs no rounding, and so no dither. Any other value is treated as in pcm.stet.

import ./pcm {
  dithered, dithered_sample_of, fits, highest, is_faithful, is_safe, is_too_high, is_too_low,
  lowest,
}

// The sample that's written for a value, as output number `position`.
pub spec fn sample_of(value: F32, position: Int) -> Int {
  opaque

  claim -32_768 <= result <= 32_767 and is_faithful(result, value)
  claim every sample: i16 {
    if identical(value, F32(sample)) { result == sample }
  } by {
    a_sample_survives_rounding(sample)
  }

  if survives_rounding(value) {
    nearest(value).clamp(-32_768, 32_767)
  } else {
    pcm.sample_of(value, position)
  }
}

// Says that this sample counts as clamped.
pub spec fn is_clamped(value: F32, position: Int) -> Bool {
  opaque

  claim if is_too_high(value) or is_too_low(value) { result }
  claim if is_safe(value) { not result }
  claim if result { sample_of(value, position) is -32_768 | 32_767 }
  claim every sample: i16 {
    if identical(value, F32(sample)) { not result }
  } by {
    a_sample_survives_rounding(sample)
  }

  if survives_rounding(value) { not fits(value) } else { pcm.is_clamped(value, position) }
}

// Says that rounding leaves a value as it is. This leaves out zero, which is silence or faint sound
// by its sign. It also leaves out the whole numbers that are further out of range, where dither
// makes no difference.
spec fn survives_rounding(value: F32) -> Bool {
  nearest(value) != 0 and F32(nearest(value)) == value
}

spec fn nearest(value: F32) -> Int { value.round().to_int_clamped(-32_769, 32_768) }

proof fn a_sample_survives_rounding(sample: i16) { claim nearest(F32(sample)) == sample }

// Says that a value is a whole number of steps other than 0. `survives_rounding` finds those values
// as the code does, so it would share a mistake in how they're rounded. This doesn't round at all,
// and is the one that the promise about dither is made in.
pub spec fn is_whole_steps(value: F32) -> Bool {
  any steps in -32_769..=32_768 { steps != 0 and F32(steps) == value }
}

// Silence is 0 and isn't clamped. Any other value is dithered, unless it's whole steps.
pub proof fn only_silence_and_whole_steps_are_undithered(value: F32, position: Int) {
  claim if identical(value, F32(0)) {
    sample_of(value, position) == 0 and not is_clamped(value, position)
  } else {
    is_whole_steps(value) or sample_of(value, position) == dithered_sample_of(value, position)
  }
}

// This is like `pcm.to_samples`, but it doesn't dither a whole number of steps.
pub simd fn to_samples(floats: [F32], first: Int, edit samples: [i16]) -> Size {
  require samples.size == floats.size
  claim result <= floats.size
  claim every i in 0..floats.size { samples[i] == sample_of(floats[i], first + i) }
  claim result == range_list(0, floats.size).count(i => is_clamped(floats[i], first + i))

  start = u32.wrap(first)
  var clamped: Size = 0
  for i, value in floats {
    invariant every done in 0..i { samples[done] == sample_of(floats[done], first + done) }

    // A zero may be sound, so it's left to `dithered`.
    whole = i32(value.round().to_int_clamped(lowest - 1, highest + 1))
    level = if whole != 0 and F32(whole) == value {
      whole
    } else {
      dithered(value, start +% u32.wrap(i))
    }

    prove (level < lowest or level > highest) == is_clamped(value, first + i)
    samples[i] = i16(level.clamp(lowest, highest))
    clamped += Int(level < lowest or level > highest)
  }

  clamped
}
