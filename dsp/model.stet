// What a conversion has to give, worked out from the whole recording, one sample at a time. There
// are no blocks, buffers or delays here, so code that's proved to match this can't depend on them.
// None of it is built.

import ./halving { taps }

// Returns the half-band filter's value at the center of a window, which is its sample 23.
pub spec fn half_band(window: [F32]) -> F32 {
  opaque

  require window.size == 47

  outer_pairs(window, 12) + 0.5 * window[23]
}

// Adds up the outermost `count` pairs of samples, each times its tap. Floats round, so the order of
// the additions is part of the answer.
pub spec fn outer_pairs(window: [F32], count: Int) -> F32 {
  require window.size == 47, count <= 12

  if count <= 0 { return 0.0 }
  pair = count - 1
  outer_pairs(window, pair) + taps[pair] * (window[2 * pair] + window[46 - 2 * pair])
}
