// Signals and measurements for the tests. Frequencies are in cycles per sample.

import math { tau }

// Returns how much a filter multiplies a tone's amplitude by.
pub fn gain_at(taps: [F32], frequency: F64) -> F64 {
  var real = 0.0, imaginary = 0.0
  for i, tap in taps {
    real += F64(tap) * (tau * frequency * F64(i)).cos()
    imaginary += F64(tap) * (tau * frequency * F64(i)).sin()
  }

  real.hypot(imaginary)
}
