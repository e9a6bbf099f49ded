// Signals and measurements for the tests. Frequencies are in cycles per sample.

import math { tau }
import random

// Returns how much a filter multiplies a tone's amplitude by.
pub fn gain_at(taps: [F32], frequency: F64) -> F64 {
  var real = 0.0, imaginary = 0.0
  for i, tap in taps {
    real += F64(tap) * (tau * frequency * F64(i)).cos()
    imaginary += F64(tap) * (tau * frequency * F64(i)).sin()
  }

  real.hypot(imaginary)
}

// Returns a tone of amplitude 1 at a time, in samples. It starts partway through a cycle, so that
// no frequency is sampled only at its zeros.
pub fn tone_at(frequency: F64, time: F64) -> F64 { (tau * frequency * time + 1.0).sin() }

pub fn tone(frequency: F64, size: Size) -> List<F32> {
  List.filled_by(size, i => F32(tone_at(frequency, F64(i))))
}

pub fn noise(seed: Int, size: Size) -> List<F32> {
  var rng = random.new(seed)
  List.filled_by(size, _ => F32(2.0 * rng.float() - 1.0))
}

// Returns the amplitude that's a number of decibels below 1.
pub fn below(decibels: Int) -> F64 { F64(10.0).pow(F64(-decibels) / 20.0) }
