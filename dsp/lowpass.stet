// Designs low-pass filters, as a sinc under a Kaiser window.

import math { pi }

// A filter's impulse response, as a function of continuous time. Times are in input samples.
pub data Lowpass {
  // The frequency that's passed at half its amplitude, in cycles per sample.
  cutoff: F64,
  // How far the window reaches on each side of the center.
  radius: F64,
  // A larger number removes more, and widens the band between what's passed and what's removed.
  beta: F64,
}

// Fills `taps` with the response at `first`, `first + 1` and so on.
pub fn Lowpass.sample(self, first: F64, edit taps: [F32]) {
  gain = 2.0 * @cutoff / kaiser(@beta, 0.0)
  for i, edit tap in taps {
    time = first + F64(i)
    tap = F32(gain * sinc(2.0 * @cutoff * time) * kaiser(@beta, time / @radius))
  }
}

fn sinc(x: F64) -> F64 {
  if x == 0.0 { 1.0 } else { (pi * x).sin() / (pi * x) }
}

// This many terms of the series are enough for an F32, if beta is at most 12.
const bessel_terms = 22

// Returns the window at x, where its ends are -1 and 1, by the power series of the Bessel function
// I0. The series goes on smoothly past the ends, which rows of taps that are interpolated rely on.
fn kaiser(beta: F64, x: F64) -> F64 {
  quarter_square = beta * beta * (1.0 - x * x) / 4.0
  var sum = 1.0, term = 1.0
  for k in 1..bessel_terms {
    term *= quarter_square / F64(k * k)
    sum += term
  }

  sum
}
