import ./tones { gain_at }

test "the window's peak is the tabulated value of I0" {
  expect kaiser(0.0, 0.0) == 1.0
  expect kaiser(5.0, 0.0).is_near(27.239_871_8, 1e-6)
  expect (kaiser(12.0, 0.0) / 18_948.925_35).is_near(1.0, 1e-8)
}

test "a filter passes what's below its cutoff, and removes what's above" {
  var taps = [F32(0); 81]
  Lowpass { cutoff: 0.25, radius: 40.0, beta: 9.0 }.sample(-40.0, edit taps)

  expect taps[..] == taps.reversed()
  expect gain_at(taps, 0.25).is_near(0.5, 1e-4)
  for step in 0..=20 {
    expect gain_at(taps, F64(step) / 100.0).is_near(1.0, 1e-4)
    expect gain_at(taps, 0.5 - F64(step) / 100.0) < 1e-4
  }
}
