pub fn quantized(floats: [F32], first: Int = 0) -> (List<i16>, Size) {
  var samples = List.filled(floats.size, i16(0))
  clamped = to_samples(floats, first, edit samples)
  (samples, clamped)
}

test "a sample becomes the float of the same value" {
  var floats = [F32(0); 3]
  to_floats([i16(-32_768), 1, 32_767], edit floats)
  expect floats == [-32_768.0, 1.0, 32_767.0]
}

test "peaks are clamped to their own end of the range, and counted" {
  (samples, clamped) = quantized([32_769.0, -32_770.0, 65_536.0, -1e30, F32.infinity()])
  expect samples == [32_767, -32_768, 32_767, -32_768, 32_767]
  expect clamped == 5
}

test "the loudest levels that the dither can't push out of range aren't counted" {
  (_, clamped) = quantized(List.filled(1000, F32(each(32_766.0, -32_767.0))))
  expect clamped == 0
}

test "a sample is within one step of a whole value" (value: i16, first: Int) {
  (samples, _) = quantized([F32(value)], first)
  expect (Int(samples[0]) - Int(value)).abs() <= 1
}

test "silence isn't dithered, and the sound around it keeps its own dither" (first: Int) {
  (sound, _) = quantized([F32(-0.0); 100], first)
  floats = List.filled_by(100, i => if i % 3 == 0 { F32(0) } else { -0.0 })
  expected = List.filled_by(100, i => if i % 3 == 0 { 0 } else { sound[i] })
  expect quantized(floats, first) == (expected, 0)
}

// These are what triangular dither is for. Plain rounding fails the first, and uniform dither the
// second.
test "the error has no bias, the same power at every level, and no pattern" {
  value = each(-0.0, 0.25, 0.5, -1000.75)
  (samples, _) = quantized(List.filled(40_000, F32(value)))
  errors = samples.map(sample => F64(sample) - value)

  var sum = 0.0, power = 0.0, correlation = 0.0
  for i, error in errors {
    sum += error
    power += error * error
    if i > 0 { correlation += error * errors[i - 1] }
  }

  expect (sum / 40_000.0).abs() < 0.01
  expect (power / 40_000.0 - 0.25).abs() < 0.01
  expect (correlation / power).abs() < 0.02
}

// Dither that repeats is a hum or a tick, and not a hiss.
test "the dither doesn't repeat, after a few samples or any power of two" {
  lag = each(each(1..32), 1 << each(5..32))
  faint = List.filled(4000, F32(-0.0))
  (early, _) = quantized(faint)
  (late, _) = quantized(faint, lag)
  expect early.count(sample => sample != 0) > 900

  var likeness = 0
  for i, sample in early { likeness += Int(sample) * Int(late[i]) }

  // A repeat would give about 1000, and chance gives about 16.
  expect likeness.abs() < 80
}

test "the dither depends only on a sample's position" (first: u32, cut: u8) {
  floats = List.filled(256, F32(0.5))
  (whole, _) = quantized(floats, first)
  (rest, _) = quantized(floats[cut..], Int(first) + cut)
  expect whole[cut..] == rest
}
