import ./pcm { quantized }

test "a whole value isn't dithered, and is only counted if it's out of range" {
  (value, sample, counted) = each(
    (0.0, 0, 0),
    (32_767.0, 32_767, 0),
    (-32_768.0, -32_768, 0),
    (32_768.0, 32_767, 100),
    (-32_769.0, -32_768, 100),
    (524_288.0, 32_767, 100),
  )

  var samples = [i16(1); 100]
  expect to_samples([F32(value); 100], 0, edit samples) == counted
  expect samples.all(written => written == sample)
}

test "any other value is dithered and counted as a filter's is" (first: Int) {
  floats = [F32(each(0.25, -1e-30, 32_766.75, 32_767.5, -32_768.25, 100_000.5)); 100]
  var samples = [i16(0); 100]
  clamped = to_samples(floats, first, edit samples)
  expect (samples.list(), clamped) == quantized(floats, first)
}
