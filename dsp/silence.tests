test "only plus zero is silence" {
  expect is_silence(0.0)
  expect not is_silence(each(F32(-0.0), F32.from_bits(1), -1.0, F32.nan()))
}

test "a value that's made sound is the same number" (drawn: F32) {
  value = each(drawn, 0.0, -0.0)
  expect not is_silence(as_sound(value))
  expect as_sound(value) == value or (value.is_nan() and as_sound(value).is_nan())
}

fn expect_first_pause(values: [F32], from: Size, width: Size) {
  var start = from
  while start < values.size
      and not (start + width <= values.size and values[start..start + width].all(is_silence)) {
    start += 1
  }

  var end = start
  while end < values.size and is_silence(values[end]) { end += 1 }
  expect next_pause(values, from, width) == Pause { start, end }
}

test "the next pause is the first that's long enough, in every short signal" {
  (from, width) = (each(0..=8), each(1..=4))
  for pattern in 0..256 {
    values = List.filled_by(8, i => if ((pattern >> i) & 1) == 0 { F32(0) } else { -0.0 })
    expect_first_pause(values, from, width)
  }
}

test "so it is in a long signal, where whole groups are searched at once" (
  gaps: [u8; 5],
  from: u8,
) {
  width = each(31, 32, 33, 48, 64, 100)
  values = gaps.flat_map(gap => List.filled(gap / 2, F32(0)) + [-0.0])
  expect_first_pause(values, min(from, values.size), width)
}
