test "only plus zero is silence" {
  expect is_silence(0.0)
  expect not is_silence(each(F32(-0.0), F32.from_bits(1), -1.0, F32.nan()))
}

test "a value that's made sound is the same number" (drawn: F32) {
  value = each(drawn, 0.0, -0.0)
  expect not is_silence(as_sound(value))
  expect as_sound(value) == value or (value.is_nan() and as_sound(value).is_nan())
}

test "the next pause is the first that's long enough, in every short signal" {
  (from, width) = (each(0..=8), each(1..=4))
  for pattern in 0..256 {
    values = List.filled_by(8, i => if ((pattern >> i) & 1) == 0 { F32(0) } else { -0.0 })
    var start = from
    while start < 8 and not (start + width <= 8 and values[start..start + width].all(is_silence)) {
      start += 1
    }

    var end = start
    while end < 8 and is_silence(values[end]) { end += 1 }
    expect next_pause(values, from, width) == Pause { start, end }
  }
}
