// What the filters keep and remove. hosts/c/tones_test.c measures that at many more rates.

import /dsp/tones { tone_at }
import ./daemon { sample_call }
import ./recordings { rate_pairs }

fn loud_tone(hertz: F64, rate: u32, size: Size) -> List<i16> {
  List.filled_by(
    size,
    i => i16((30_000.0 * tone_at(hertz / F64(rate), F64(i))).round().to_int_clamped()),
  )
}

test "each output is the input's tone at exactly its own instant" {
  rates = each(rate_pairs)
  hertz = 0.4 * F64(min(rates.0, rates.1))
  var call = sample_call(rates, :high)
  call.play(loud_tone(hertz, rates.0, 300 * max(1, Int(rates.0).ceil_div(rates.1))))

  // The tone's sudden start rings for half a filter's length.
  settled = 90 * Int(rates.1).ceil_div(rates.0)
  expect call.heard.size > settled + 30
  for i in settled..call.heard.size {
    ideal = 30_000.0 * tone_at(hertz / F64(rates.1), F64(i))
    expect F64(call.heard[i]).is_near(ideal, 2.5)
  }
}

test "a tone that the lower rate can't carry leaves only the dither" {
  rate = each(u32(16_000), 44_100, 48_000, 192_000)
  hertz = each(4001.0, 5000.0, 7900.0, 0.49 * F64(rate))
  var call = sample_call((rate, 8000), :high)
  call.play(loud_tone(hertz, rate, rate / 32))
  expect call.heard[90..].all(sample => -2 <= sample <= 2)
}
