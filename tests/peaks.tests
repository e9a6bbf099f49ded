// Loud peaks are clamped and counted, and never wrap around.

import /dsp/encoding { Encoding }
import /dsp/raw_bytes { float_bytes, hex }
import ./daemon { after_steady, byte_call, sample_call, samples_of }
import ./recordings { sine_at }

test "a full-scale square wave overshoots, and is clamped and counted without wrapping" {
  var call = sample_call((8000, 48_000), :medium)
  call.play(List.filled_by(400, i => if i / 20 % 2 == 0 { i16(32_767) } else { -32_768 }))

  // The edges are halfway between two inputs, which is at output 117, 237 and so on.
  for i, sample in call.heard {
    if 2 <= (i + 3) % 120 <= 118 { expect (sample > 0) == ((i + 3) / 120 % 2 == 0) }
  }

  at_the_limit = call.heard.count(sample => sample == 32_767 or sample == -32_768)
  expect at_the_limit * 9 / 10 < call.stream.totals().clamped <= at_the_limit
}

test "the very highest 32-bit sample is clamped and counted, and the lowest isn't" {
  call = byte_call(:signed_32).after(hex("FF FF FF 7F  00 00 00 80  00 00 FF 7F"))
  expect samples_of(call) == [32_767, -32_768, 32_767] and call.stream.totals().clamped == 1
}

test "a sample that only the dither pushes out of range counts as clamped" {
  call = after_steady([32_767.5 / 32_768.0])
  expect samples_of(call) == List.filled(8000, i16(32_767)) and call.stream.totals().clamped == 4009
}

test "floats past full scale are clamped and counted" {
  call = byte_call(:float_32).after(float_bytes([0.5, -1.0, 1.0, 1.5, F32.nan(), -F32.infinity()]))
  expect samples_of(call) == [16_384, -32_768, 32_767, 32_767, 0, -32_768]
  expect call.stream.totals().clamped == 3
}

test "each float is limited before the channels are averaged, and clamped only after" {
  endless = F32.infinity()
  frames = float_bytes([1.5, -0.5, endless, -15.5, F32.nan(), 0.5, endless, -endless])
  call = byte_call(:float_32, 2).after(frames)
  expect samples_of(call) == [16_384, 8192, 8192, 0] and call.stream.totals().clamped == 0
}

fn two_tones() -> List<F32> {
  List.filled_by(
    48_000,
    i => F32(0.5 * sine_at(1000.0, 48_000, i) + 0.8 * sine_at(10_000.0, 48_000, i)),
  )
}

test "a peak that the filters remove isn't clamped" {
  call = byte_call(:float_32, rates: (48_000, 8000)).after(float_bytes(two_tones()))
  samples = samples_of(call)
  expect samples.size == 8000 and call.stream.totals().clamped == 0
  for i in 200..7800 {
    expect F64(samples[i]).is_near(16_384.0 * sine_at(1000.0, 8000, i), 3.0)
  }
}

test "a float that isn't a number doesn't spread through the filters" {
  call = byte_call(:float_32, rates: (48_000, 8000))
  var damaged = two_tones(), silenced = two_tones()
  at = each(24_000, 24_001)
  (damaged[at], silenced[at]) = (F32.nan(), 0.0)
  expect call.after(float_bytes(damaged)).heard == call.after(float_bytes(silenced)).heard
}

test "a peak that the filters keep is clamped and counted, and gets the top code" {
  (output, high, low) =
    each((Encoding.signed_16, "FF 7F", "00 80"), (:a_law, "AA", "2A"), (:mu_law, "80", "00"))

  rate = each(u32(8000), 44_100)
  (level, code) = each((1.27, high), (F64.infinity(), high), (-1.27, low), (-1e30, low))
  call = byte_call(:float_32, 1, output, (rate, 8000))
    .after(float_bytes(List.filled(rate / 10, F32(level))))

  // The filters ring where the recording starts and ends.
  codes = call.heard.chunks(output.width).map(bytes => bytes.list())
  expect codes.size == 800 and codes[5..795].all(bytes => bytes == hex(code))
  expect 790 <= call.stream.totals().clamped <= 800
}
