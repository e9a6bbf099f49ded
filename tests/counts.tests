// How many samples a stream gives, how many it holds back, and how it ends.

import /dsp/chain { Progress }
import /dsp/quality { Quality }
import /dsp/raw_bytes { hex, repeated, widened }
import ./daemon { byte_call, sample_call }
import ./recordings { Cut, Pair, Rate, loud_noise, random_bytes, rate_pairs, second_of_tone }

test "the count is the input's times the ratio, rounded up" (pair: Pair, size: Cut) {
  (input_rate, output_rate) = rate_pairs[pair]
  var call = sample_call((input_rate, output_rate))
  call.play(loud_noise(size, size))
  call.hang_up()
  expect call.heard.size == (size * Int(output_rate)).ceil_div(input_rate)
  expect call.stream.totals().consumed == size and call.stream.totals().produced == call.heard.size
}

test "the count is right from any rate down to any other, and ending takes no time" (
  a: Rate,
  b: Rate,
  size: Cut,
) {
  (input_rate, output_rate) = (max(a, b), min(a, b))
  var call = sample_call((input_rate, output_rate))
  call.play(loud_noise(size, size))
  call.hang_up()
  expect call.heard.size == (size * Int(output_rate)).ceil_div(input_rate)
}

test "at 8 kHz, each level holds back as long as the README says" {
  rate = each(u32(16_000), 44_100, 48_000, 192_000)
  (quality, least, most) = each((Quality.low, 3, 5), (:medium, 5, 7), (:high, 9, 11))
  var call = sample_call((rate, 8000), quality)
  call.play(loud_noise(1, rate / 50))
  held_ms = 20 - call.heard.size / 8
  expect least <= held_ms <= most
}

test "ending gives the samples that silence would have" (pair: Pair, size: Cut) {
  input = loud_noise(size, size)
  var ended = sample_call(rate_pairs[pair])
  var padded = copy ended
  ended.play(input)
  ended.hang_up()
  padded.play(input + List.filled(1500, i16(0)))
  expect ended.heard == padded.heard[..ended.heard.size]
}

test "ending while output is still waiting loses none of it" {
  input = loud_noise(1, 300)
  var patient = sample_call((8000, 48_000))
  var hasty = copy patient
  patient.play(input)
  patient.hang_up()
  expect hasty.offer(input, 10)
    == Progress { consumed: 300, produced: 10, clamped: hasty.stream.totals().clamped }
  hasty.hang_up()
  expect hasty.heard == patient.heard
}

test "nor does ending a byte stream then" {
  input = random_bytes(1, 300)
  var hasty = byte_call(:a_law, rates: (8000, 48_000))
  patient = hasty.after(input)
  expect hasty.offer(input, 1) == Progress { consumed: 300, produced: 0, clamped: 0 }
  hasty.hang_up()
  expect hasty.heard == patient.heard
}

test "an incomplete last frame is consumed and dropped" {
  input = widened(second_of_tone(), :signed_24, 2)
  call = byte_call(:signed_24, 2, rates: (44_100, 8000))
  ragged = call.after(input[..2651])
  expect ragged.stream.totals() == Progress { consumed: 2651, produced: 160, clamped: 0 }
  expect ragged.heard == call.after(input[..2646]).heard
}

test "less than a frame gives nothing, and one frame gives a sample at the end" {
  var call = byte_call(:signed_24, 2, :a_law, (44_100, 8000))
  short = call.after(repeated("00", 5))
  expect short.heard.is_empty() and short.stream.totals() == Progress { consumed: 5 }

  call.play(repeated("00", 6))
  expect call.heard.is_empty()
  call.hang_up()
  expect call.heard == hex("D5") and call.stream.totals() == Progress { consumed: 6, produced: 1 }
}
