// Silence comes out silent, both in a whole recording and in a pause.

import crc
import /dsp/chain { Progress }
import /dsp/encoding { Encoding }
import /dsp/quality { Quality }
import /dsp/raw_bytes { repeated, widened }
import /plan { ample_workspace }
import ./daemon { byte_call, sample_call, samples_of }
import ./recordings { clicks, lasting, prompt, rate_pairs, second_of_tone }

test "silence is silent from its first sample to its last" {
  rates = each(rate_pairs)
  var call = sample_call(rates)
  call.play(prompt([:silence], lasting(2000, rates)))
  call.hang_up()
  expect call.heard.size >= 2000 and call.heard.all(sample => sample == 0)
}

test "a silent recording gives zeros that count as produced, however short it is" {
  (rates, size, due) = each(
    ((u32(44_100), u32(8000)), 44_100, 8000),
    ((8000, 48_000), 8000, 48_000),
    ((44_100, 8000), 441, 80),
  )

  var call = sample_call(rates, each(Quality.all), ample_workspace)
  for piece in prompt([:silence], size).chunks(882) { call.play(piece) }
  call.hang_up()
  expect call.heard == prompt([:silence], due)
  expect call.stream.totals() == Progress { consumed: size, produced: due, clamped: 0 }
}

test "an idle line gets nothing but its idle code" {
  (output, code) = each((Encoding.a_law, "D5"), (:mu_law, "FF"))
  call = byte_call(:signed_24, 2, output, (44_100, 8000)).after(repeated("00", 264_600))
  expect call.heard == repeated(code, 8000)
  expect call.stream.totals() == Progress { consumed: 264_600, produced: 8000, clamped: 0 }
}

test "each way to write silence gives zeros" {
  (encoding, channels, input) = each(
    (Encoding.unsigned_8, 1, repeated("80", 16_000)),
    (Encoding.mu_law, 1, repeated("FF 7F", 8000)),
    (Encoding.float_32, 1, repeated("00 00 00 80", 16_000)),
    (Encoding.float_32, 1, repeated("00 00 C0 7F", 16_000)),
    (Encoding.signed_16, 2, repeated("E8 03 18 FC", 16_000)),
  )

  call = byte_call(encoding, channels, rates: (16_000, 8000)).after(input)
  expect samples_of(call) == List.filled(8000, i16(0)) and call.stream.totals().clamped == 0
}

test "one-byte channels that cancel are silence" {
  a_law = byte_call(:a_law, 2, :mu_law, (16_000, 8000)).after(repeated("D5 55", 1600))
  expect a_law.heard == repeated("FF", 800) and a_law.stream.totals().clamped == 0
  unsigned = byte_call(:unsigned_8, 3, :a_law, (44_100, 8000)).after(repeated("82 7F 7F", 441))
  expect unsigned.heard == repeated("D5", 80) and unsigned.stream.totals().clamped == 0
}

// The checksums pin every sample in the middle of each word, with the dither for its position.
test "a pause between words is silent, and doesn't change the words or their dither" {
  word = second_of_tone(48_000)
  var call = sample_call((48_000, 8000), :high, ample_workspace)
  for piece in (word + prompt([:silence], 48_000) + word).chunks(960) { call.play(piece) }
  call.hang_up()

  expect call.heard.size == 24_000 and call.heard[10_000..14_000].all(sample => sample == 0)
  expect crc.crc32(0, widened(call.heard[2000..6000], :signed_16)) == 0x01b6_97a4
  expect crc.crc32(0, widened(call.heard[18_000..22_000], :signed_16)) == 0x1c8f_7f4c
}

test "a silent buffer after a word still gives the word's end, and so does ending after it" {
  word = prompt([:held(10_000)], 882)
  var call = sample_call((44_100, 8000), :high)
  call.play(word)
  held = 160 - call.heard.size
  call.play(prompt([:silence], each(1, 882)))
  call.hang_up()
  expect held > 70 and call.heard[160 - held..158].all(sample => sample > 9000)
}

test "equal rates leave short pauses alone" {
  var call = sample_call((8000, 8000), :high)
  call.play([0, 5, 0, 0, -5])
  call.hang_up()
  expect call.heard == [0, 5, 0, 0, -5]
}

// Returns how many inputs an output is from the nearest one that's sound.
fn distance_to_sound(sounds: [Int], rates: (u32, u32), output: Int) -> F64 {
  instant = F64(output) * F64(rates.0) / F64(rates.1)
  sounds.map(at => (F64(at) - instant).abs()).min() else F64.infinity()
}

test "a pause is silent as near to sound as the README says, and all else is as if it were a hiss" {
  rates = each(rate_pairs[1..] + [(24_000, 8000)])
  (quality, near, far) = each((Quality.low, 23.0, 48.0), (:medium, 39.0, 64.0), (:high, 71.0, 96.0))
  click = each(F32(0.9), F32.from_bits(1))

  // This many inputs last as long as a sample of the lower rate.
  unit = max(F64(rates.0) / F64(rates.1), 1.0)
  sounds = [150.0, 151.0, 195.0, 333.0, 600.0].map(at => (at * unit).to_int_clamped())
  size = (750.0 * unit).to_int_clamped()

  call = byte_call(:float_32, rates: rates, quality: quality)
  heard = samples_of(call.after(clicks(size, sounds, click, 0.0)))
  hissing = samples_of(call.after(clicks(size, sounds, click, 1e-25)))
  for i, sample in heard {
    distance = distance_to_sound(sounds, rates, i) / unit
    if distance <= near { expect sample == hissing[i] }
    if distance >= far { expect sample == 0 }
    expect sample == hissing[i] or (sample == 0 and -1 <= hissing[i] <= 1)
  }
}
