// What a stream reads and writes, in each encoding and number of channels.

import /dsp/chain { Progress }
import /dsp/encoding { Encoding, Format }
import /dsp/g711
import /dsp/raw_bytes { hex, widened }
import ./daemon { as_samples, byte_call, drawn_call, sample_call, samples_of }
import ./recordings { Pair, random_bytes, second_of_tone }

test "equal rates copy every sample unchanged" (input: List<i16>) {
  var call = sample_call((8000, 8000))
  call.play(input)
  expect call.heard == input
  expect call.stream.totals() == Progress { consumed: input.size, produced: input.size, clamped: 0 }
}

test "each encoding is read at its own level" {
  (encoding, bytes, samples) = each(
    (Encoding.unsigned_8, "00 80 FF", [i16(-32_768), 0, 32_512].list()),
    (:a_law, "D5 55 AA 2A", [8, -8, 32_256, -32_256]),
    (:mu_law, "FF 7F 80 00", [0, 0, 32_124, -32_124]),
    (:signed_24, "00 01 00 00 00 80", [1, -32_768]),
    (:signed_32, "00 00 FF 7F", [32_767]),
  )

  call = byte_call(encoding).after(hex(bytes))
  expect samples_of(call) == samples and call.stream.totals().clamped == 0
}

test "stereo frames give their means, and the counts are in bytes" {
  frames = widened([1000, 3000, 32_767, 32_767, -32_768, -32_768, 5, -5], :signed_16)
  call = byte_call(:signed_16, 2).after(frames)
  expect samples_of(call) == [2000, 32_767, -32_768, 0]
  expect call.stream.totals() == Progress { consumed: 16, produced: 8, clamped: 0 }
}

test "a sample is written as the code of its interval, and the top code isn't counted" {
  (output, codes) = each(
    (Encoding.a_law, "D5 55 D5 D5 55 55 D5 D4 55 54 FA 7A AA 2A"),
    (:mu_law, "FF 7F FF FE 7F 7E FD FD 7D 7D CE 4E 80 00"),
  )

  samples = [i16(0), -1, 3, 4, -4, -5, 15, 16, -16, -17, 1000, -1000, 32_767, -32_768]
  call = byte_call(:signed_16, 1, output).after(widened(samples, :signed_16))
  expect call.heard == hex(codes) and call.stream.totals().clamped == 0
}

test "every code comes back unchanged, except for mu-law's negative zero" {
  codes = List.filled_by(256, i => u8(i))
  expect byte_call(:a_law, 1, :a_law).after(codes).heard == codes
  expect byte_call(:mu_law, 1, :mu_law).after(codes).heard
    == codes.map(code => if code == 0x7f { 0xff } else { code })
}

test "one telephone code goes to the other by its level" {
  expect byte_call(:a_law, 1, :mu_law).after(hex("D5 55 AA 2A")).heard == hex("FE 7E 80 00")
  expect byte_call(:mu_law, 1, :a_law).after(hex("FF 7F 80 00")).heard == hex("D5 D5 AA 2A")
}

test "detail under one step comes through in the mean" {
  rate = each(u32(8000), 48_000)
  input = List.filled_by(3 * 10 * Int(rate), i => if i % 3 == 0 { u8(64) } else { 0 })
  samples = samples_of(byte_call(:signed_24, rates: (rate, 8000)).after(input))
  expect samples.size == 80_000
  expect 0.24 < F64(samples.sum(sample => Int(sample))) / 80_000.0 < 0.26
}

test "a studio prompt gives the A-law codes of its 16-bit samples, however it's fed" {
  (size, room) = each((264_600, 8001), (each(1, 7, 4096), each(1, 160)))
  tone = second_of_tone()
  var call = byte_call(:signed_24, 2, :a_law, (44_100, 8000))
  (samples, _) = as_samples(call, tone)
  for piece in widened(tone, :signed_24, 2).chunks(size) { call.play(piece, room) }
  call.hang_up(room)

  expect call.heard == samples.map(sample => g711.a_law_code(sample))
  expect call.stream.totals() == Progress { consumed: 264_600, produced: 8000, clamped: 0 }
}

test "a widened recording gives the samples that it gives as it is, and clamps as many" (
  format: Format,
  pair: Pair,
  seed: Int,
) {
  encoding = if format.input.width == 1 { :signed_16 } else { format.input }
  recording = random_bytes(seed, 3000).load_le16s(bits => i16.wrap(bits))
  call = drawn_call(Format { ..format, input: encoding }, pair)
  (samples, clamped) = as_samples(call, recording)

  ended = call.after(widened(recording, encoding, format.channels))
  expect ended.stream.totals().clamped == clamped
  expect ended.heard == match format.output {
    :a_law => samples.map(sample => g711.a_law_code(sample))
    :mu_law => samples.map(sample => g711.mu_law_code(sample))
    else => widened(samples, :signed_16)
  }
}
