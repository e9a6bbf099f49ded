// How the input and the output are cut into buffers doesn't change what a stream gives.

import /dsp/encoding { Format }
import /dsp/raw_bytes { hex, widened }
import ./daemon { byte_call, drawn_call, sample_call }
import ./recordings {
  ByteCut, Cut, Pair, Stretch, clicks, lasting, loud_noise, prompt, random_bytes, rate_pairs,
}

// Converts the input whole, and in pieces whose sizes are those of the input and the output.
fn expect_cuts_change_nothing(rates: (u32, u32), input: [i16], cuts: [(Cut, Cut)]) {
  var whole = sample_call(rates)
  var pieces = copy whole, at = 0
  whole.play(input)
  whole.hang_up()

  for (size, room) in cuts {
    at += pieces.offer(input[at..].first_items(size), room).consumed
  }

  pieces.play(input[at..])
  pieces.hang_up(1 + cuts.size)

  expect pieces.heard == whole.heard
  expect pieces.stream.totals() == whole.stream.totals()
}

test "cutting the input and the output changes nothing" (pair: Pair, cuts: List<(Cut, Cut)>) {
  expect_cuts_change_nothing(rate_pairs[pair], loud_noise(pair, 1500), cuts)
}

test "nor does cutting a prompt with pauses and held levels" (
  pair: Pair,
  stretches: [Stretch; 3],
  cuts: List<(Cut, Cut)>,
) {
  rates = rate_pairs[pair]
  expect_cuts_change_nothing(rates, prompt(stretches, lasting(400, rates)), cuts)
}

test "a pause of several blocks is the same in small frames as in one piece" {
  rates = each(rate_pairs)
  input = prompt([:silence, :speech, :silence], lasting(1200, rates))
  expect_cuts_change_nothing(rates, input, List.filled(600, (160, 160)))
}

test "cutting the input and the output at any bytes changes nothing, and the count is exact" (
  format: Format,
  pair: Pair,
  extra: ByteCut,
  cuts: List<(ByteCut, ByteCut)>,
) {
  input = random_bytes(extra, 600 * format.frame_size() + extra)
  var pieces = drawn_call(format, pair), at = 0
  whole = pieces.after(input)
  for (size, room) in cuts {
    piece = input[at..].first_items(size)
    progress = pieces.offer(piece, room)
    expect progress.consumed == piece.size or pieces.is_full(room, progress)
    at += progress.consumed
  }

  pieces.play(input[at..])
  pieces.hang_up(2 + cuts.size)
  expect pieces.heard == whole.heard and pieces.stream.totals() == whole.stream.totals()

  (input_rate, output_rate) = rate_pairs[pair]
  due = (input.size / format.frame_size() * output_rate).ceil_div(input_rate)
  expect whole.heard.size == due * format.output.width
  expect whole.stream.totals().consumed == input.size
  expect whole.stream.totals().produced == whole.heard.size
}

test "cutting a recording with pauses at any bytes changes nothing" (
  pair: Pair,
  places: [ByteCut; 4],
  size: ByteCut,
  room: ByteCut,
) {
  input = clicks(3000, places.map(at => Int(at)), each(F32(0.9), F32.from_bits(1)), 0.0)
  var pieces = drawn_call(Format { input: :float_32, channels: 1, output: :a_law }, pair)
  whole = pieces.after(input)
  for piece in input.chunks(size + 1) { pieces.play(piece, room + 1) }
  pieces.hang_up(room + 1)
  expect pieces.heard == whole.heard and pieces.stream.totals() == whole.stream.totals()
}

test "an output sample is never split" {
  input = widened([1, -2, 3], :signed_16)
  var call = byte_call(:signed_16)
  first = call.offer(input, 5)
  expect call.heard == hex("01 00 FE FF")
  _ = call.offer(input[first.consumed..], 5)
  expect call.heard == hex("01 00 FE FF 03 00")
}

test "room for just its output is enough for a call to take all its input" (
  format: Format,
  pair: Pair,
  size: ByteCut,
) {
  input = random_bytes(size, size)
  var roomy = drawn_call(format, pair)
  var tight = copy roomy
  progress = roomy.offer(input, 40_000)
  expect progress.consumed == size and tight.offer(input, progress.produced) == progress
}
