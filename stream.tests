// These reach inside a Stream. The tests of what a caller sees are in tests/.

import ./tests/daemon { sample_call }
import ./tests/recordings { Cut, Pair, loud_noise, rate_pairs }

test "the highest ratio holds one sample for as long as it's asked to" {
  var call = sample_call((1, 4_294_967_295), :high), output = [i16(0); 100]
  call.play([10_000])
  expect call.stream.finish(call.workspace, edit call.history, edit output).produced == 100
  expect call.stream.owed() == 4_294_967_195

  // A lone sample's peak is lowered by the part of the band that's removed.
  expect output.all(sample => 9498 <= sample <= 9502)
}

test "16-bit samples give the same output as floats, taken as the stream asks for them" (
  pair: Pair,
  room: Cut,
) {
  input = loud_noise(pair, 1500)
  var samples = sample_call(rate_pairs[pair])
  var floats = copy samples, output = List.filled(room + 1, i16(0))
  samples.play(input)
  while floats.stream.totals() != samples.stream.totals() {
    piece = input[floats.stream.totals().consumed..].first_items(floats.stream.appetite(room + 1))
    values = piece.map(sample => F32(sample))
    step = floats.stream.advance(floats.workspace, edit floats.history, values, edit output)
    expect step.consumed == piece.size and step != Progress {}
    floats.heard.extend(output[..step.produced])
  }

  expect floats.heard == samples.heard
}
