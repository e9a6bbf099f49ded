import ./silence { is_silence }
import ./tones { below, gain_at, noise, tone, tone_at }

type Stages = Int where 0 <= it <= 4
type Cut = Int where 1 <= it <= block_size

fn all_taps() -> List<F32> {
  var all = List.filled(4 * pairs - 1, F32(0))
  all[2 * pairs - 1] = 0.5
  for i, tap in taps {
    all[2 * i] = tap
    all[all.size - 1 - 2 * i] = tap
  }

  all
}

// The plain version: convolves the whole signal to its end, and keeps every second sample.
fn plain_halve(signal: [F32]) -> List<F32> {
  filter = all_taps()
  var output = List<F32>()
  for newest in 1..signal.size + filter.size - 1 by 2 {
    var sum = 0.0
    for age, tap in filter { sum += F64(tap) * F64(signal.get(newest - age) else 0.0) }
    output.push(F32(sum))
  }

  output
}

// Runs a whole signal through a cascade, `cut` samples at a time, and then ends each stage.
fn halved(signal: [F32], stages: Count, cut: Cut) -> List<F32> {
  var cascade = Cascade.new(stages), history = List.filled(stages * stage_history, F32(0))
  var output = List<F32>(), block = [F32(0); block_size]
  for chunk in signal.chunks(cut) {
    block[..chunk.size].copy_from(chunk)
    size = cascade.run(edit history, edit block[..chunk.size])
    output.extend(block[..size])
  }

  while cascade.stages > 0 {
    held = cascade.end_first_stage(edit history, edit block)
    size = cascade.run(edit history, edit block[..held])
    output.extend(block[..size])
  }

  output
}

test "the filter is flat up to a sixth of the rate, and 110 dB down from a third" {
  filter = all_taps()
  for step in 0..=200 {
    frequency = F64(step) / 1200.0
    expect gain_at(filter, frequency).is_near(1.0, below(110))
    expect gain_at(filter, 0.5 - frequency) < below(110)
  }
}

test "a cascade agrees with the plain version, to the end of its tail" (
  stages: Stages,
  size: u8,
  cut: Cut,
) {
  signal = noise(size, 3 * Int(size))
  var expected = List.filled(lead_in % (1 << stages), F32(0)) + signal
  for _ in 0..stages { expected = plain_halve(expected) }

  actual = halved(signal, stages, cut)
  expect actual.size == expected.size
  for i, value in actual { expect value.is_near(expected[i], 1e-6) }
}

test "cutting the input changes nothing" (stages: Stages, cut: Cut) {
  signal = noise(cut, 700)
  expect halved(signal, stages, cut) == halved(signal, stages, block_size)
}

test "a cascade's delay is exactly what it says" {
  stages = each(0..=7)
  frequency = 0.3 / F64(1 << stages)
  output = halved(tone(frequency, 60 << stages), stages, block_size)
  for i in 25..35 {
    expect F64(output[i + delay(stages)]).is_near(tone_at(0.3, F64(i)), below(100))
  }
}

// Says which of a stage's outputs are sound, if these inputs are.
fn plain_sound(is_sound: [Bool]) -> List<Bool> {
  width = all_taps().size
  List.filled_by(
    (is_sound.size + width - 1) / 2,
    i => is_sound[max(2 * i + 2 - width, 0)..min(2 * i + 2, is_sound.size)].has(true),
  )
}

test "an output is silence exactly if its whole window is, however faint the sound" (
  stages: Stages,
  gaps: [u8; 5],
  cut: Cut,
) {
  click = each(F32(1000), F32.from_bits(1), -0.0)
  signal = gaps.flat_map(gap => List.filled(Int(gap) * stages, F32(0)) + [click])
  var expected = List.filled(lead_in % (1 << stages), false) + signal.map(x => not is_silence(x))
  for _ in 0..stages { expected = plain_sound(expected) }
  expect halved(signal, stages, cut).map(value => not is_silence(value)) == expected
}
