import crc
import random
import ./dsp/pcm
import ./dsp/quality { Quality }
import ./dsp/raw_bytes { float_bytes, repeated }
import ./dsp/tones { noise }
import ./tests/daemon { Call, after_steady, as_samples, bits_of, byte_call, drawn_call, samples_of }
import ./tests/recordings { Pair, clicks, random_bytes, rate_pairs }

// The tests from here on are of silence and quiet sound. Their checksums are from the version that
// dithered everything.

fn counts(samples: [i16], levels: [i16]) -> List<Int> {
  levels.map(level => samples.count(sample => sample == level))
}

test "an idle line gets nothing but its idle code" {
  (output, code) = each((Encoding.a_law, "D5"), (:mu_law, "FF"))
  call = byte_call(:signed_24, 2, output, (44_100, 8000)).after(repeated("00", 264_600))
  expect call.heard == repeated(code, 8000)
  expect call.stream.totals() == Progress { consumed: 264_600, produced: 8000, clamped: 0 }
}

test "each way to write silence gives zeros" {
  (encoding, channels, input) = each(
    (Encoding.unsigned_8, 1, repeated("80", 16_000)),
    (Encoding.mu_law, 1, repeated("FF 7F", 8000)),
    (Encoding.float_32, 1, repeated("00 00 00 80", 16_000)),
    (Encoding.float_32, 1, repeated("00 00 C0 7F", 16_000)),
    (Encoding.signed_16, 2, repeated("E8 03 18 FC", 16_000)),
  )

  call = byte_call(encoding, channels, rates: (16_000, 8000)).after(input)
  expect samples_of(call) == List.filled(8000, i16(0)) and call.stream.totals().clamped == 0
}

test "one-byte channels that cancel are silence" {
  a_law = byte_call(:a_law, 2, :mu_law, (16_000, 8000)).after(repeated("D5 55", 1600))
  expect a_law.heard == repeated("FF", 800) and a_law.stream.totals().clamped == 0
  unsigned = byte_call(:unsigned_8, 3, :a_law, (44_100, 8000)).after(repeated("82 7F 7F", 441))
  expect unsigned.heard == repeated("D5", 80) and unsigned.stream.totals().clamped == 0
}

test "a faint channel is sound beside loud ones that cancel, unless it cancels too" {
  (last, is_silent) = each((0.0, false), (-1e-30, true))
  input = float_bytes(List.filled_by(3200, i => F32([0.5, 1e-30, -0.5, last][i % 4])))
  call = byte_call(:float_32, 4, rates: (16_000, 8000)).after(input)
  expect if is_silent {
    call.heard == repeated("00", 800)
  } else {
    crc.crc32(0, call.heard) == 0x4de5_e3d6
  }
}

fn orders(frame: [F32]) -> List<List<F32>> {
  var all: List<List<F32>> = [[]]
  for float in frame {
    all = all.flat_map(
      order => List.filled_by(order.size + 1, at => order[..at] + [float] + order[at..])
    )
  }

  all
}

test "at equal rates, faint sound is dithered wherever it is among loud channels that cancel" {
  frame = each(
    each(orders([0.5, 1e-30, -0.5])),
    [0.5, 1e-17, -0.5],
    [16.0, 1e-45, -16.0],
    [0.5, -1e-30, 0.0, 0.0, 0.0, 0.0, 0.0, -0.5],
  )

  samples = samples_of(after_steady(frame))
  expect samples == samples_of(after_steady([1e-30]))
  expect counts(samples, [-1, 0, 1]) == [971, 6037, 992]
  codes = after_steady(frame, :a_law).heard
  expect codes.count(code => code == 0x55) == 971 and codes.count(code => code == 0xd5) == 7029
}

test "at equal rates, channels that cancel or give a whole step aren't dithered" {
  (frame, sample) = each(
    (each(orders([0.5, 0.0, -0.5])), 0),
    (each(orders([0.5, 1e-30, -0.5, -1e-30])), 0),
    ([0.25, 0.25, 0.25], 8192),
  )

  expect samples_of(after_steady(frame)) == List.filled(8000, i16(sample))
}

test "at equal rates, a 32-bit sample within a float's precision of a whole step isn't dithered" {
  // Each of these is 1/65,536 over a whole step, which is 20,000 and then 1.
  loud = byte_call(:signed_32).after(repeated("01 00 20 4E", 8000))
  expect samples_of(loud) == List.filled(8000, i16(20_000)) and loud.stream.totals().clamped == 0
  quiet = byte_call(:signed_32).after(repeated("01 00 01 00", 8000))
  expect counts(samples_of(quiet), [0, 1, 2]) == [971, 6037, 992]
}

test "at the edge of a float's precision, the channels' order decides what's a whole step" {
  others = [16.0, -16.0, F32(5).ldexp(-15), F32(5).ldexp(-39)].list()
  faintest = [F32(1).ldexp(-55)].list()
  expect counts(samples_of(after_steady(others + faintest)), [0, 1, 2]) == [971, 6037, 992]
  expect samples_of(after_steady(faintest + others)) == List.filled(8000, i16(1))
}

// A float up to this size is too faint to change any sample, but for giving it dither.
type FaintExponent = Int where 0 <= it <= 80

test "faint sound has its dither, at any rates, among any channels that cancel, in any order" (
  pair: Pair,
  channels: Channels,
  others: [F32; 3],
  faint: (FaintExponent, u32),
  seed: Int,
) {
  sound = F32.from_bits(u32(faint.0 << 23) | (faint.1 & 0x807f_ffff) | 1)
  var frame = others[..(channels - 1) / 2].flat_map(float => [float, -float].list()) + [sound]
  frame.grow_to(channels, 0.0)

  // Each frame has an order of its own.
  var rng = random.new(seed), input = List<F32>()
  for _ in 0..600 {
    rng.shuffle(edit frame)
    input.extend(frame)
  }

  format = Format { input: :float_32, channels, output: :signed_16 }
  samples = samples_of(drawn_call(format, pair).after(float_bytes(input)))
  var dithered = List.filled(samples.size, i16(0))
  _ = pcm.to_samples(List.filled(samples.size, F32(1e-30)), 0, edit dithered)
  expect samples == dithered
}

test "a level of one step is sound" {
  call = byte_call(:signed_16, rates: (44_100, 8000))
  ended = call.after(repeated("01 00", 44_100))
  expect counts(samples_of(ended), [0, 1, 2]) == [971, 6037, 992]
  expect crc.crc32(0, ended.heard) == 0x3fdc_fbb8
  expect as_samples(call, List.filled(44_100, i16(1))) == (samples_of(ended), 0)
}

test "so is the lowest level of 32-bit, and the lowest float" {
  encoding = each(Encoding.signed_32, :float_32)
  call = byte_call(encoding, rates: (44_100, 8000)).after(repeated("01 00 00 00", 44_100))
  expect counts(samples_of(call), [-1, 0, 1]) == [971, 6037, 992]
  expect crc.crc32(0, call.heard) == 0x3b53_29a9
}

test "so is A-law's idle code" {
  call = byte_call(:a_law, rates: (16_000, 8000)).after(repeated("D5", 16_000))
  expect counts(samples_of(call)[200..7800], [7, 8, 9]) == [921, 5730, 949]
  expect crc.crc32(0, call.heard) == 0xc5f3_cc3d
}

test "sound keeps its dither even if nothing is left of it in the filters" {
  // Among these are a tone at half the input's rate, and clicks that underflow.
  (first, second, gap) = each((1e-20, -1e-20, 0), (1e-45, -1e-45, 0), (1e-45, 0.0, 200))
  rate = each(u32(16_000), 44_100, 768_000)
  cycle = [F32(first), F32(second)].list() + List.filled(gap, F32(0))
  var input = List.filled_by(rate / 20, i => cycle[i % cycle.size])

  // Otherwise the last gap would run into the silence after the recording, and be a real pause.
  input[input.size - 1] = F32(first)

  call = byte_call(:float_32, rates: (rate, 8000))
  expect crc.crc32(0, call.after(float_bytes(input)).heard) == 0x4de5_e3d6
}

test "six channels of very faint noise give just the dither, whole or in 20 ms buffers" {
  level = each(1e-20, 1e-40)
  input = float_bytes(noise(1, 6 * 2205).map(value => F32(level * F64(value))))
  var call = byte_call(:float_32, 6, rates: (44_100, 8000), quality: each(Quality.all))
  for piece in input.chunks(each(input.size, 24 * 882)) { call.play(piece) }
  call.hang_up()
  expect crc.crc32(0, call.heard) == 0x4de5_e3d6
  expect call.stream.totals() == Progress { consumed: input.size, produced: 800, clamped: 0 }
}

// Returns how many inputs an output is from the nearest one that's sound.
fn distance_to_sound(sounds: [Int], rates: (u32, u32), output: Int) -> F64 {
  instant = F64(output) * F64(rates.0) / F64(rates.1)
  sounds.map(at => (F64(at) - instant).abs()).min() else F64.infinity()
}

test "a pause is silent as near to sound as the README says, and all else is as if it were a hiss" {
  rates = each(rate_pairs[1..] + [(24_000, 8000)])
  (quality, near, far) = each((Quality.low, 23.0, 48.0), (:medium, 39.0, 64.0), (:high, 71.0, 96.0))
  click = each(F32(0.9), F32.from_bits(1))

  // This many inputs last as long as a sample of the lower rate.
  unit = max(F64(rates.0) / F64(rates.1), 1.0)
  sounds = [150.0, 151.0, 195.0, 333.0, 600.0].map(at => (at * unit).to_int_clamped())
  size = (750.0 * unit).to_int_clamped()

  call = byte_call(:float_32, rates: rates, quality: quality)
  heard = samples_of(call.after(clicks(size, sounds, click, 0.0)))
  hissing = samples_of(call.after(clicks(size, sounds, click, 1e-25)))
  for i, sample in heard {
    distance = distance_to_sound(sounds, rates, i) / unit
    if distance <= near { expect sample == hissing[i] }
    if distance >= far { expect sample == 0 }
    expect sample == hissing[i] or (sample == 0 and -1 <= hissing[i] <= 1)
  }
}

// The tests from here on are of refusals.

// Returns why a stream can't start in this call's history, and expects that to change nothing.
fn refusal_to_start(call: Call<ByteStream>, input: Int, channels: Int, output: Int) -> Refusal? {
  var history = call.history
  _ = ByteStream.new(call.stream.plan(), edit history, input, channels, output) catch e {
    expect bits_of(history) == bits_of(call.history)
    return e
  }

  none
}

test "starting names an unknown encoding first, then the channels, and then the history" {
  var call = byte_call(:signed_16, rates: (each(u32(8000), 44_100), 8000))
  call.play(random_bytes(1, 100))
  if each(false, true) { call.history.clear() }

  for (input, channels, output) in [(7, 1, 0), (-1, 1, 0), (0, 1, 3), (0, 1, -1), (7, 0, 0)] {
    expect refusal_to_start(call, input, channels, output) == :unknown_encoding
  }

  expect refusal_to_start(call, 0, 0, 3) == :unknown_encoding
  for channels in [0, 9, 257, -1] {
    expect refusal_to_start(call, 0, channels, 0) == :bad_channel_count
  }

  expect refusal_to_start(call, 6, 8, 2)
    == if call.history.size < call.stream.plan().history_size() {
      :history_too_small(974)
    } else {
      none
    }
}

test "a history is refused if its stream had another format, or was of the other kind" {
  rates = (u32(44_100), u32(8000))
  var calls = [
    byte_call(:signed_16, rates: rates),
    byte_call(:signed_16, 2, rates: rates),
    byte_call(:signed_16, 1, :a_law, rates),
  ].list()
  workspace = calls[0].workspace
  var of_samples = copy calls[0].history, output = [i16(0); 10]
  var samples = Stream.new(calls[0].stream.plan(), edit of_samples)
  histories = calls.map(call => call.history) + [of_samples]

  for who, edit call in calls {
    for whose, history in histories {
      call.history = history
      if whose != who { call.expect_refusal(:wrong_history) }
    }

    call.history = histories[who]
    expect samples.convert(workspace, edit call.history, [1], edit output) fails :wrong_history
    expect samples.finish(workspace, edit call.history, edit output) fails :wrong_history
    call.play([1, 2, 3, 4])
    call.hang_up()
  }

  expect samples.convert(workspace, edit of_samples, [1], edit output).consumed == 1
  expect samples.finish(workspace, edit of_samples, edit output).produced == 1
}

test "a history is refused if it's behind by as little as one byte of a frame" {
  var call = byte_call(:signed_24, 2, rates: (48_000, 8000))
  stale = call.history
  call.play([1])
  call.history = stale
  call.expect_refusal(:wrong_history)
}

test "the end is named first, then a buffer that's too small, and then one that's wrong" {
  var call = byte_call(:float_32, 2, :mu_law, (48_000, 8000))
  call.play(random_bytes(1, 999))
  if each(false, true) { call.hang_up() }

  call.history.fill(0.0)
  call.expect_refusal(:wrong_history)
  _ = Plan.new(16_000, 8000, Int(Quality.high), edit call.workspace)
  call.expect_refusal(:wrong_workspace)
  call.history.truncate(843)
  call.expect_refusal(:history_too_small(844))
  call.workspace.truncate(463)
  call.expect_refusal(:workspace_too_small(464))
}

test "a stream that has ended takes no more bytes, even to complete a frame" {
  var call = byte_call(:signed_24, rates: each(rate_pairs)).after([1, 2, 3, 4, 5])
  expect call.offer([6], 10) fails :already_ended
  totals = call.stream.totals()
  call.hang_up()
  expect call.stream.totals() == totals
}

test "equal rates take another stream's buffers, and leave them as they were" {
  other = byte_call(:signed_16, rates: (48_000, 8000))
  var call = Call { ..other, stream: byte_call(:signed_16).stream }
  call.stream = ByteStream.new(call.stream.plan(), edit call.history, 3, 2, 0)
  ended = call.after([0x81, 0x83])
  expect samples_of(ended) == [512]
  expect ended.workspace == other.workspace and ended.history == other.history
}
