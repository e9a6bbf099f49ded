// Sound keeps its dither, however quiet it is. The checksums are CRC-32s of 16-bit output. They pin
// every sample, so that a change that's only meant for speed can't alter one.

import crc
import random
import /dsp/chain { Progress }
import /dsp/encoding { Channels, Encoding, Format }
import /dsp/pcm
import /dsp/quality { Quality }
import /dsp/raw_bytes { float_bytes, repeated, widened }
import /dsp/tones { noise }
import /plan { ample_workspace }
import ./daemon { after_steady, as_samples, byte_call, drawn_call, sample_call, samples_of }
import ./recordings { Pair, lasting, rate_pairs }

// The checksum of a stream's first 400 samples, if its sound is too faint to give more than dither.
const dither_alone_checksum = 0x4de5_e3d6

// How many of a stream's first 8000 samples the dither lowers by a step, leaves alone and raises.
const dither_counts: List<Int> = [971, 6037, 992]

fn counts(samples: [i16], levels: [i16]) -> List<Int> {
  levels.map(level => samples.count(sample => sample == level))
}

test "the quietest sound is dithered from its first sample to its last" {
  rates = each(rate_pairs[1..])
  var call = sample_call(rates)

  // Between these clicks, nothing but the dither is loud enough to give a sample below zero.
  gap = max(lasting(20, rates), 2)
  call.play(List.filled_by(lasting(2000, rates), i => i16(Int(i % gap == 0))))
  call.hang_up()
  for part in call.heard[..2000].chunks(100) { expect part.count(sample => sample < 0) > 3 }
}

// One sample in 30 is 1 or -1, so the checksums pin which of many short pauses are silent.
test "the end of a fade gives exactly these samples, whole or in 20 ms buffers" {
  (rate, quality, checksum) = each(
    (u32(48_000), Quality.low, 0x191d_d9e9),
    (48_000, :medium, 0x80c8_d5d8),
    (48_000, :high, 0x2b50_ab0e),
    (192_000, :low, 0x6547_9135),
    (192_000, :medium, 0xd669_afc7),
    (192_000, :high, 0xf04c_3ae8),
  )

  var rng = random.new(1), call = sample_call((rate, 8000), quality, ample_workspace)
  fade =
    List.filled_by(rate / 5, _ => i16(if rng.below(30) == 0 { 2 * rng.below(2) - 1 } else { 0 }))
  for piece in fade.chunks(each(fade.size, rate / 50)) { call.play(piece) }
  call.hang_up()
  expect crc.crc32(0, widened(call.heard, :signed_16)) == checksum
  expect call.stream.totals() == Progress { consumed: fade.size, produced: 1600, clamped: 0 }
}

test "a level of one step is sound" {
  call = byte_call(:signed_16, rates: (44_100, 8000))
  ended = call.after(repeated("01 00", 44_100))
  expect counts(samples_of(ended), [0, 1, 2]) == dither_counts
  expect crc.crc32(0, ended.heard) == 0x3fdc_fbb8
  expect as_samples(call, List.filled(44_100, i16(1))) == (samples_of(ended), 0)
}

test "so is the lowest level of 32-bit, and the lowest float" {
  encoding = each(Encoding.signed_32, :float_32)
  call = byte_call(encoding, rates: (44_100, 8000)).after(repeated("01 00 00 00", 44_100))
  expect counts(samples_of(call), [-1, 0, 1]) == dither_counts
  expect crc.crc32(0, call.heard) == 0x3b53_29a9
}

test "so is A-law's idle code" {
  call = byte_call(:a_law, rates: (16_000, 8000)).after(repeated("D5", 16_000))
  expect counts(samples_of(call)[200..7800], [7, 8, 9]) == [921, 5730, 949]
  expect crc.crc32(0, call.heard) == 0xc5f3_cc3d
}

test "sound keeps its dither even if nothing is left of it in the filters" {
  // Among these are a tone at half the input's rate, and clicks that underflow.
  (first, second, gap) = each((1e-20, -1e-20, 0), (1e-45, -1e-45, 0), (1e-45, 0.0, 200))
  rate = each(u32(16_000), 44_100, 768_000)
  cycle = [F32(first), F32(second)].list() + List.filled(gap, F32(0))
  var input = List.filled_by(rate / 20, i => cycle[i % cycle.size])

  // Otherwise the last gap would run into the silence after the recording, and be a real pause.
  input[input.size - 1] = F32(first)

  call = byte_call(:float_32, rates: (rate, 8000))
  expect crc.crc32(0, call.after(float_bytes(input)).heard) == dither_alone_checksum
}

test "six channels of very faint noise give just the dither, whole or in 20 ms buffers" {
  level = each(1e-20, 1e-40)
  input = float_bytes(noise(1, 6 * 2205).map(value => F32(level * F64(value))))
  var call = byte_call(:float_32, 6, rates: (44_100, 8000), quality: each(Quality.all))
  for piece in input.chunks(each(input.size, 24 * 882)) { call.play(piece) }
  call.hang_up()
  expect crc.crc32(0, call.heard) == dither_alone_checksum
  expect call.stream.totals() == Progress { consumed: input.size, produced: 800, clamped: 0 }
}

test "a faint channel is sound beside loud ones that cancel, unless it cancels too" {
  (last, is_silent) = each((0.0, false), (-1e-30, true))
  input = float_bytes(List.filled_by(3200, i => F32([0.5, 1e-30, -0.5, last][i % 4])))
  call = byte_call(:float_32, 4, rates: (16_000, 8000)).after(input)
  expect if is_silent {
    call.heard == repeated("00", 800)
  } else {
    crc.crc32(0, call.heard) == dither_alone_checksum
  }
}

fn orders(frame: [F32]) -> List<List<F32>> {
  var all: List<List<F32>> = [[]]
  for float in frame {
    all = all.flat_map(
      order => List.filled_by(order.size + 1, at => order[..at] + [float] + order[at..])
    )
  }

  all
}

test "at equal rates, faint sound is dithered wherever it is among loud channels that cancel" {
  frame = each(
    each(orders([0.5, 1e-30, -0.5])),
    [0.5, 1e-17, -0.5],
    [16.0, 1e-45, -16.0],
    [0.5, -1e-30, 0.0, 0.0, 0.0, 0.0, 0.0, -0.5],
  )

  samples = samples_of(after_steady(frame))
  expect samples == samples_of(after_steady([1e-30]))
  expect counts(samples, [-1, 0, 1]) == dither_counts
  codes = after_steady(frame, :a_law).heard
  expect codes.count(code => code == 0x55) == 971 and codes.count(code => code == 0xd5) == 7029
}

test "at equal rates, channels that cancel or give a whole step aren't dithered" {
  (frame, sample) = each(
    (each(orders([0.5, 0.0, -0.5])), 0),
    (each(orders([0.5, 1e-30, -0.5, -1e-30])), 0),
    ([0.25, 0.25, 0.25], 8192),
  )

  expect samples_of(after_steady(frame)) == List.filled(8000, i16(sample))
}

test "at equal rates, a 32-bit sample within a float's precision of a whole step isn't dithered" {
  // Each of these is 1/65,536 over a whole step, which is 20,000 and then 1.
  loud = byte_call(:signed_32).after(repeated("01 00 20 4E", 8000))
  expect samples_of(loud) == List.filled(8000, i16(20_000)) and loud.stream.totals().clamped == 0
  quiet = byte_call(:signed_32).after(repeated("01 00 01 00", 8000))
  expect counts(samples_of(quiet), [0, 1, 2]) == dither_counts
}

test "at the edge of a float's precision, the channels' order decides what's a whole step" {
  others = [16.0, -16.0, F32(5).ldexp(-15), F32(5).ldexp(-39)].list()
  faintest = [F32(1).ldexp(-55)].list()
  expect counts(samples_of(after_steady(others + faintest)), [0, 1, 2]) == dither_counts
  expect samples_of(after_steady(faintest + others)) == List.filled(8000, i16(1))
}

// A float up to this size is too faint to change any sample, but for giving it dither.
type FaintExponent = Int where 0 <= it <= 80

test "faint sound has its dither, at any rates, among any channels that cancel, in any order" (
  pair: Pair,
  channels: Channels,
  others: [F32; 3],
  faint: (FaintExponent, u32),
  seed: Int,
) {
  sound = F32.from_bits(u32(faint.0 << 23) | (faint.1 & 0x807f_ffff) | 1)
  var frame = others[..(channels - 1) / 2].flat_map(float => [float, -float].list()) + [sound]
  frame.grow_to(channels, 0.0)

  // Each frame has an order of its own.
  var rng = random.new(seed), input = List<F32>()
  for _ in 0..600 {
    rng.shuffle(edit frame)
    input.extend(frame)
  }

  format = Format { input: :float_32, channels, output: :signed_16 }
  samples = samples_of(drawn_call(format, pair).after(float_bytes(input)))
  var dithered = List.filled(samples.size, i16(0))
  _ = pcm.to_samples(List.filled(samples.size, F32(1e-30)), 0, edit dithered)
  expect samples == dithered
}
