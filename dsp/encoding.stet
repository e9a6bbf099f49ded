// Reads frames of bytes as floats for the filters, and writes 16-bit samples as bytes. A float is
// in 16-bit steps, whatever it was read from.

import ./g711
import ./silence { as_sound }

// How a sample is laid out in little-endian bytes.
pub table Encoding | width: Width {
  signed_16        | 2
  a_law            | 1
  mu_law           | 1
  unsigned_8       | 1
  signed_24        | 3
  signed_32        | 4
  float_32         | 4
}

type Width = Int where 1 <= it <= 4

pub type OutputEncoding = Encoding where it is :signed_16 | :a_law | :mu_law

// A frame has from one channel up to this many.
export const max_channels = 8

pub type Channels = Int where 1 <= it <= max_channels

pub const max_frame_size = 4 * max_channels

pub type FrameSize = Int where 1 <= it <= max_frame_size

// What a byte stream reads and writes. A frame is one input sample for each channel.
pub data Format { input: Encoding, channels: Channels, output: OutputEncoding }

pub fn Format.frame_size(self) -> FrameSize { @input.width * @channels }

// Returns the value of the sample that starts at byte `at`. An F64 holds any of them exactly.
inline fn Encoding.value_at(self, bytes: [u8], at: Size) -> F64 {
  require at + @width <= bytes.size
  claim -524_288.0 <= result <= 524_288.0

  match self {
    :signed_16 => F64(i16.wrap(bytes.load_le16(at)))
    :a_law => F64(g711.a_law_level(bytes[at]))
    :mu_law => F64(g711.mu_law_level(bytes[at]))
    :unsigned_8 => F64((i32(bytes[at]) - 128) * 256)
    :signed_24 => F64(i32(i8.wrap(bytes[at + 2])) * 65_536 + bytes.load_le16(at)) / 256.0
    :signed_32 => F64(i32.wrap(bytes.load_le32(at))) / 65_536.0
    :float_32 => {
      float = F32.from_bits(bytes.load_le32(at))
      if float.is_nan() { 0.0 } else { F64(float.clamp(-16.0, 16.0)) * 32_768.0 }
    }
  }
}

// Returns the mean of a frame's channels, which is silence only if they cancel exactly.
pub inline fn Format.value_of(self, frame: [u8]) -> F32 {
  require frame.size == @frame_size()

  // No input can put an infinity or a NaN in the filters, where it would spoil its neighbors.
  claim -524_289.0 <= result <= 524_289.0

  // The model calls this too, and the claims about it suppose that the call returns.
  claim never panics
  claim terminates

  mean = @mean_of(frame)
  if mean.is_in_doubt and has_faint_float(frame) {
    if cancels(frame) { 0.0 } else { as_sound(mean.value) }
  } else {
    mean.value
  }
}

// A sum of three or more floats can lose a faint one beside loud ones that cancel. Nobody can hear
// the error, but it mustn't decide what's silence. So a mean is in doubt if it's that near to zero.
data Mean { value: F32, is_in_doubt: Bool }

// The mean is only rounded to an F32 at the end, so channels that are all the same give exactly
// their own value.
inline fn Format.mean_of(self, frame: [u8]) -> Mean {
  require frame.size == @frame_size()
  claim -524_289.0 <= result.value <= 524_289.0
  claim never panics
  claim terminates

  var sum = 0.0, sizes = 0.0
  for channel in 0..@channels {
    // Each channel adds at most 16 times full scale.
    invariant is_sum_of(channel, sum)

    value = @input.value_at(frame, channel * @input.width)

    // This keeps the decoding out of the search, which is several times faster.
    proof one_more_channel(channel, sum, value)
    sum += value
    sizes += value.abs()
  }

  // Each of up to seven additions is off by at most 2^-53 of the sizes, which is under 1e-15 in
  // all.
  can_round = @input is :float_32 and @channels > 2
  Mean { value: F32(sum / F64(@channels)), is_in_doubt: can_round and sum.abs() < 1e-14 * sizes }
}

// Returns true if a frame has a float that's under 2^-22, and isn't zero. Without one, its sum is
// exact.
inline fn has_faint_float(frame: [u8]) -> Bool {
  for i in 0..frame.size / 4 {
    if 0 < (frame.load_le32(4 * i) & 0x7fff_ffff) < (127 - 22) << 23 { return true }
  }

  false
}

const digit_base = F64(1 << 30)

// Returns true if a frame of floats adds up to exactly zero. It adds them one digit at a time, from
// the highest, and the digits are short enough that nothing is rounded.
fn cancels(frame: [u8]) -> Bool {
  require frame.size <= max_frame_size

  channels = frame.size / 4
  var rests = [0.0; max_channels], total = 0.0
  for i in 0..channels { rests[i] = Encoding.float_32.value_at(frame, 4 * i) }

  // The faintest value is 2^-134, which five digits reach.
  for _ in 0..5 {
    if rests.all(rest => rest == 0.0) { break }
    total *= digit_base
    for edit rest in rests {
      digit = (rest * digit_base).trunc()
      rest = rest * digit_base - digit
      total += digit
    }

    // Each channel's rest is less than 1, so they can't make up for this much.
    if total.abs() >= F64(max_channels) { return false }
  }

  total == 0.0
}

// Says that a sum is small enough to be of this many samples, with a margin for rounding.
spec fn is_sum_of(count: Int, sum: F64) -> Bool {
  opaque

  -1e7 <= sum <= 1e7 and sum.abs() <= F64(count) * 524_288.5
}

proof fn one_more_channel(count: Int, sum: F64, value: F64) {
  require 0 <= count < max_channels, is_sum_of(count, sum), -524_288.0 <= value <= 524_288.0
  claim is_sum_of(count + 1, sum + value)
}

// Returns the value of frame number `n`.
pub spec fn Format.value_in(self, bytes: [u8], n: Int) -> F32 {
  require n >= 0, (n + 1) * @frame_size() <= bytes.size

  @value_of(bytes[n * @frame_size()..(n + 1) * @frame_size()])
}

// Says that the bytes start with frames of these values.
pub spec fn Format.reads_as(self, bytes: [u8], values: [F32]) -> Bool {
  values.size * @frame_size() <= bytes.size
    and every n in 0..values.size { identical(values[n], @value_in(bytes, n)) }
}

pub simd fn Format.decode(self, frames: [u8], edit values: [F32]) {
  require frames.size == values.size * @frame_size()
  claim @reads_as(frames, values)

  // This gives each encoding a loop of its own, which has none of the others' tests and jumps.
  match @input {
    :signed_16 => Format { ..self, input: :signed_16 }.decode_each(frames, edit values)
    :a_law => Format { ..self, input: :a_law }.decode_each(frames, edit values)
    :mu_law => Format { ..self, input: :mu_law }.decode_each(frames, edit values)
    :unsigned_8 => Format { ..self, input: :unsigned_8 }.decode_each(frames, edit values)
    :signed_24 => Format { ..self, input: :signed_24 }.decode_each(frames, edit values)
    :signed_32 => Format { ..self, input: :signed_32 }.decode_each(frames, edit values)
    :float_32 => @decode_floats(frames, edit values)
  }
}

// With a fixed number of channels, frames are decoded side by side. That pays for adding up their
// sizes.
inline fn Format.decode_floats(self, frames: [u8], edit values: [F32]) {
  require @input is :float_32, frames.size == values.size * @frame_size()
  claim @reads_as(frames, values)

  floats = Format { ..self, input: :float_32 }
  match @channels {
    1 => Format { ..floats, channels: 1 }.decode_each(frames, edit values)
    2 => Format { ..floats, channels: 2 }.decode_each(frames, edit values)
    3 => Format { ..floats, channels: 3 }.decode_each(frames, edit values)
    4 => Format { ..floats, channels: 4 }.decode_each(frames, edit values)
    5 => Format { ..floats, channels: 5 }.decode_each(frames, edit values)
    6 => Format { ..floats, channels: 6 }.decode_each(frames, edit values)
    7 => Format { ..floats, channels: 7 }.decode_each(frames, edit values)
    else => Format { ..floats, channels: 8 }.decode_each(frames, edit values)
  }
}

inline fn Format.decode_each(self, frames: [u8], edit values: [F32]) {
  require frames.size == values.size * @frame_size()
  claim @reads_as(frames, values)

  // A frame that's in doubt is left at zero, so that this loop has no jumps.
  size = @frame_size()
  var doubts = 0
  for i in 0..values.size {
    invariant every n in 0..i {
      identical(values[n], @value_in(frames, n)) or (doubts > 0 and values[n] == 0.0)
    }

    mean = @mean_of(frames[i * size..(i + 1) * size])
    values[i] = if mean.is_in_doubt { 0.0 } else { mean.value }
    doubts += Int(mean.is_in_doubt)
  }

  if doubts > 0 { @decode_zeros(frames, edit values) }
}

// Works out each value that's zero again, exactly.
fn Format.decode_zeros(self, frames: [u8], edit values: [F32]) {
  require frames.size == values.size * @frame_size()
  claim every n in 0..values.size {
    identical(
      values[n],
      if (old values)[n] == 0.0 { @value_in(frames, n) } else { (old values)[n] },
    )
  }

  size = @frame_size()
  for i in 0..values.size {
    if values[i] == 0.0 { values[i] = @value_of(frames[i * size..(i + 1) * size]) }
  }
}

// Returns one of the bytes that a sample is written as.
pub spec fn Format.byte_of(self, sample: i16, index: Int) -> u8 {
  match @output {
    :a_law => g711.a_law_code(sample)
    :mu_law => g711.mu_law_code(sample)
    else => u8((if index == 0 { Int(sample) } else { Int(sample).floor_div(256) }).floor_mod(256))
  }
}

pub spec fn Format.writes_as(self, samples: [i16], bytes: [u8]) -> Bool {
  width = @output.width
  bytes.size == samples.size * width
    and every at in 0..bytes.size { bytes[at] == @byte_of(samples[at / width], at % width) }
}

pub simd fn Format.encode(self, samples: [i16], edit bytes: [u8]) {
  require bytes.size == samples.size * @output.width
  claim @writes_as(samples, bytes)

  match @output {
    :a_law => for i, sample in samples { bytes[i] = g711.a_law_code(sample) }
    :mu_law => for i, sample in samples { bytes[i] = g711.mu_law_code(sample) }
    else => for i, sample in samples { bytes.store_le16(2 * i, u16.wrap(sample)) }
  }
}
