// Reads frames of bytes as floats for the filters. A frame's value is the mean of its channels, in
// 16-bit steps.

import ./cancellation
import ./encoding { Format, max_channels }

// Returns the mean of a frame's channels, which is silence only if they cancel exactly.
pub inline fn value_of(format: Format, frame: [u8]) -> F32 {
  require frame.size == format.frame_size()

  // No input can put an infinity or a NaN in the filters, where it would spoil its neighbors.
  claim -524_289.0 <= result <= 524_289.0

  // The model calls this too, and the claims about it suppose that the call returns.
  claim never panics
  claim terminates

  mean = mean_of(format, frame)
  if mean.is_in_doubt { cancellation.settled(mean.value, frame) } else { mean.value }
}

// A mean is in doubt if it's too near to zero to say whether the frame is silence.
data Mean { value: F32, is_in_doubt: Bool }

// The mean is only rounded to an F32 at the end, so channels that are all the same give exactly
// their own value.
inline fn mean_of(format: Format, frame: [u8]) -> Mean {
  require frame.size == format.frame_size()
  claim -524_289.0 <= result.value <= 524_289.0
  claim never panics
  claim terminates

  var sum = 0.0, sizes = 0.0
  for channel in 0..format.channels {
    // Each channel adds at most 16 times full scale.
    invariant is_sum_of(channel, sum)

    value = format.input.value_at(frame, channel * format.input.width)

    // This keeps the decoding out of the search, which is several times faster.
    proof one_more_channel(channel, sum, value)
    sum += value
    sizes += value.abs()
  }

  Mean {
    value: F32(sum / F64(format.channels)),
    is_in_doubt: cancellation.is_in_doubt(format, sum, sizes),
  }
}

// Says that a sum is small enough to be of this many samples, with a margin for rounding.
spec fn is_sum_of(count: Int, sum: F64) -> Bool {
  opaque

  -1e7 <= sum <= 1e7 and sum.abs() <= F64(count) * 524_288.5
}

proof fn one_more_channel(count: Int, sum: F64, value: F64) {
  require 0 <= count < max_channels, is_sum_of(count, sum), -524_288.0 <= value <= 524_288.0
  claim is_sum_of(count + 1, sum + value)
}

// Returns the value of frame number `n`.
pub spec fn value_in(format: Format, bytes: [u8], n: Int) -> F32 {
  require n >= 0, (n + 1) * format.frame_size() <= bytes.size

  value_of(format, bytes[n * format.frame_size()..(n + 1) * format.frame_size()])
}

// Says that the bytes start with frames of these values.
pub spec fn reads_as(format: Format, bytes: [u8], values: [F32]) -> Bool {
  values.size * format.frame_size() <= bytes.size
    and every n in 0..values.size { identical(values[n], value_in(format, bytes, n)) }
}

pub simd fn decode(format: Format, frames: [u8], edit values: [F32]) {
  require frames.size == values.size * format.frame_size()
  claim reads_as(format, frames, values)

  // This gives each encoding a loop of its own, which has none of the others' tests and jumps.
  match format.input {
    :signed_16 => decode_each(Format { ..format, input: :signed_16 }, frames, edit values)
    :a_law => decode_each(Format { ..format, input: :a_law }, frames, edit values)
    :mu_law => decode_each(Format { ..format, input: :mu_law }, frames, edit values)
    :unsigned_8 => decode_each(Format { ..format, input: :unsigned_8 }, frames, edit values)
    :signed_24 => decode_each(Format { ..format, input: :signed_24 }, frames, edit values)
    :signed_32 => decode_each(Format { ..format, input: :signed_32 }, frames, edit values)
    :float_32 => decode_floats(format, frames, edit values)
  }
}

// With a fixed number of channels, frames are decoded side by side. That pays for adding up their
// sizes.
inline fn decode_floats(format: Format, frames: [u8], edit values: [F32]) {
  require format.input is :float_32, frames.size == values.size * format.frame_size()
  claim reads_as(format, frames, values)

  floats = Format { ..format, input: :float_32 }
  match format.channels {
    1 => decode_each(Format { ..floats, channels: 1 }, frames, edit values)
    2 => decode_each(Format { ..floats, channels: 2 }, frames, edit values)
    3 => decode_each(Format { ..floats, channels: 3 }, frames, edit values)
    4 => decode_each(Format { ..floats, channels: 4 }, frames, edit values)
    5 => decode_each(Format { ..floats, channels: 5 }, frames, edit values)
    6 => decode_each(Format { ..floats, channels: 6 }, frames, edit values)
    7 => decode_each(Format { ..floats, channels: 7 }, frames, edit values)
    else => decode_each(Format { ..floats, channels: 8 }, frames, edit values)
  }
}

// Stands in for a frame that's in doubt, until it's settled. No frame has this value.
const unsettled = F32.nan()

inline fn decode_each(format: Format, frames: [u8], edit values: [F32]) {
  require frames.size == values.size * format.frame_size()
  claim reads_as(format, frames, values)

  // A frame that's in doubt is left for later, so that this loop has no jumps.
  size = format.frame_size()
  var doubts = 0
  for i in 0..values.size {
    invariant every n in 0..i {
      identical(values[n], value_in(format, frames, n)) or (doubts > 0 and values[n].is_nan())
    }

    mean = mean_of(format, frames[i * size..(i + 1) * size])
    values[i] = if mean.is_in_doubt { unsettled } else { mean.value }
    doubts += Int(mean.is_in_doubt)
  }

  if doubts > 0 { settle_doubts(format, frames, edit values) }
}

// Gives each frame that was left unsettled its value.
fn settle_doubts(format: Format, frames: [u8], edit values: [F32]) {
  require frames.size == values.size * format.frame_size()
  claim every n in 0..values.size {
    identical(
      values[n],
      if (old values)[n].is_nan() { value_in(format, frames, n) } else { (old values)[n] },
    )
  }

  size = format.frame_size()
  for i in 0..values.size {
    if values[i].is_nan() {
      values[i] = value_of(format, frames[i * size..(i + 1) * size])
    }
  }
}
