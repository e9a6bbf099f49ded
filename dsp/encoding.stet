// Reads frames of bytes as floats for the filters, and writes 16-bit samples as bytes. A float is
// in 16-bit steps, whatever it was read from.

import ./g711

// How a sample is laid out in little-endian bytes.
pub table Encoding | width: Width {
  signed_16        | 2
  a_law            | 1
  mu_law           | 1
  unsigned_8       | 1
  signed_24        | 3
  signed_32        | 4
  float_32         | 4
}

type Width = Int where 1 <= it <= 4

pub type OutputEncoding = Encoding where it is :signed_16 | :a_law | :mu_law

// A frame has from one channel up to this many.
export const max_channels = 8

pub type Channels = Int where 1 <= it <= max_channels

pub const max_frame_size = 4 * max_channels

pub type FrameSize = Int where 1 <= it <= max_frame_size

// What a byte stream reads and writes. A frame is one input sample for each channel.
pub data Format { input: Encoding, channels: Channels, output: OutputEncoding }

pub fn Format.frame_size(self) -> FrameSize { @input.width * @channels }

// Returns the value of the sample that starts at byte `at`. An F64 holds any of them exactly.
inline fn Encoding.value_at(self, bytes: [u8], at: Size) -> F64 {
  require at + @width <= bytes.size

  match self {
    :signed_16 => F64(i16.wrap(bytes.load_le16(at)))
    :a_law => F64(g711.a_law_level(bytes[at]))
    :mu_law => F64(g711.mu_law_level(bytes[at]))
    :unsigned_8 => F64((i32(bytes[at]) - 128) * 256)
    :signed_24 => F64(i32(i8.wrap(bytes[at + 2])) * 65_536 + bytes.load_le16(at)) / 256.0
    :signed_32 => F64(i32.wrap(bytes.load_le32(at))) / 65_536.0
    :float_32 => {
      float = F32.from_bits(bytes.load_le32(at))
      if float.is_nan() { 0.0 } else { F64(float.clamp(-16.0, 16.0)) * 32_768.0 }
    }
  }
}

// Returns the mean of a frame's channels. It's only rounded to an F32 at the end, so channels that
// are all the same give exactly their own value.
pub inline fn Format.value_of(self, frame: [u8]) -> F32 {
  require frame.size == @frame_size()

  // The model calls this too, and the claims about it suppose that the call returns.
  claim never panics
  claim terminates

  var sum = 0.0
  for channel in 0..@channels { sum += @input.value_at(frame, channel * @input.width) }
  F32(sum / F64(@channels))
}

pub simd fn Format.decode(self, frames: [u8], edit values: [F32]) {
  require frames.size == values.size * @frame_size()
  claim every i in 0..values.size {
    identical(values[i], @value_of(frames[i * @frame_size()..(i + 1) * @frame_size()]))
  }

  size = @frame_size()
  for i in 0..values.size { values[i] = @value_of(frames[i * size..(i + 1) * size]) }
}

pub simd fn Format.encode(self, samples: [i16], edit bytes: [u8]) {
  require bytes.size == samples.size * @output.width

  match @output {
    :a_law => for i, sample in samples { bytes[i] = g711.a_law_code(sample) }
    :mu_law => for i, sample in samples { bytes[i] = g711.mu_law_code(sample) }
    else => for i, sample in samples { bytes.store_le16(2 * i, u16.wrap(sample)) }
  }
}
