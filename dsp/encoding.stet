// The table of encodings: what a sample's bytes are worth, and how a 16-bit sample is written.

import ./g711

// How a sample is laid out in little-endian bytes.
pub table Encoding | width: Width {
  signed_16        | 2
  a_law            | 1
  mu_law           | 1
  unsigned_8       | 1
  signed_24        | 3
  signed_32        | 4
  float_32         | 4
}

type Width = Int where 1 <= it <= 4

pub type OutputEncoding = Encoding where it is :signed_16 | :a_law | :mu_law

// A frame has from one channel up to this many.
export const max_channels = 8

pub type Channels = Int where 1 <= it <= max_channels

pub const max_frame_size = 4 * max_channels

pub type FrameSize = Int where 1 <= it <= max_frame_size

// What a byte stream reads and writes. A frame is one input sample for each channel.
pub data Format { input: Encoding, channels: Channels, output: OutputEncoding }

pub fn Format.frame_size(self) -> FrameSize { @input.width * @channels }

// Returns the value of the sample that starts at byte `at`, in 16-bit steps. An F64 holds any of
// them exactly.
pub inline fn Encoding.value_at(self, bytes: [u8], at: Size) -> F64 {
  require at + @width <= bytes.size
  claim -524_288.0 <= result <= 524_288.0

  match self {
    :signed_16 => F64(i16.wrap(bytes.load_le16(at)))
    :a_law => F64(g711.a_law_level(bytes[at]))
    :mu_law => F64(g711.mu_law_level(bytes[at]))
    :unsigned_8 => F64((i32(bytes[at]) - 128) * 256)
    :signed_24 => F64(i32(i8.wrap(bytes[at + 2])) * 65_536 + bytes.load_le16(at)) / 256.0
    :signed_32 => F64(i32.wrap(bytes.load_le32(at))) / 65_536.0
    :float_32 => {
      float = F32.from_bits(bytes.load_le32(at))
      if float.is_nan() { 0.0 } else { F64(float.clamp(-16.0, 16.0)) * 32_768.0 }
    }
  }
}

// Returns one of the bytes that a sample is written as.
pub spec fn Format.byte_of(self, sample: i16, index: Int) -> u8 {
  match @output {
    :a_law => g711.a_law_code(sample)
    :mu_law => g711.mu_law_code(sample)
    else => u8((if index == 0 { Int(sample) } else { Int(sample).floor_div(256) }).floor_mod(256))
  }
}

pub spec fn Format.writes_as(self, samples: [i16], bytes: [u8]) -> Bool {
  width = @output.width
  bytes.size == samples.size * width
    and every at in 0..bytes.size { bytes[at] == @byte_of(samples[at / width], at % width) }
}

pub simd fn Format.encode(self, samples: [i16], edit bytes: [u8]) {
  require bytes.size == samples.size * @output.width
  claim @writes_as(samples, bytes)

  match @output {
    :a_law => for i, sample in samples { bytes[i] = g711.a_law_code(sample) }
    :mu_law => for i, sample in samples { bytes[i] = g711.mu_law_code(sample) }
    else => for i, sample in samples { bytes.store_le16(2 * i, u16.wrap(sample)) }
  }
}
