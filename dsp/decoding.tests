import random
import ./encoding { Channels, Encoding }
import ./g711
import ./raw_bytes { float_bytes, widened }

pub fn decoded(input: Encoding, channels: Channels, frames: [u8]) -> List<F32> {
  format = Format { input, channels, output: :signed_16 }
  var values = List.filled(frames.size / format.frame_size(), F32.nan())
  decode(format, frames, edit values)
  values
}

expect decoded(:signed_16, 1, [0x01, 0x02, 0x00, 0x80]) == [513.0, -32_768.0]
expect decoded(:a_law, 1, [0xd5, 0x2a]) == [8.0, -32_256.0]
expect decoded(:mu_law, 1, [0x7f, 0x80]) == [0.0, 32_124.0]
expect decoded(:unsigned_8, 1, [0x00, 0x80, 0xff]) == [-32_768.0, 0.0, 32_512.0]
expect decoded(:signed_24, 1, [0x40, 0x00, 0x00, 0x80, 0xff, 0xff]) == [0.25, -0.5]

expect decoded(:signed_32, 1, [0x00, 0x40, 0x00, 0x00, 0xff, 0xff, 0xff, 0xff])
  == [0.25, -1.0 / 65_536.0]

test "a float keeps its peak up to 16, and one that isn't a number is 0" {
  floats = [1.25, -16.0, 16.5, F32.max_value(), -F32.infinity(), F32.nan()]
  expect decoded(:float_32, 1, float_bytes(floats))
    == [40_960.0, -524_288.0, 524_288.0, 524_288.0, -524_288.0, 0.0]
  expect decoded(:float_32, 1, [0x01, 0x00, 0x80, 0xff]) == [0.0]
}

test "loud channels that cancel lose none of the detail that's left" {
  expect decoded(:signed_32, 2, [0xff, 0xff, 0xff, 0x7f, 0x00, 0x00, 0x00, 0x80])
    == [-0.5 / 65_536.0]
}

// This is the README's table of encodings, worked out a byte at a time.
fn plain_value(encoding: Encoding, bytes: [u8]) -> F64 {
  var unsigned = 0
  for byte in reverse bytes { unsigned = 256 * unsigned + byte }
  range = 1 << (8 * bytes.size)
  signed = F64(if unsigned < range / 2 { unsigned } else { unsigned - range })
  match encoding {
    :signed_16 => signed
    :a_law => F64(g711.a_law_level(bytes[0]))
    :mu_law => F64(g711.mu_law_level(bytes[0]))
    :unsigned_8 => F64((unsigned - 128) * 256)
    :signed_24 => signed / 256.0
    :signed_32 => signed / 65_536.0
    :float_32 => {
      float = F64(F32.from_bits(u32(unsigned)))
      32_768.0
        * if float.abs() <= 16.0 {
          float
        } else if float.is_nan() {
          0.0
        } else {
          16.0 * float.sign()
        }
    }
  }
}

test "a frame's value is the mean of its channels" (
  input: Encoding,
  channels: Channels,
  bytes: [u8; 96],
) {
  size = input.width * channels
  frames = bytes[..96 / size * size]
  expect decoded(input, channels, frames) == frames.chunks(size).map(frame => {
    var sum = 0.0
    for sample in frame.chunks(input.width) { sum += plain_value(input, sample) }
    F32(sum / F64(channels))
  })
}

test "a frame has the same value among others as it has alone, whichever of them cancel" (
  channels: Channels,
  seed: Int,
) {
  // These cancel often, and their sums are often rounded.
  sizes = [F32(0), 0.5, 3e-16, 1e-30]
  var rng = random.new(seed)
  floats = List.filled_by(70 * channels, _ => sizes[rng.below(4)] * F32(2 * rng.below(2) - 1))
  format = Format { input: :float_32, channels, output: :signed_16 }
  expect decoded(:float_32, channels, float_bytes(floats)).map(value => value.bits())
    == floats.chunks(channels).map(frame => value_of(format, float_bytes(frame)).bits())
}

test "every 16-bit sample keeps its value when it's widened and copied to any channels" {
  encoding = each(Encoding.signed_16, :signed_24, :signed_32, :float_32)
  channels = each(1..=8)
  samples = List.filled_by(65_536, i => i16(i - 32_768))
  values = decoded(encoding, channels, widened(samples, encoding, channels))
  expect values.map(value => value.bits()) == samples.map(sample => F32(sample).bits())
}
