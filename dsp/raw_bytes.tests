// Writes the tests' input as bytes, without any of the library's own code.

import codec
import ./encoding { Channels, Encoding }

pub fn hex(text: Str) -> List<u8> { codec.from_hex(text.replace(" ", "")) else panic("it's hex") }

pub fn repeated(frames: Str, times: Size) -> List<u8> { hex(frames.repeat(times)) }

pub fn float_bytes(floats: [F32]) -> List<u8> {
  floats.flat_map(float => float.bits().le_bytes().list())
}

// Widens 16-bit samples exactly, and copies each to every channel.
pub fn widened(samples: [i16], encoding: Encoding, channels: Channels = 1) -> List<u8> {
  var bytes = List<u8>()
  for sample in samples {
    for _ in 0..channels {
      if encoding is :float_32 {
        bytes.put_le32((F32(sample) / 32_768.0).bits())
      } else {
        bytes.grow_by(encoding.width - 2, 0)
        bytes.put_le16(u16.wrap(sample))
      }
    }
  }

  bytes
}
