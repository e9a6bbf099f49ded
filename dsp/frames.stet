// Finds the frames in input that may be cut at any byte.

import ./decoding { decode, reads_as, value_of }
import ./encoding { Encoding, Format, OutputEncoding, max_channels, max_frame_size }

type Channel = Int where 0 <= it < max_channels

pub type Reader {
  // This is its format. The channels count from 0, so that zero bytes are a reader too (see Plan).
  input: Encoding,
  last_channel: Channel,
  output: OutputEncoding,
  // The first `held` of these are the start of a frame whose end hasn't arrived.
  partial: [u8; max_frame_size] = [0; max_frame_size],
  pub readonly held: Size = 0,
} where held < input.width * (last_channel + 1)

pub fn Reader.format(self) -> Format {
  Format { input: @input, channels: @last_channel + 1, output: @output }
}

// The bytes of the incomplete frame.
pub spec fn Reader.kept(self) -> [u8] { @partial[..@held] }

pub fn Reader.new(format: Format) -> Reader {
  Reader { input: format.input, last_channel: format.channels - 1, output: format.output }
}

// How many bytes a reader took, and how many frames' values it gave.
pub data Reading { bytes: Size, frames: Size }

// Takes some of the input, and puts the values of the frames that it completes at the start of
// `values`. It only takes nothing if there's no input, or no room for the next frame's value.
pub fn Reader.read(edit self, input: [u8], edit values: [F32]) -> Reading {
  claim @format() == (old self).format()
    and result.bytes <= input.size
    and result.frames <= values.size
  claim old @held + result.bytes == result.frames * @format().frame_size() + @held
  claim if input.size > 0 and values.size > 0 { result.bytes > 0 }
  claim if result.frames > 0 { result.bytes > 0 }

  // Every byte that it has been given is either in one of those frames, or kept.
  claim reads_as(@format(), (old self).kept() + input[..result.bytes], values[..result.frames])
  claim @kept()
    == ((old self).kept() + input[..result.bytes])[result.frames * @format().frame_size()..]

  frame_size = @format().frame_size()
  missing = frame_size - @held
  if input.size < missing {
    @partial[@held..@held + input.size].copy_from(input)
    @held += input.size
    return Reading { bytes: input.size, frames: 0 }
  }

  if values.is_empty() { return Reading { bytes: 0, frames: 0 } }

  if @held > 0 {
    @partial[@held..frame_size].copy_from(input[..missing])
    @held = 0
    values[0] = value_of(@format(), @partial[..frame_size])
    return Reading { bytes: missing, frames: 1 }
  }

  frames = min(input.size / frame_size, values.size)
  decode(@format(), input[..frames * frame_size], edit values[..frames])
  Reading { bytes: frames * frame_size, frames }
}
