// Says whether a frame's floats cancel exactly, and so are silence.
//
// A sum of three or more floats can lose a faint one beside loud ones that cancel. Nobody can hear
// the error, but it mustn't decide what's silence. Adding them exactly is slow, so that's only done
// if their ordinary sum is near to zero, and one of them is faint enough to have been rounded.

import ./encoding { Encoding, Format, max_channels, max_frame_size }
import ./silence { as_sound }

// Each of up to seven additions is off by at most 2^-53 of the channels' sizes, which is under
// 1e-15 in all. So a sum that's at least this share of the sizes can't be a rounded zero.
const doubtful_share = 1e-14

// Returns true if rounding may have decided whether the sum of a frame's channels is zero. `sizes`
// is the sum of their absolute values.
pub inline fn is_in_doubt(format: Format, sum: F64, sizes: F64) -> Bool {
  can_round = format.input is :float_32 and format.channels > 2
  can_round and sum.abs() < doubtful_share * sizes
}

// Takes the mean of a frame that's in doubt, and returns it as silence exactly if the floats
// cancel.
pub inline fn settled(mean: F32, frame: [u8]) -> F32 {
  require frame.size <= max_frame_size

  if not has_faint_float(frame) { return mean }
  if cancels(frame) { 0.0 } else { as_sound(mean) }
}

// These are the bits of the float 2^-22. From there up, a float is a multiple of 2^-45, so a
// frame's sum, which is at most 2^7, fits the 53 bits of an F64.
const faint_limit_bits = (127 - 22) << 23

const all_but_sign = 0x7fff_ffff

// Returns true if a frame has a float that's under that limit, and isn't zero. Without one, its sum
// is exact.
inline fn has_faint_float(frame: [u8]) -> Bool {
  for i in 0..frame.size / 4 {
    if 0 < (frame.load_le32(4 * i) & all_but_sign) < faint_limit_bits { return true }
  }

  false
}

const digit_base = F64(1 << 30)

// Returns true if a frame of floats adds up to exactly zero. It adds them one digit at a time, from
// the highest, and the digits are short enough that nothing is rounded.
fn cancels(frame: [u8]) -> Bool {
  require frame.size <= max_frame_size

  channels = frame.size / 4
  var rests = [0.0; max_channels], total = 0.0
  for i in 0..channels { rests[i] = Encoding.float_32.value_at(frame, 4 * i) }

  // The faintest value is 2^-134, which five digits reach.
  for _ in 0..5 {
    if rests.all(rest => rest == 0.0) { break }
    total *= digit_base
    for edit rest in rests {
      digit = (rest * digit_base).trunc()
      rest = rest * digit_base - digit
      total += digit
    }

    // Each channel's rest is less than 1, so they can't make up for this much.
    if total.abs() >= F64(max_channels) { return false }
  }

  total == 0.0
}
