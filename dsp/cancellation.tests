import random
import ./decoding { decoded }
import ./raw_bytes { float_bytes }
import ./silence { is_silence }

type Exponent = Int where 0 <= it <= 130
type Pairs = Int where 1 <= it <= 3

test "floats are silence exactly if they cancel, whatever their sizes and their order" (
  drawn: [(Exponent, u32); 4],
  pairs: Pairs,
  seed: Int,
) {
  floats =
    drawn.map(((exponent, bits)) => F32.from_bits(u32(exponent << 23) | (bits & 0x807f_ffff)))
  extra = each(F32(0), F32.from_bits(1), floats[3])
  var frame = floats[..pairs].flat_map(float => [float, -float].list()) + [extra]
  var rng = random.new(seed)
  rng.shuffle(edit frame)
  expect is_silence(decoded(:float_32, frame.size, float_bytes(frame))[0]) == (extra == 0.0)
}

test "floats can cancel without being in pairs, at any size" {
  unit = F32.from_bits(1).ldexp(each(0..=128))
  (last, is_silent) = each((2.0, true), (1.0, false), (3.0, false))
  frame = [16.0, 16_777_213.0 * unit, F32(last) * unit, -16_777_215.0 * unit, -F32.infinity()]
  expect is_silence(decoded(:float_32, 5, float_bytes(frame))[0]) == is_silent
}
