// What the calls of both kinds of stream have in common.

import ./dsp/chain { Progress }

// Says that a buffer is as it was from `used` on.
internal spec fn is_kept_past<T: Exact>(used: Int, buffer: [T], before: [T]) -> Bool {
  0 <= used <= buffer.size == before.size and identical(buffer[used..], before[used..])
}

// Says that a call added what it reported to the totals.
internal spec fn is_sum(total: Progress, before: Progress, step: Progress) -> Bool {
  total.consumed == before.consumed + step.consumed
    and total.produced == before.produced + step.produced
    and total.clamped == before.clamped + step.clamped
}
