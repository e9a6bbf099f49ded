// What a conversion has to give, worked out from the whole recording, one sample at a time. There
// are no blocks, buffers or delays here, so code that's proved to match this can't depend on them.
// None of it is built.

part proofs/model

import ./bank { Bank }
import ./halving { taps }
import ./pcm
import ./silence { as_sound, is_silent_at }

// A recording, after its rate has been halved some number of times.
pub spec data Signal { samples: List<F32>, halvings: Int = 0 } where halvings >= 0

// Returns a sample of the signal. Sample 0 is at the instant of the recording's first, and there's
// silence before and after the recording.
pub spec fn Signal.at(self, index: Int) -> F32 {
  opaque

  decreases @halvings

  if @halvings == 0 { return @samples.get(index) else 0.0 }
  faster = @doubled()
  halved_value(range_list(2 * index - 23, 2 * index + 24).map(i => faster.at(i)))
}

// Returns the signal that this one is halved from.
pub spec fn Signal.doubled(self) -> Signal {
  require @halvings > 0

  Signal { ..self, halvings: @halvings - 1 }
}

pub spec fn Signal.halved(self, times: Int) -> Signal {
  require times >= 0

  Signal { ..self, halvings: @halvings + times }
}

// Says that these values are the signal's, from sample `from` on.
pub spec fn Signal.has(self, values: [F32], from: Int) -> Bool {
  every i in 0..values.size { identical(values[i], @at(from + i)) }
}

// Says that samples `first` to `last` are all silence.
pub spec fn Signal.is_silent(self, first: Int, last: Int) -> Bool {
  every i in first..=last { identical(@at(i), F32(0)) }
}

// Returns output number `n` of a bank, which is the signal at exactly n * down / up of its samples.
pub spec fn Signal.filtered(self, bank: Bank, table: [F32], n: Int) -> F32 {
  opaque

  require table.size == bank.table_size(), n >= 0

  from = n * bank.down / bank.up - bank.center()
  window = range_list(from, from + bank.taps).map(i => @at(i))
  silence_or_sound(bank.value_at(table, window, n * bank.down % bank.up), window)
}

// Returns what's passed on for a filter's value. That's plus zero, which is silence, exactly if the
// whole window is. Otherwise it's the same number.
pub spec fn silence_or_sound(value: F32, window: [F32]) -> F32 {
  opaque

  if every sample in window { identical(sample, F32(0)) } { return 0.0 }
  if value == 0.0 { -0.0 } else { value }
}

// Returns how many of a bank's first `count` outputs are clamped.
pub spec fn Signal.clamped(self, bank: Bank, table: [F32], count: Int) -> Int {
  require table.size == bank.table_size()

  if count <= 0 { return 0 }
  n = count - 1
  @clamped(bank, table, n) + Int(pcm.is_clamped(@filtered(bank, table, n), n))
}

// Says that these are a bank's samples from number `first` on, and how many of them are clamped.
pub spec fn Signal.gives(
  self,
  bank: Bank,
  table: [F32],
  first: Int,
  samples: [i16],
  clamped: Int,
) -> Bool {
  table.size == bank.table_size()
    and first >= 0
    and clamped == @clamped(bank, table, first + samples.size) - @clamped(bank, table, first)
    and every i in 0..samples.size {
      samples[i] == pcm.sample_of(@filtered(bank, table, first + i), first + i)
    }
}

// Returns a halving's output for a window.
pub spec fn halved_value(window: [F32]) -> F32 {
  opaque

  require window.size == 47

  silence_or_sound(half_band(window), window)
}

// Returns the half-band filter's value at the center of a window, which is its sample 23.
pub spec fn half_band(window: [F32]) -> F32 {
  opaque

  require window.size == 47

  outer_pairs(window, 12) + 0.5 * window[23]
}

// Adds up the outermost `count` pairs of samples, each times its tap. Floats round, so the order of
// the additions is part of the answer.
pub spec fn outer_pairs(window: [F32], count: Int) -> F32 {
  require window.size == 47, count <= 12

  if count <= 0 { return 0.0 }
  pair = count - 1
  outer_pairs(window, pair) + taps[pair] * (window[2 * pair] + window[46 - 2 * pair])
}
