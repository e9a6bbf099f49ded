// What the proofs need to know about the model.

part of model

// The first sample that the recording has any effect on. Each halving rings before it.
pub spec fn Signal.start(self) -> Int {
  decreases @halvings

  if @halvings == 0 { 0 } else { (@doubled().start() - 22).floor_div(2) }
}

// And the first one after it has stopped ringing.
pub spec fn Signal.end(self) -> Int {
  decreases @halvings

  if @halvings == 0 { @samples.size } else { (@doubled().end() + 24).floor_div(2) }
}

pub proof fn is_silent_outside(signal: Signal, index: Int) {
  require index < signal.start() or index >= signal.end()
  decreases signal.halvings

  about signal.at(index)
  claim identical(signal.at(index), F32(0))

  if signal.halvings > 0 {
    prove every i in 2 * index - 23..2 * index + 24 {
      identical(signal.doubled().at(i), F32(0))
    } by {
      is_silent_outside(signal.doubled(), i)
    }
  }
}

// The zero that comes out has the same sign too, so it's just what a cleared history holds.
pub proof fn silence_stays_silent(window: [F32]) {
  require window.size == 47, every value in window { identical(value, F32(0)) }
  claim identical(half_band(window), F32(0))

  prove every count in 0..=12 { identical(outer_pairs(window, count), F32(0)) } by { cases count }
  prove identical(window[23], F32(0))
  prove identical(outer_pairs(window, 12), F32(0))
  prove identical(0.5 * window[23], F32(0))
  prove identical(outer_pairs(window, 12) + 0.5 * window[23], F32(0))

  unfold half_band(window)
}

// Says what the code has to pass on for a window that starts partway through its values.
pub proof fn window_decides_silence(value: F32, values: [F32], start: Int, window: [F32]) {
  require 0 <= start <= values.size - window.size
  require identical(window, values[start..start + window.size])
  claim identical(
    silence_or_sound(value, window),
    if is_silent_at(values, start, window.size) { 0.0 } else { as_sound(value) },
  )
}

// A halving's outputs are silence exactly if all their windows are.
proof fn halving_keeps_silence(signal: Signal, first: Int, last: Int) {
  require signal.halvings > 0, first <= last
  decreases last - first

  spec faster = signal.doubled()
  claim signal.is_silent(first, last) == faster.is_silent(2 * first - 23, 2 * last + 23)

  spec window = range_list(2 * last - 23, 2 * last + 24).map(i => faster.at(i))
  prove identical(signal.at(last), silence_or_sound(half_band(window), window))
  signal_decides_silence(faster, 2 * last - 23, half_band(window), window)
  if first < last { halving_keeps_silence(signal, first, last - 1) }
}

proof fn signal_decides_silence(signal: Signal, from: Int, value: F32, window: [F32]) {
  require signal.has(window, from)
  claim identical(silence_or_sound(value, window), F32(0))
    == signal.is_silent(from, from + window.size - 1)
}

// Each halving reaches 23 of its own inputs further to each side.
proof fn halvings_keep_silence(signal: Signal, first: Int, last: Int) {
  require first <= last
  decreases signal.halvings

  spec factor = 1 << signal.halvings
  claim signal.is_silent(first, last) == Signal { samples: signal.samples }.is_silent(
    (first - 23) * factor + 23,
    (last + 23) * factor - 23,
  )

  if signal.halvings > 0 {
    halving_keeps_silence(signal, first, last)
    halvings_keep_silence(signal.doubled(), 2 * first - 23, 2 * last + 23)
  }
}

// So a bank's output is silence exactly if a whole stretch of the recording is.
pub proof fn filters_keep_silence(signal: Signal, bank: Bank, table: [F32], n: Int) {
  require table.size == bank.table_size(), n >= 0

  spec factor = 1 << signal.halvings
  spec from = n * bank.down / bank.up - bank.center()
  claim identical(signal.filtered(bank, table, n), F32(0))
    == Signal { samples: signal.samples }.is_silent(
      (from - 23) * factor + 23,
      (from + bank.taps + 22) * factor - 23,
    )

  spec window = range_list(from, from + bank.taps).map(i => signal.at(i))
  signal_decides_silence(
    signal,
    from,
    bank.value_at(table, window, n * bank.down % bank.up),
    window,
  )
  halvings_keep_silence(signal, from, from + bank.taps - 1)
}

// Counts a block's clamped samples from their values.
pub proof fn block_is_counted(
  signal: Signal,
  bank: Bank,
  table: [F32],
  first: Int,
  values: [F32],
  size: Int,
) {
  require table.size == bank.table_size(), first >= 0, 0 <= size <= values.size
  require every i in 0..values.size {
    identical(values[i], signal.filtered(bank, table, first + i))
  }

  decreases size
  claim range_list(0, size).count(i => pcm.is_clamped(values[i], first + i))
    == signal.clamped(bank, table, first + size) - signal.clamped(bank, table, first)

  if size > 0 {
    block_is_counted(signal, bank, table, first, values, size - 1)
  }
}
