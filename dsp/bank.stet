// A polyphase filter bank, which works out a signal at any instant between two of its samples.
//
// To change a rate by up/down, the outputs have to fall on `up` different phases between one input
// and the next. The bank's table has a row of taps for each.

import ./lowpass { Lowpass }
import ./quality { Recipe }

// One side of a ratio of rates.
pub type Term = Int where 1 <= it < 1 << 32

// The halving stages leave a bank less than this to divide the rate by, which keeps its rows short.
pub const ratio_limit = 3

// The taps that are multiplied side by side. A row is a whole number of these.
const lanes = 16

pub type Taps = Int where 48 <= it <= 144 * ratio_limit and it % lanes == 0

pub type Bank { pub readonly up: Term, pub readonly down: Term, pub readonly taps: Taps }
  where down < ratio_limit * up

pub fn Bank.exact(up: Term, down: Term, recipe: Recipe) -> Bank {
  require down < ratio_limit * up

  // The span is in samples of the lower rate, and the taps are at the input's.
  taps = (recipe.span * max(up, down)).ceil_div(up).round_up(lanes)
  Bank { up, down, taps }
}

// Returns how many floats the table takes.
pub fn Bank.table_size(self) -> Size { @up * @taps }

// Returns the place in a window of the sample that phase 0 falls on.
pub fn Bank.center(self) -> Int { @taps / 2 - 1 }

pub fn Bank.design(self, recipe: Recipe, edit table: [F32]) {
  require table.size == @table_size()

  // The cutoff is halfway between the last tone that's kept and the first that's removed.
  band = 0.5 * F64(min(@up, @down)) / F64(@down)
  lowpass = Lowpass {
    cutoff: band * (1.0 + recipe.kept) / 2.0,
    radius: F64(@taps / 2),
    beta: recipe.beta,
  }

  for row in 0..@up {
    instant = F64(@center()) + F64(row) / F64(@up)
    lowpass.sample(-instant, edit table[row * @taps..(row + 1) * @taps])
  }
}

// Returns the filtered signal at `phase / up` of a sample after the window's center.
pub inline fn Bank.value_at(self, table: [F32], window: [F32], phase: Int) -> F32 {
  require table.size == @table_size(), window.size == @taps, 0 <= phase < @up

  dot(table[phase * @taps..(phase + 1) * @taps], window)
}

// The order of the additions is fixed, so the result is the same on every processor.
inline fn dot(row: [F32], window: [F32]) -> F32 {
  require row.size == window.size

  var sums = [F32(0); lanes]
  for group in 0..window.size / lanes {
    for k in 0..lanes {
      sums[k] += row[group * lanes + k] * window[group * lanes + k]
    }
  }

  total(sums)
}

inline fn total(sums: [F32; lanes]) -> F32 {
  var eight = [F32(0); 8], four = [F32(0); 4]
  for k in 0..8 { eight[k] = sums[k] + sums[k + 8] }
  for k in 0..4 { four[k] = eight[k] + eight[k + 4] }
  (four[0] + four[2]) + (four[1] + four[3])
}
