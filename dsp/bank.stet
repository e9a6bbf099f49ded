// A polyphase filter bank, which works out a signal at any instant between two of its samples.
//
// To change a rate by up/down, the outputs have to fall on `up` different phases between one input
// and the next. An exact bank's table has a row of taps for each. But `up` may be in the billions,
// so an interpolated bank has only a few rows, and fits a cubic through the nearest four. That's
// just as clean, for four times the arithmetic.

import ./lowpass { Lowpass }
import ./quality { Recipe, Segments }

// One side of a ratio of rates.
pub type Term = Int where 1 <= it < 1 << 32

// The halving stages leave a bank less than this to divide the rate by, which keeps its rows short.
pub const ratio_limit = 3

// The taps that are multiplied side by side. A row is a whole number of these.
const lanes = 16

pub type Taps = Int where 48 <= it <= 144 * ratio_limit and it % lanes == 0

// The most floats that an interpolated bank's table takes.
pub const max_interpolated_size = 7168

pub type Phases = exact | interpolated(Segments)

pub type Bank {
  pub readonly up: Term,
  pub readonly down: Term,
  pub readonly taps: Taps,
  pub readonly phases: Phases,
} where down < ratio_limit * up

pub fn Bank.exact(up: Term, down: Term, recipe: Recipe) -> Bank {
  require down < ratio_limit * up
  claim result.up == up and result.down == down

  // The span is in samples of the lower rate, and the taps are at the input's.
  taps = (recipe.span * max(up, down)).ceil_div(up).round_up(lanes)
  Bank { up, down, taps, phases: :exact }
}

pub fn Bank.interpolated(up: Term, down: Term, recipe: Recipe) -> Bank {
  require down < ratio_limit * up
  claim result.up == up and result.down == down
  claim result.table_size() <= max_interpolated_size

  // As the rate goes down the filter gets longer and smoother, so it needs fewer segments.
  segments = (recipe.segments * min(up, down)).ceil_div(down)
  exact = Bank.exact(up, down, recipe)
  prove (segments - 1) * down <= 32 * min(up, down)
  prove (exact.taps - lanes) * up <= 144 * max(up, down)
  prove (segments - 1) * (exact.taps - lanes) <= 32 * 144
  Bank { ..exact, phases: :interpolated(segments) }
}

fn Bank.rows(self) -> Term {
  match @phases {
    :exact => @up
    // There's a row at each end of each segment, and one more on each side.
    :interpolated(segments) => segments + 3
  }
}

// Returns how far after the window's center a row works out the signal, in samples.
fn Bank.offset_of(self, row: Int) -> F64 {
  match @phases {
    :exact => F64(row) / F64(@up)
    :interpolated(segments) => (F64(row) - 1.0) / F64(segments)
  }
}

// Returns how many floats the table takes.
pub fn Bank.table_size(self) -> Size { @rows() * @taps }

// Returns the place in a window of the sample that phase 0 falls on.
pub fn Bank.center(self) -> Int { @taps / 2 - 1 }

pub fn Bank.design(self, recipe: Recipe, edit table: [F32]) {
  require table.size == @table_size()

  // The cutoff is halfway between the last tone that's kept and the first that's removed.
  band = 0.5 * F64(min(@up, @down)) / F64(@down)
  lowpass = Lowpass {
    cutoff: band * (1.0 + recipe.kept) / 2.0,
    radius: F64(@taps / 2),
    beta: recipe.beta,
  }

  for row in 0..@rows() {
    instant = F64(@center()) + @offset_of(row)
    lowpass.sample(-instant, edit table[row * @taps..(row + 1) * @taps])
  }
}

// Returns the filtered signal at `phase / up` of a sample after the window's center.
pub inline fn Bank.value_at(self, table: [F32], window: [F32], phase: Int) -> F32 {
  require table.size == @table_size(), window.size == @taps, 0 <= phase < @up

  // The model calls this too, and the claims about it suppose that the call returns.
  claim never panics
  claim terminates

  match @phases {
    :exact => dot(table[phase * @taps..(phase + 1) * @taps], window)
    :interpolated(segments) => {
      segment = phase * segments / @up
      fraction = F32(phase * segments % @up) / F32(@up)
      blended_dot(table[segment * @taps..(segment + 4) * @taps], cubic_weights(fraction), window)
    }
  }
}

// Returns the weights that give the cubic through points at -1, 0, 1 and 2, at x.
inline fn cubic_weights(x: F32) -> [F32; 4] {
  outer = x * (x - 1.0) * (1.0 / 6.0)
  inner = (x + 1.0) * (x - 2.0) * 0.5
  [outer * (2.0 - x), inner * (x - 1.0), -inner * x, outer * (x + 1.0)]
}

// Returns the weighted sum of four rows' dot products.
inline fn blended_dot(rows: [F32], weights: [F32; 4], window: [F32]) -> F32 {
  require rows.size == 4 * window.size

  var sums = [[F32(0); lanes]; 4]
  for group in 0..window.size / lanes {
    at = group * lanes
    for row in 0..4 {
      for k in 0..lanes {
        sums[row][k] += rows[row * window.size + at + k] * window[at + k]
      }
    }
  }

  var blend = [F32(0); lanes]
  for row in 0..4 {
    for k in 0..lanes { blend[k] += weights[row] * sums[row][k] }
  }

  total(blend)
}

// The order of the additions is fixed, so the result is the same on every processor.
inline fn dot(row: [F32], window: [F32]) -> F32 {
  require row.size == window.size

  var sums = [F32(0); lanes]
  for group in 0..window.size / lanes {
    for k in 0..lanes {
      sums[k] += row[group * lanes + k] * window[group * lanes + k]
    }
  }

  total(sums)
}

inline fn total(sums: [F32; lanes]) -> F32 {
  var eight = [F32(0); 8], four = [F32(0); 4]
  for k in 0..8 { eight[k] = sums[k] + sums[k + 8] }
  for k in 0..4 { four[k] = eight[k] + eight[k + 4] }
  (four[0] + four[2]) + (four[1] + four[3])
}
