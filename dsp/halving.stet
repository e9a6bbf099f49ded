// Halves the sample rate, any number of times, with a half-band filter. Every other tap of such a
// filter is zero and the rest are symmetric, so this is the cheapest way to lose a lot of rate.
//
// The filter passes the lowest sixth of its input rate, and takes 110 dB off all that would alias
// into that band. So a rate may be halved if the half is at least 1.5 times the final rate.

part proofs/halving

import ./lowpass { Lowpass }
import ./model { Signal, half_band, halved_value, outer_pairs }
import ./silence { Margins, as_sound, group_size, is_all_silence, is_silent_at, margins_at }

// The most samples that are filtered at once.
pub const block_size = 512

// The taps on one side that aren't zero. The center's tap is a half.
const pairs = 12

// The input samples that one output is worked out from.
const window_size = 4 * pairs - 1

// How many input samples each stage has to remember.
pub const stage_history = window_size - 1

// A stage's output is late by this many of its own samples.
const stage_delay = pairs - 1

pub const taps: [F32; pairs] = design_taps()

// Returns the taps from the outermost inward.
fn design_taps() -> [F32; pairs] {
  radius = F64(2 * pairs - 1)
  var side = [F32(0); 2 * pairs]
  Lowpass { cutoff: 0.25, radius, beta: 12.0 }.sample(-radius, edit side)

  var result = [F32(0); pairs]
  for i in 0..pairs { result[i] = side[2 * i] }
  result
}

// Rates have 32 bits, so no more halvings than this can be of use.
pub type Count = Int where 0 <= it <= 31

// Stages in a row, each of which gives an output for every second sample that it gets.
pub type Cascade {
  pub readonly stages: Count,
  // The input samples since the cascade's last output. It's a binary counter, with a bit for each
  // stage that says whether it has had the first sample of a pair.
  pub readonly pending: Int,
} where 0 <= pending < 1 << stages

// The stages' delays add up to a fraction of an output sample short of `2 * stage_delay`. Starting
// as if this many samples of silence had already gone in makes the total a whole number.
pub const lead_in = 2 * stage_delay

// The history has to start as silence.
pub fn Cascade.new(stages: Count) -> Cascade {
  Cascade { stages, pending: lead_in % (1 << stages) }
}

// Returns how many outputs come before the one that's at the instant of the first input.
pub fn delay(stages: Count) -> Int { lead_in - lead_in / (1 << stages) }

// Replaces the start of `block` with the cascade's outputs, and returns how many there are.
pub fn Cascade.run(edit self, edit history: [F32], edit block: [F32]) -> Size {
  require history.size >= @stages * stage_history, block.size <= block_size
  claim @stages == old @stages and result <= block.size
  claim identical(history[@stages * stage_history..], (old history)[@stages * stage_history..])

  // Every input is either part of an output or still pending.
  claim result * (1 << @stages) + @pending == old @pending + block.size

  claim every place: Place {
    if (old self).has_reached(place, old history) and place.signal.has(old block, place.next) {
      @has_reached(place.after(block.size), history)
        and identical(place.after(block.size).down(@stages), place.down(@stages).after(result))
        and place.down(@stages).signal.has(block[..result], place.down(@stages).next)
    }
  }

  var size = block.size, counter = @pending
  @pending = (@pending + size) % (1 << @stages)

  spec var factor = 1

  // The first stage's history is the last, so that `end_first_stage` needn't move the others.
  for stage in reverse 0..@stages {
    invariant size <= block.size and counter >= 0 and factor == 1 << (@stages - stage)
    invariant counter + size == (old @pending + block.size) / factor
    invariant identical(history[..stage * stage_history], (old history)[..stage * stage_history])
    invariant every place: Place {
      if (old self).has_reached(place, old history) and place.signal.has(old block, place.next) {
        here = place.down(@stages - stage)
        end = place.after(block.size)
        counter == (here.next + lead_in).floor_mod(1 << stage)
          and identical(end.down(@stages - stage), here.after(size))
          and here.signal.has(block[..size], here.next)
          and every done in stage..@stages { end.down(@stages - 1 - done).is_after(history, done) }
      }
    }

    at = stage * stage_history
    size = halve(edit history[at..at + stage_history], counter % 2, edit block[..size])
    counter /= 2
    spec factor *= 2
  }

  size
}

// Ends the input of the first stage, and takes it off the cascade, whose input is then at half the
// rate. Puts what the stage still held at the start of `block`, and returns how much that is.
pub fn Cascade.end_first_stage(edit self, edit history: [F32], edit block: [F32]) -> Size {
  require @stages > 0, history.size >= @stages * stage_history, block.size == block_size
  claim @stages == old @stages - 1 and result <= block_size
  claim identical(
    history[old @stages * stage_history..],
    (old history)[old @stages * stage_history..],
  )

  // What it still held takes the rest of the cascade to the end of its own input.
  claim every place: Place {
    if (old self).has_reached(place, old history) and place.next == place.signal.end() {
      rest = place.halved()
      @has_reached(rest, history)
        and rest.signal.has(block[..result], rest.next)
        and rest.next + result == rest.signal.end()
        and identical(rest.down(@stages), place.down(old @stages))
    }
  }

  at = (@stages - 1) * stage_history
  block[..stage_history].fill(0.0)
  size = halve(edit history[at..at + stage_history], @pending % 2, edit block[..stage_history])
  self = Cascade { stages: @stages - 1, pending: @pending / 2 }
  size
}

// The most outputs that a stage gives for one block.
const max_outputs = block_size / 2

// The search for silence reads whole groups, up to two of them past the one where a window starts.
const searched_size = block_size + 2 * group_size

// A stage's history and a block, with room for that search from either of their first two samples.
const joined_size = 1 + searched_size

// Every second sample of those, as far as the last output's window.
const phase_size = max_outputs + 2 * pairs

// Runs one stage in place. `odd` is 1 if it has already had the first sample of a pair.
simd fn halve(edit history: [F32], odd: Int, edit block: [F32]) -> Size {
  require history.size == stage_history, 0 <= odd <= 1, block.size <= block_size
  spec input = old history + old block

  claim result == (block.size + odd) / 2
  claim identical(history, input[block.size..])
  claim every i in 0..result { identical(block[i], halved_value(window(input, odd, i))) }
  claim every place: Place {
    if place.signal.has(old history, place.next - stage_history)
        and place.signal.has(old block, place.next)
        and odd == place.next.floor_mod(2) {
      place.signal.has(history, place.next + block.size - stage_history)
        and place.halved().signal.has(block[..result], place.halved().next)
    }
  }

  // Most blocks have dwindled to nothing before the end of a long cascade.
  if block.is_empty() { return 0 }

  // In the middle of a pause, the block and the history are already what they'd become.
  size = (block.size + odd) / 2
  if is_all_silence(block) and is_all_silence(history) { return size }

  var joined = [F32(0); joined_size], filtered = [F32(0); phase_size]
  joined[..stage_history].copy_from(history)
  joined[stage_history..stage_history + block.size].copy_from(block)

  // Output i's window starts at 2 * i in this, and in the `input` of each function below.
  windows = joined[1 - odd..]
  filter(windows, size, edit filtered)
  pass_on(windows, size, edit filtered, edit block)

  // This comes last, since the processor stalls if it reads back what it has only just copied.
  history.copy_from(joined[block.size..block.size + stage_history])
  size
}

// The outputs that are worked out side by side.
const lanes = 32

// Puts the filter's first `size` values at the start of `sides`, which it uses as scratch space.
inline fn filter(input: [F32], size: Size, edit sides: [F32]) {
  require size <= max_outputs, input.size >= searched_size, sides.size == phase_size
  claim every i in 0..size { identical(sides[i], half_band(window_of(input, i))) }

  var centers = [F32(0); phase_size]
  split_phases(input, size + 2 * pairs - 1, edit sides, edit centers)

  // The last row may run past `size`, so that every output is worked out by the same code. Each
  // row's outputs replace the sides that no later row needs.
  for row in 0..size.ceil_div(lanes) {
    invariant every i in 0..min(row * lanes, size) {
      identical(sides[i], half_band(window_of(input, i)))
    }

    invariant every i in row * lanes..size + 2 * pairs - 1 { identical(sides[i], input[2 * i]) }

    at = row * lanes
    var sums = [F32(0); lanes]
    for t in 0..pairs {
      invariant every k in 0..min(lanes, size - at) {
        identical(sums[k], outer_pairs(window_of(input, at + k), t))
      }

      for k in 0..lanes {
        sums[k] += taps[t] * (sides[at + t + k] + sides[at + 2 * pairs - 1 - t + k])
      }
    }

    for k in 0..lanes { sides[at + k] = sums[k] + 0.5 * centers[at + pairs - 1 + k] }
  }
}

// Deals the input into the filter's two phases. One meets all the pairs of taps, and one just the
// center.
inline fn split_phases(input: [F32], count: Size, edit sides: [F32], edit centers: [F32]) {
  require 2 * count <= input.size, count <= sides.size, count <= centers.size
  claim every i in 0..count {
    identical(sides[i], input[2 * i]) and identical(centers[i], input[2 * i + 1])
  }

  for i in 0..count {
    sides[i] = input[2 * i]
    centers[i] = input[2 * i + 1]
  }
}

// Writes the first `size` of the filter's values to the output, each as silence or as sound.
inline fn pass_on(input: [F32], size: Size, edit values: [F32], edit output: [F32]) {
  require size <= max_outputs <= values.size, size <= output.size, input.size >= searched_size
  proved require every i in 0..size { identical(values[i], half_band(window_of(input, i))) }
  claim every i in 0..size { identical(output[i], halved_value(window_of(input, i))) } by {
    if is_silent_at(input, 2 * i, window_size) { model.silence_stays_silent(window_of(input, i)) }
  }

  // Only a zero can be silence. Sound seldom gives one, so most blocks are spared the search.
  zeros = copy_counting_zeros(values, size, edit output)
  if zeros > 0 {
    tell_silence_from_sound(input, size, edit values)
    output[..size].copy_from(values[..size])
  }
}

inline fn copy_counting_zeros(values: [F32], size: Size, edit output: [F32]) -> u32 {
  require size <= max_outputs <= values.size, size <= output.size
  claim every i in 0..size { identical(output[i], values[i]) }
  claim if result == 0 {
    every i in 0..size { values[i] != 0.0 }
  }

  var zeros: u32 = 0
  for i in 0..size {
    output[i] = values[i]
    zeros += u32(Int(values[i] == 0.0))
  }

  zeros
}

// The outputs whose windows start in one group of the input. Each of those windows runs on into the
// next group, and ends there or in the one after.
const group_outputs = group_size / 2

// Makes each of the first `size` outputs silence if its whole window is, and otherwise sound.
// This goes by whole groups, and so may run past `size`.
inline fn tell_silence_from_sound(input: [F32], size: Size, edit output: [F32]) {
  require size <= max_outputs <= output.size, input.size >= searched_size
  claim every i in 0..size {
    identical(
      output[i],
      if is_silent_at(input, 2 * i, window_size) { 0.0 } else { as_sound((old output)[i]) },
    )
  }

  groups = size.ceil_div(group_outputs)
  var margins = [Margins { leading: 0, trailing: 0 }; searched_size / group_size]
  for group in 0..groups + 2 { margins[group] = margins_at(input, group * group_size) }

  for group in 0..groups {
    // This is the pause around the group's end, counted from the group's start.
    next = margins[group + 1].leading
    start = group_size - margins[group].trailing
    end = group_size + next + i32(Int(next == group_size)) * margins[group + 2].leading

    at = group * group_outputs
    var row = [F32(0); group_outputs]
    for k in 0..group_outputs { row[k] = output[at + k] }
    for k in 0..group_outputs {
      is_silent = (start <= i32(2 * k)) & (i32(2 * k + stage_history) < end)
      row[k] = if is_silent { 0.0 } else { as_sound(row[k]) }
    }

    for k in 0..group_outputs { output[at + k] = row[k] }
  }
}
