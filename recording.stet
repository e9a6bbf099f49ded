// What a whole recording converts to. The claims on a Stream are in these terms. They depend on
// just the recording, the plan and its filters, and so not on how anything is cut into buffers.

import ./dsp/model { Signal }
import ./dsp/pcm
import ./dsp/unfiltered
import ./mark { mark_size }
import ./plan { Plan }

// The samples are in 16-bit steps, but they needn't be whole numbers, or in range. Plus zero is
// silence, and all else is sound (dsp/silence.stet).
pub spec data Recording { samples: List<F32> }

// Says that these are the recording's samples from number `first` on.
pub spec fn Recording.has<Sample: Number>(self, first: Int, samples: [Sample]) -> Bool {
  0 <= first <= @samples.size - samples.size
    and every i in 0..samples.size { identical(@samples[first + i], F32(samples[i])) }
}

// Returns the filters' value for output number `n`, before it's dithered, rounded or clamped.
pub spec fn Recording.value(self, plan: Plan, workspace: [F32], n: Int) -> F32 {
  require workspace.size >= plan.workspace_size(), n >= 0

  route = plan.route else return @samples.get(n) else 0.0
  signal = Signal { samples: @samples, halvings: route.halvings }
  signal.filtered(route.bank, workspace[mark_size..plan.workspace_size()], n)
}

// Returns output number `n`.
pub spec fn Recording.output(self, plan: Plan, workspace: [F32], n: Int) -> Int {
  require workspace.size >= plan.workspace_size(), n >= 0

  value = @value(plan, workspace, n)
  if plan.route is none { unfiltered.sample_of(value, n) } else { pcm.sample_of(value, n) }
}

// Returns how many of the first `count` outputs are clamped.
pub spec fn Recording.clamped(self, plan: Plan, workspace: [F32], count: Int) -> Int {
  require workspace.size >= plan.workspace_size()

  route = plan.route else return @clamped_unfiltered(count)
  signal = Signal { samples: @samples, halvings: route.halvings }
  signal.clamped(route.bank, workspace[mark_size..plan.workspace_size()], count)
}

pub spec fn Recording.clamped_unfiltered(self, count: Int) -> Int {
  if count <= 0 { return 0 }
  n = count - 1
  @clamped_unfiltered(n) + Int(unfiltered.is_clamped(@samples.get(n) else 0.0, n))
}

// Says that these are the outputs from number `first` on, and how many of them are clamped.
pub spec fn Recording.gives(
  self,
  plan: Plan,
  workspace: [F32],
  first: Int,
  samples: [i16],
  clamped: Int,
) -> Bool {
  workspace.size >= plan.workspace_size()
    and first >= 0
    and clamped
      == @clamped(plan, workspace, first + samples.size) - @clamped(plan, workspace, first)
    and every i in 0..samples.size { samples[i] == @output(plan, workspace, first + i) }
}

// A loud peak never wraps around, and is always counted. Any other value keeps its level.
pub proof fn peaks_are_clamped_and_counted(
  recording: Recording,
  plan: Plan,
  workspace: [F32],
  n: Int,
) {
  require workspace.size >= plan.workspace_size(), n >= 0

  spec value = recording.value(plan, workspace, n)
  spec sample = recording.output(plan, workspace, n)
  spec counted = recording.clamped(plan, workspace, n + 1) - recording.clamped(plan, workspace, n)
  claim if value >= 32_769.0 { sample == 32_767 and counted == 1 }
  claim if value <= -32_770.0 { sample == -32_768 and counted == 1 }
  claim if -32_770.0 < value < 32_769.0 { (F64(sample) - F64(value)).abs() <= 3.0 }
  claim if -32_766.0 <= value <= 32_765.0 { counted == 0 }
  claim counted == 0 or (counted == 1 and sample is -32_768 | 32_767)
}

// Says that the recording has a sample of this number, and that it isn't silence.
pub spec fn Recording.is_sound(self, at: Int) -> Bool {
  0 <= at < @samples.size and not identical(@samples[at], F32(0))
}

// Returns the first and the last input that the filters reach, for output number `n`.
spec fn reach(plan: Plan, n: Int) -> (Int, Int) {
  route = plan.route else return (n, n)
  factor = 1 << route.halvings
  middle = n * route.bank.down / route.bank.up
  half = route.bank.taps / 2
  ((middle - half - 22) * factor + 23, (middle + half + 23) * factor - 23)
}

// An output with no sound in its reach is 0, and isn't clamped. Any other has its dither, however
// faint the sound, and whatever the filters leave of it. Only a whole step or more can do without,
// at equal rates, where it needs no rounding.
pub proof fn only_pauses_are_silent(recording: Recording, plan: Plan, workspace: [F32], n: Int) {
  require workspace.size >= plan.workspace_size(), n >= 0

  spec sample = recording.output(plan, workspace, n)
  spec value = recording.value(plan, workspace, n)
  claim if every at in reach(plan, n).0..=reach(plan, n).1 { not recording.is_sound(at) } {
    sample == 0
      and recording.clamped(plan, workspace, n + 1) == recording.clamped(plan, workspace, n)
  } else {
    sample == pcm.dithered_sample_of(value, n)
      or (plan.route is none and unfiltered.is_whole_steps(value))
  }

  // The filtered rule and the unfiltered one each say which values go without dither.
  pcm.only_silence_is_undithered(value, n)
  unfiltered.only_silence_and_whole_steps_are_undithered(value, n)
  if plan.route is some(route) {
    spec signal = Signal { samples: recording.samples }
    spec table = workspace[mark_size..plan.workspace_size()]
    model.filters_keep_silence(signal.halved(route.halvings), route.bank, table, n)

    // The value is silence exactly if all of its reach is, and only silence has no dither.
    prove identical(value, F32(0)) == signal.is_silent(reach(plan, n).0, reach(plan, n).1)
  }
}

// Says that input number `at` is within this many samples of the lower rate of output number `n`.
spec fn is_within(samples: Int, plan: Plan, at: Int, n: Int) -> Bool {
  (at * plan.output_rate - n * plan.input_rate).abs()
    <= samples * max(plan.input_rate, plan.output_rate)
}

// The reach isn't so short that sound is muted, or so long that a pause never goes silent.
pub proof fn reach_is_bounded(plan: Plan, at: Int, n: Int) {
  require plan.route is not none, n >= 0

  spec is_reached = reach(plan, n).0 <= at <= reach(plan, n).1
  claim if is_within(7, plan, at, n) { is_reached }
  claim if is_reached { is_within(256, plan, at, n) }

  if plan.route is some(route) {
    spec bank = route.bank
    spec factor = 1 << route.halvings
    spec middle = n * bank.down / bank.up
    spec step = factor * plan.output_rate
    prove n * plan.input_rate * bank.up == n * bank.down * step
    prove middle * step <= n * plan.input_rate < (middle + 1) * step
    prove plan.input_rate < 3 * step
    prove plan.output_rate <= step <= max(plan.input_rate, plan.output_rate)
    prove (middle - 239) * factor <= reach(plan, n).0 <= (middle - 23) * factor
    prove (middle + 24) * factor <= reach(plan, n).1 <= (middle + 239) * factor
  }
}

// A recording that's all silence comes out as all silence, with nothing clamped.
pub proof fn silence_gives_silence(recording: Recording, plan: Plan, workspace: [F32], count: Int) {
  require workspace.size >= plan.workspace_size(), count >= 0
  require every sample in recording.samples { identical(sample, F32(0)) }
  decreases count
  claim every n in 0..count { recording.output(plan, workspace, n) == 0 }
  claim recording.clamped(plan, workspace, count) == 0

  if count > 0 {
    silence_gives_silence(recording, plan, workspace, count - 1)
    only_pauses_are_silent(recording, plan, workspace, count - 1)
  }
}

// Counts the clamped ones among some values that aren't filtered.
pub proof fn unfiltered_block_is_counted(
  recording: Recording,
  first: Int,
  values: [F32],
  size: Int,
) {
  require recording.has(first, values), 0 <= size <= values.size
  decreases size
  claim range_list(0, size).count(i => unfiltered.is_clamped(values[i], first + i))
    == recording.clamped_unfiltered(first + size) - recording.clamped_unfiltered(first)

  if size > 0 {
    unfiltered_block_is_counted(recording, first, values, size - 1)
  }
}
