// What a whole recording converts to. The claims on a Stream are in these terms. They depend on
// just the recording, the plan and its filters, and so not on how anything is cut into buffers.

import ./dsp/model { Signal }
import ./dsp/pcm
import ./mark { mark_size }
import ./plan { Plan }

// The samples are in 16-bit steps, but they needn't be whole numbers, or in range.
pub spec data Recording { samples: List<F32> }

// Says that these are the recording's samples from number `first` on.
pub spec fn Recording.has<Sample: Number>(self, first: Int, samples: [Sample]) -> Bool {
  0 <= first <= @samples.size - samples.size
    and every i in 0..samples.size { identical(@samples[first + i], F32(samples[i])) }
}

// Returns the filters' value for output number `n`, before it's dithered, rounded or clamped.
pub spec fn Recording.value(self, plan: Plan, workspace: [F32], n: Int) -> F32 {
  require workspace.size >= plan.workspace_size(), n >= 0

  route = plan.route else return @samples.get(n) else 0.0
  signal = Signal { samples: @samples, halvings: route.halvings }
  signal.filtered(route.bank, workspace[mark_size..plan.workspace_size()], n)
}

// Returns output number `n`.
pub spec fn Recording.output(self, plan: Plan, workspace: [F32], n: Int) -> Int {
  require workspace.size >= plan.workspace_size(), n >= 0

  value = @value(plan, workspace, n)
  if plan.route is none { pcm.unfiltered_sample_of(value, n) } else { pcm.sample_of(value, n) }
}

// Returns how many of the first `count` outputs are clamped.
pub spec fn Recording.clamped(self, plan: Plan, workspace: [F32], count: Int) -> Int {
  require workspace.size >= plan.workspace_size()

  route = plan.route else return @clamped_unfiltered(count)
  signal = Signal { samples: @samples, halvings: route.halvings }
  signal.clamped(route.bank, workspace[mark_size..plan.workspace_size()], count)
}

pub spec fn Recording.clamped_unfiltered(self, count: Int) -> Int {
  if count <= 0 { return 0 }
  n = count - 1
  @clamped_unfiltered(n) + Int(pcm.is_clamped_unfiltered(@samples.get(n) else 0.0, n))
}

// Says that these are the outputs from number `first` on, and how many of them are clamped.
pub spec fn Recording.gives(
  self,
  plan: Plan,
  workspace: [F32],
  first: Int,
  samples: [i16],
  clamped: Int,
) -> Bool {
  workspace.size >= plan.workspace_size()
    and first >= 0
    and clamped
      == @clamped(plan, workspace, first + samples.size) - @clamped(plan, workspace, first)
    and every i in 0..samples.size { samples[i] == @output(plan, workspace, first + i) }
}

// A loud peak never wraps around, and is always counted. Any other value keeps its level.
pub proof fn peaks_are_clamped_and_counted(
  recording: Recording,
  plan: Plan,
  workspace: [F32],
  n: Int,
) {
  require workspace.size >= plan.workspace_size(), n >= 0

  spec value = recording.value(plan, workspace, n)
  spec sample = recording.output(plan, workspace, n)
  spec counted = recording.clamped(plan, workspace, n + 1) - recording.clamped(plan, workspace, n)
  claim if value >= 32_769.0 { sample == 32_767 and counted == 1 }
  claim if value <= -32_770.0 { sample == -32_768 and counted == 1 }
  claim if -32_770.0 < value < 32_769.0 { (F64(sample) - F64(value)).abs() <= 3.0 }
  claim if -32_766.0 <= value <= 32_765.0 { counted == 0 }
  claim counted == 0 or (counted == 1 and sample is -32_768 | 32_767)
}

// Counts the clamped ones among some values that aren't filtered.
pub proof fn unfiltered_block_is_counted(
  recording: Recording,
  first: Int,
  values: [F32],
  size: Int,
) {
  require recording.has(first, values), 0 <= size <= values.size
  decreases size
  claim range_list(0, size).count(i => pcm.is_clamped_unfiltered(values[i], first + i))
    == recording.clamped_unfiltered(first + size) - recording.clamped_unfiltered(first)

  if size > 0 {
    unfiltered_block_is_counted(recording, first, values, size - 1)
  }
}
