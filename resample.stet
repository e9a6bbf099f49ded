// Converts 16-bit mono audio between any two whole-number sample rates, in buffers that the caller
// provides. Make a Plan for a pair of rates, and then a Stream for each recording.

import ./dsp/chain { Chain, Progress }
import ./plan { Plan, Refusal }

// One recording on its way through a plan. Pass each call the plan's workspace, and the history
// that the stream was started with.
pub type Stream {
  plan: Plan,
  // This is none if the plan just copies.
  chain: Chain?,
  totals: Progress = Progress {},
  has_ended: Bool = false,
}

// Starts a recording. The history needn't be cleared, and is the stream's until its last call.
export fn Stream.new(plan: Plan, edit history: [F32]) -> Stream fails Refusal {
  if history.size < plan.history_size() { fail :history_too_small(plan.history_size()) }

  route = plan.route else return Stream { plan, chain: none }
  Stream { plan, chain: Chain.new(route, edit history) }
}

// Converts the next part of the recording. If the output comes back full, call again with the input
// that wasn't consumed, even if that's none. Otherwise all of it was consumed.
export fn Stream.convert(
  edit self,
  workspace: [F32],
  edit history: [F32],
  input: [i16],
  edit output: [i16],
) -> Progress fails Refusal {
  if @has_ended { fail :already_ended }
  check_buffers(@plan, workspace, history)

  progress = if edit @chain is some(chain) {
    chain.convert(workspace, edit history, input, edit output)
  } else {
    pass_through(input, edit output)
  }

  @count(progress)
  progress
}

// Ends the recording, and writes the samples that the filters were still holding. If the output
// comes back full, call again. In all, n samples in give n * output_rate / input_rate out, rounded
// up.
export fn Stream.finish(
  edit self,
  workspace: [F32],
  edit history: [F32],
  edit output: [i16],
) -> Progress fails Refusal {
  check_buffers(@plan, workspace, history)

  @has_ended = true
  size = Int(min(@owed(), output.size))
  edit chain = @chain else return Progress {}
  progress = chain.drain(workspace, edit history, edit output[..size])
  @count(progress)
  progress
}

// Returns how many more outputs it takes to last as long as the input so far.
fn Stream.owed(self) -> i128 {
  scaled = i128(@totals.consumed) * @plan.output_rate
  (scaled + @plan.input_rate - 1) / @plan.input_rate - @totals.produced
}

// Returns the counts of all the stream's calls so far, added up.
export fn Stream.totals(self) -> Progress { @totals }

fn check_buffers(plan: Plan, workspace: [F32], history: [F32]) fails Refusal {
  if workspace.size < plan.workspace_size() { fail :workspace_too_small(plan.workspace_size()) }
  if history.size < plan.history_size() { fail :history_too_small(plan.history_size()) }
}

// Nothing is rounded, so there's nothing to dither.
fn pass_through(input: [i16], edit output: [i16]) -> Progress {
  size = min(input.size, output.size)
  output[..size].copy_from(input[..size])
  Progress { consumed: size, produced: size }
}

fn Stream.count(edit self, progress: Progress) {
  @totals.consumed += progress.consumed
  @totals.produced += progress.produced
  @totals.clamped += progress.clamped
}
