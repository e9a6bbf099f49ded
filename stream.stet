// A stream that reads and writes 16-bit mono samples. A byte stream has one inside it, which it
// gives floats.

import ./calls { backlog_limit, check_call, is_keeping_up, is_kept_past, is_sum }
import ./dsp/chain { Chain, Progress, Route }
import ./dsp/halving { Place, block_size }
import ./dsp/model { Signal }
import ./dsp/tally
import ./dsp/unfiltered
import ./mark { Mark, mark_size }
import ./plan { Plan, Refusal }
import ./recording { Recording, unfiltered_block_is_counted }

// One recording on its way through a plan. Pass each call the plan's workspace, and the history
// as the stream's last call left it, or exact copies of them.
pub type Stream {
  pub readonly plan: Plan,
  // This is none if the plan just copies.
  chain: Chain?,
  totals: Progress = Progress {},
  pub readonly has_ended: Bool = false,
}
  // The output never lasts longer than the input, rounded up to a whole sample.
  claim @totals.produced <= @due()

  // One that was never made has taken nothing and given nothing.
  claim @plan.is_made() or (@totals == Progress {} and not @has_ended)

  // The chain is the plan's, and until the end, its position is exactly what the totals call for.
  claim if @chain is some(chain) {
    @plan.route is some(route)
      and chain.stage.bank == route.bank
      and chain.cascade.stages <= route.halvings
      and chain.stage.made == @totals.produced
      and (@has_ended or chain.is_at(route, @totals))
  } else {
    @plan.route is none and @totals.produced == @totals.consumed
  }

// How many outputs the input so far calls for.
internal spec fn Stream.due(self) -> Int {
  if not @plan.is_made() { return 0 }
  (@totals.consumed * @plan.output_rate).ceil_div(@plan.input_rate)
}

// Says that the stream and its history are as they should be, if what it has consumed is the start
// of this recording. Until the end, that's true of every recording that starts that way.
pub spec fn Stream.is_playing(self, recording: Recording, history: [F32]) -> Bool {
  chain = @chain else return true
  route = @plan.route else return false
  if history.size < mark_size { return false }

  signal = Signal { samples: recording.samples }
  if @has_ended {
    chain.has_passed(signal.halved(route.halvings), history[mark_size..])
  } else {
    chain.has_reached(Place { signal, next: @totals.consumed }, history[mark_size..])
  }
}

// Says that what a call produced and clamped is the latest of the recording's output.
pub spec fn Stream.gave(
  self,
  recording: Recording,
  workspace: [F32],
  output: [i16],
  progress: Progress,
) -> Bool {
  first = @totals.produced - progress.produced
  progress.produced <= output.size
    and recording.gives(@plan, workspace, first, output[..progress.produced], progress.clamped)
}

// Says that this stream accepts the history, and that any other Stream which needs one does so
// exactly if it has a like plan and the same totals.
spec fn Stream.owns(self, history: [F32]) -> Bool {
  @accepts(history) and every other: Stream {
    if @plan.route is not none and other.plan.route is not none {
      other.accepts(history) == (other.plan.is_like(@plan) and other.totals == @totals)
    }
  }
}

// The first thing that's wrong with a call's stream or buffers, if anything is.
spec fn Stream.fault(self, workspace: [F32], history: [F32]) -> Refusal? {
  if not @plan.is_made() { return :never_made }
  if workspace.size < @plan.workspace_size() { return :workspace_too_small(@plan.workspace_size()) }
  if history.size < @plan.history_size() { return :history_too_small(@plan.history_size()) }
  if not @plan.accepts(workspace) { return :wrong_workspace }
  if not @accepts(history) { return :wrong_history }
  none
}

// Starts a recording. The history needn't be cleared, and is the stream's until its last call.
export fn Stream.new(plan: Plan, edit history: [F32]) -> Stream fails Refusal {
  claim never allocates
  claim never panics
  claim succeeds == (plan.is_made() and history.size >= plan.history_size())
  claim (fails :never_made) == (not plan.is_made())
  claim is_kept_past(if succeeds { plan.history_size() } else { 0 }, history, old history)
  claim if fails and plan.is_made() {
    fails :history_too_small(least) and least == plan.history_size()
  }

  claim if succeeds {
    result.plan == plan and result.totals == Progress {} and not result.has_ended
  }

  claim if succeeds { result.owns(history) }
  claim every recording: Recording {
    if succeeds { result.is_playing(recording, history) }
  }

  if not plan.is_made() { fail :never_made }
  if history.size < plan.history_size() { fail :history_too_small(plan.history_size()) }

  route = plan.route else return Stream { plan, chain: none }
  stream = Stream { plan, chain: Chain.new(route, edit history[mark_size..]) }
  stream.mark(edit history)
  stream
}

// Converts the next part of the recording. If the output comes back full, call again with the input
// that wasn't consumed, even if that's none. Otherwise all of it was consumed. It can't work in
// place: an output or a history that overlaps another buffer aborts the process.
export fn Stream.convert(
  edit self,
  workspace: [F32],
  edit history: [F32],
  input: [i16],
  edit output: [i16],
) -> Progress fails Refusal {
  spec fault = (old self).fault(workspace, old history)
  claim never allocates
  claim never panics except [tally.add]
  claim succeeds == (not old @has_ended and fault is none)
  claim (fails :never_made) == (not @plan.is_made())
  claim if old @has_ended { fails :already_ended }
  claim if fails refusal { old @has_ended or fault == refusal }

  claim @plan == old @plan and @has_ended == old @has_ended
  claim if succeeds { @owns(history) }
  claim if fails {
    self == old self and identical(history, old history) and output == old output
  }

  claim if succeeds {
    is_sum(@totals, old @totals, result)
      and result.consumed <= input.size
      and result.produced <= output.size
  }

  claim if succeeds {
    is_kept_past(result.produced, output, old output)
      and is_kept_past(@plan.history_size(), history, old history)
  }

  // Given room, it takes all the input, and holds back less than 256 samples of the lower rate.
  claim if succeeds and result.produced < output.size {
    result.consumed == input.size and is_keeping_up(@plan, @totals.consumed, @totals.produced)
  }

  // Equal rates give the input back.
  claim if succeeds and @plan.route is none {
    output[..result.produced] == input[..result.consumed] and result.clamped == 0
  }

  // It gives the recording's next outputs, and counts the clamped ones, wherever it's cut.
  claim every recording: Recording {
    if succeeds
        and (old self).is_playing(recording, old history)
        and recording.has(old @totals.consumed, input[..result.consumed]) {
      @is_playing(recording, history) and @gave(recording, workspace, output, result)
    }
  }

  check_call(:convert, @plan, workspace, history, @has_ended, @accepts(history))

  progress = if @chain is none {
    @pass_through(input, edit output)
  } else {
    @filter(workspace, edit history, input, edit output)
  }

  @mark(edit history)
  progress
}

// Ends the recording, and writes the samples that the filters were still holding. If the output
// comes back full, call again. In all, n samples in give n * output_rate / input_rate out, rounded
// up.
export fn Stream.finish(
  edit self,
  workspace: [F32],
  edit history: [F32],
  edit output: [i16],
) -> Progress fails Refusal {
  spec fault = (old self).fault(workspace, old history)
  claim never allocates
  claim never panics except [tally.add]
  claim succeeds == (fault is none)
  claim (fails :never_made) == (not @plan.is_made())
  claim if fails refusal { fault == refusal }
  claim @plan == old @plan and (fails or @has_ended)
  claim if succeeds { @owns(history) }
  claim if fails {
    self == old self and identical(history, old history) and output == old output
  }

  claim if succeeds {
    is_sum(@totals, old @totals, result) and result.consumed == 0 and result.produced <= output.size
  }

  claim if succeeds {
    is_kept_past(result.produced, output, old output)
      and is_kept_past(@plan.history_size(), history, old history)
  }

  // Given room, it ends on exactly the count that the input calls for.
  claim if succeeds and result.produced < output.size { @totals.produced == @due() }

  // It gives the recording's next outputs, and counts the clamped ones, wherever it's cut.
  claim every recording: Recording {
    if succeeds
        and (old self).is_playing(recording, old history)
        and recording.samples.size == @totals.consumed {
      @is_playing(recording, history) and @gave(recording, workspace, output, result)
    }
  }

  check_call(:finish, @plan, workspace, history, @has_ended, @accepts(history))

  progress = @drain(workspace, edit history, edit output)
  @mark(edit history)
  progress
}

// Returns how many values `advance` can be given, if there's room for this many outputs.
internal fn Stream.appetite(self, room: Size) -> Size {
  chain = @chain else return min(room, block_size)
  if chain.stage.needs_input() { block_size } else { 0 }
}

// This is `convert` for a byte stream, which checks and marks the buffers itself. It takes all the
// values, which are in 16-bit steps.
internal fn Stream.advance(
  edit self,
  workspace: [F32],
  edit history: [F32],
  values: [F32],
  edit output: [i16],
) -> Progress {
  require workspace.size >= @plan.workspace_size(), history.size >= @plan.history_size()
  require @plan.is_made(), not @has_ended, values.size <= @appetite(output.size)
  claim @plan == old @plan and not @has_ended
  claim is_sum(@totals, old @totals, result)
  claim result.consumed == values.size and result.produced <= output.size
  claim is_kept_past(@plan.history_size(), history, old history)
  claim if (old self).appetite(output.size) == 0 and output.size > 0 { result.produced > 0 }
  claim if result.produced < output.size {
    is_keeping_up(@plan, @totals.consumed, @totals.produced)
  }

  claim every recording: Recording {
    if (old self).is_playing(recording, old history)
        and recording.has(old @totals.consumed, values) {
      @is_playing(recording, history) and @gave(recording, workspace, output, result)
    }
  }

  if @chain is not none { return @filter(workspace, edit history, values, edit output) }

  first = @totals.produced
  clamped = unfiltered.to_samples(values, first, edit output[..values.size])
  progress = Progress { consumed: values.size, produced: values.size, clamped }
  @totals.add(progress)
  prove every recording: Recording {
    if recording.has(first, values) { @gave(recording, workspace, output, progress) }
  } by {
    unfiltered_block_is_counted(recording, first, values, values.size)
  }

  progress
}

// Runs samples or floats through the chain, until it needs more of them or more room.
fn Stream.filter<Sample: Number>(
  edit self,
  workspace: [F32],
  edit history: [F32],
  input: [Sample],
  edit output: [i16],
) -> Progress {
  require workspace.size >= @plan.workspace_size(), history.size >= @plan.history_size()
  require @chain is not none, not @has_ended
  claim @plan == old @plan and not @has_ended
  claim is_sum(@totals, old @totals, result) and result.consumed <= input.size
  claim is_kept_past(result.produced, output, old output)
  claim is_kept_past(@plan.history_size(), history, old history)
  claim result.consumed >= min(input.size, (old self).appetite(output.size))
  claim if (old self).appetite(output.size) == 0 and output.size > 0 { result.produced > 0 }
  claim if result.produced < output.size {
    result.consumed == input.size and is_keeping_up(@plan, @totals.consumed, @totals.produced)
  }

  claim every recording: Recording {
    if (old self).is_playing(recording, old history)
        and recording.has(old @totals.consumed, input[..result.consumed]) {
      @is_playing(recording, history) and @gave(recording, workspace, output, result)
    }
  }

  edit running = @chain else never
  progress = running.convert(workspace[mark_size..], edit history[mark_size..], input, edit output)
  @totals.add(progress)
  proof if @plan.route is some(route) and @chain is some(chain) {
    backlog_is_bounded(@plan, route, chain, @totals)
    prove every recording: Recording {
      if (old self).is_playing(recording, old history)
          and recording.has(old @totals.consumed, input[..progress.consumed]) {
        signal = Signal { samples: recording.samples }
        Place { signal, next: old @totals.consumed }.is_before(input[..progress.consumed])
          and @is_playing(recording, history)
          and chain.gave(signal.halved(route.halvings), workspace[mark_size..], output, progress)
      }
    }
  }

  progress
}

// Copies samples at equal rates. Nothing is rounded, so there's nothing to dither.
fn Stream.pass_through(edit self, input: [i16], edit output: [i16]) -> Progress {
  require @plan.is_made(), @chain is none

  size = min(input.size, output.size)
  output[..size].copy_from(input[..size])
  progress = Progress { consumed: size, produced: size }
  @totals.add(progress)
  progress
}

// This is `finish`, without the checks and the mark.
internal fn Stream.drain(
  edit self,
  workspace: [F32],
  edit history: [F32],
  edit output: [i16],
) -> Progress {
  require workspace.size >= @plan.workspace_size(), history.size >= @plan.history_size()
  require @plan.is_made()
  claim @plan == old @plan and @has_ended
  claim is_sum(@totals, old @totals, result) and result.consumed == 0
  claim result.produced == min(output.size, (old self).due() - old @totals.produced)
  claim is_kept_past(result.produced, output, old output)
  claim is_kept_past(@plan.history_size(), history, old history)
  claim every recording: Recording {
    if (old self).is_playing(recording, old history)
        and recording.samples.size == @totals.consumed {
      @is_playing(recording, history) and @gave(recording, workspace, output, result)
    }
  }

  @has_ended = true
  size = Int(min(@owed(), output.size))
  edit chain = @chain else return Progress {}
  progress = chain.drain(workspace[mark_size..], edit history[mark_size..], edit output[..size])
  @totals.add(progress)
  progress
}

// Returns how many more outputs it takes to last as long as the input so far.
fn Stream.owed(self) -> i128 {
  require @plan.is_made()
  claim result == @due() - @totals.produced

  scaled = i128(@totals.consumed) * @plan.output_rate
  (scaled + @plan.input_rate - 1) / @plan.input_rate - @totals.produced
}

// Returns the counts of all the stream's calls so far, added up.
export fn Stream.totals(self) -> Progress {
  claim never allocates
  claim never panics

  @totals
}

// Returns true if the history has this stream's mark, or the stream doesn't use one.
pub fn Stream.accepts(self, history: [F32]) -> Bool {
  @plan.route is none or Mark.history(@plan.id(), none, @totals).is_on(history)
}

fn Stream.mark(self, edit history: [F32]) {
  require history.size >= @plan.history_size()
  claim @owns(history)
  claim every recording: Recording {
    @is_playing(recording, history) == @is_playing(recording, old history)
  }

  if @plan.route is not none { Mark.history(@plan.id(), none, @totals).write(edit history) }
}

// Carries a chain's position over from the ratios of its stages to the two rates.
proof fn backlog_is_bounded(plan: Plan, route: Route, chain: Chain, totals: Progress) {
  require plan.route == route, chain.is_at(route, totals)

  spec backlog = totals.consumed * plan.output_rate - totals.produced * plan.input_rate
  claim backlog >= 0
  claim totals.produced <= (totals.consumed * plan.output_rate).ceil_div(plan.input_rate)
  claim if chain.stage.needs_input() { is_keeping_up(plan, totals.consumed, totals.produced) }

  up = route.bank.up
  factor = 1 << route.halvings
  held = totals.consumed * up - totals.produced * route.bank.down * factor
  prove backlog * up == held * plan.output_rate
  prove held >= 0
  if chain.stage.needs_input() {
    prove chain.stage.lead() <= 216 * up
    prove held < backlog_limit * up * factor
    prove backlog < backlog_limit * factor * plan.output_rate
  }
}
