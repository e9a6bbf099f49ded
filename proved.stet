// The promises that take a whole series of calls. Nothing here is in the library.

import ./byte_recording { ByteRecording }
import ./byte_stream { ByteStream }
import ./dsp/chain { Progress }
import ./dsp/encoding { Format }
import ./dsp/tally
import ./plan { Plan, Refusal }
import ./recording { Recording, silence_gives_silence }
import ./stream { Stream }

// How a daemon cuts up a recording.
pub data Cuts {
  // For each call of `convert`, the most input and the most room for output that it's given.
  converts: List<(Size, Size)> = [],
  // For each call of `finish`, the most room.
  finishes: List<Size> = [],
}

// Says that the plan was made, the buffers are large enough, and the output has a sample to spare.
spec fn has_room(
  plan: Plan,
  workspace: [F32],
  history: [F32],
  input: [i16],
  output: [i16],
) -> Bool {
  plan.is_made()
    and workspace.size >= plan.workspace_size()
    and history.size >= plan.history_size()
    and output.size > due(plan, input)
}

spec fn due(plan: Plan, input: [i16]) -> Int {
  (input.size * plan.output_rate).ceil_div(plan.input_rate)
}

// Converts a recording in these pieces, with one more call of each kind for whatever they leave.
// None of the calls is refused.
pub fn convert_in_pieces(
  plan: Plan,
  workspace: [F32],
  edit history: [F32],
  input: [i16],
  edit output: [i16],
  cuts: Cuts,
) -> Progress fails Refusal {
  proved require has_room(plan, workspace, history, input, output) and plan.accepts(workspace)

  spec recording = Recording { samples: input.map(sample => F32(sample)) }
  claim never panics except [tally.add]
  claim succeeds and result.consumed == input.size and result.produced == due(plan, input)
  claim succeeds and recording.gives(plan, workspace, 0, output[..result.produced], result.clamped)
  claim if succeeds and input.all(sample => sample == 0) {
    result.clamped == 0 and output[..result.produced].all(sample => sample == 0)
  } by {
    silence_gives_silence(recording, plan, workspace, result.produced)
  }

  var stream = Stream.new(plan, edit history)
  for (size, room) in cuts.converts {
    invariant stream.is_playing(recording, history) and stream.accepts(history)
    invariant recording.gives(
      plan,
      workspace,
      0,
      output[..stream.totals().produced],
      stream.totals().clamped,
    )

    done = stream.totals()
    piece = input[done.consumed..].first_items(size)
    end = min(done.produced + room, output.size)
    _ = stream.convert(workspace, edit history, piece, edit output[done.produced..end])
  }

  so_far = stream.totals()
  _ = stream.convert(
    workspace,
    edit history,
    input[so_far.consumed..],
    edit output[so_far.produced..],
  )
  proof less_input_is_due_less(plan, stream.totals().consumed, input)

  for room in cuts.finishes {
    invariant stream.plan == plan and stream.totals().consumed == input.size
    invariant stream.is_playing(recording, history) and stream.accepts(history)

    // The output so far is still the recording's.
    invariant recording.gives(
      plan,
      workspace,
      0,
      output[..stream.totals().produced],
      stream.totals().clamped,
    )

    from = stream.totals().produced
    _ = stream.finish(workspace, edit history, edit output[from..min(from + room, output.size)])
  }

  _ = stream.finish(workspace, edit history, edit output[stream.totals().produced..])
  stream.totals()
}

// However a recording is cut up, and whatever its buffers held before, the samples and the counts
// are the same as when it's converted in one piece.
pub fn cuts_change_nothing(
  plan: Plan,
  workspace: [F32],
  edit history: [F32],
  input: [i16],
  edit whole: [i16],
  edit pieces: [i16],
  cuts: Cuts,
) -> Bool fails Refusal {
  proved require has_room(plan, workspace, history, input, whole) and pieces.size == whole.size
  proved require plan.accepts(workspace)
  claim never panics except [tally.add]
  claim succeeds and result

  expected = convert_in_pieces(plan, workspace, edit history, input, edit whole, Cuts {})
  actual = convert_in_pieces(plan, workspace, edit history, input, edit pieces, cuts)
  actual == expected and pieces[..actual.produced] == whole[..expected.produced]
}

proof fn less_input_is_due_less(plan: Plan, consumed: Int, input: [i16]) {
  require plan.is_made(), 0 <= consumed <= input.size
  claim (consumed * plan.output_rate).ceil_div(plan.input_rate) <= due(plan, input)
}

// The rest of this file says the same of byte streams, whose cuts may be at any byte.

spec fn has_room_for_bytes(
  plan: Plan,
  format: Format,
  workspace: [F32],
  history: [F32],
  input: [u8],
  output: [u8],
) -> Bool {
  plan.is_made()
    and workspace.size >= plan.workspace_size()
    and history.size >= plan.history_size()
    and output.size >= bytes_due(plan, format, input.size) + format.output.width
}

// An incomplete last frame gives nothing.
spec fn bytes_due(plan: Plan, format: Format, input_size: Int) -> Int {
  frames = input_size / format.frame_size()
  (frames * plan.output_rate).ceil_div(plan.input_rate) * format.output.width
}

pub fn convert_bytes_in_pieces(
  plan: Plan,
  format: Format,
  workspace: [F32],
  edit history: [F32],
  input: [u8],
  edit output: [u8],
  cuts: Cuts,
) -> Progress fails Refusal {
  proved require has_room_for_bytes(plan, format, workspace, history, input, output)
  proved require plan.accepts(workspace)

  spec recording = ByteRecording { bytes: input }
  claim never panics except [tally.add]
  claim succeeds and result.consumed == input.size
  claim succeeds and result.produced == bytes_due(plan, format, input.size)
  claim succeeds
    and recording.gives(format, plan, workspace, 0, output[..result.produced], result.clamped)

  var stream =
    ByteStream.new(plan, edit history, Int(format.input), format.channels, Int(format.output))
  for (size, room) in cuts.converts {
    invariant stream.plan() == plan and stream.format() == format and not stream.has_ended()
    invariant stream.is_playing(recording, history) and stream.accepts(history)
    invariant stream.gave(recording, workspace, output, stream.totals())

    done = stream.totals()
    piece = input[done.consumed..].first_items(size)
    end = min(done.produced + room, output.size)
    _ = stream.convert(workspace, edit history, piece, edit output[done.produced..end])
  }

  so_far = stream.totals()
  _ = stream.convert(
    workspace,
    edit history,
    input[so_far.consumed..],
    edit output[so_far.produced..],
  )
  proof fewer_bytes_are_due_less(plan, format, stream.totals().consumed, input.size)

  for room in cuts.finishes {
    invariant stream.totals().consumed == input.size
    invariant stream.is_playing(recording, history) and stream.accepts(history)
    invariant stream.gave(recording, workspace, output, stream.totals())

    from = stream.totals().produced
    _ = stream.finish(workspace, edit history, edit output[from..min(from + room, output.size)])
  }

  _ = stream.finish(workspace, edit history, edit output[stream.totals().produced..])
  stream.totals()
}

pub fn byte_cuts_change_nothing(
  plan: Plan,
  format: Format,
  workspace: [F32],
  edit history: [F32],
  input: [u8],
  edit whole: [u8],
  edit pieces: [u8],
  cuts: Cuts,
) -> Bool fails Refusal {
  proved require has_room_for_bytes(plan, format, workspace, history, input, whole)
  proved require pieces.size == whole.size and plan.accepts(workspace)
  claim never panics except [tally.add]
  claim succeeds and result

  expected =
    convert_bytes_in_pieces(plan, format, workspace, edit history, input, edit whole, Cuts {})
  actual = convert_bytes_in_pieces(plan, format, workspace, edit history, input, edit pieces, cuts)
  actual == expected and pieces[..actual.produced] == whole[..expected.produced]
}

proof fn fewer_bytes_are_due_less(plan: Plan, format: Format, consumed: Int, size: Int) {
  require plan.is_made(), 0 <= consumed <= size
  claim bytes_due(plan, format, consumed) <= bytes_due(plan, format, size)
}
