// A stream that reads and writes bytes. It decodes frames to floats, runs them through a stream of
// samples, and encodes what comes out.

import ./byte_recording { ByteRecording, decoding_is_right, encoding_is_right }
import ./calls { check_call, is_keeping_up, is_kept_past, is_sum }
import ./dsp/chain { Progress }
import ./dsp/encoding { Channels, Encoding, Format, OutputEncoding }
import ./dsp/frames { Reader }
import ./dsp/halving { block_size }
import ./dsp/tally
import ./mark { Mark, is_unique }
import ./plan { Plan, Refusal }
import ./stream { Stream }

// One recording on its way through a plan, as bytes at any address. Pass each call the plan's
// workspace, and the history as the stream's last call left it, or exact copies of them.
pub type ByteStream {
  reader: Reader,
  // This counts frames and samples, where the totals count bytes.
  inner: Stream,
  totals: Progress = Progress {},
}
  claim @totals.consumed == @inner.totals().consumed * @reader.format().frame_size() + @reader.held
  claim @totals.produced == @inner.totals().produced * @reader.format().output.width
  claim @totals.clamped == @inner.totals().clamped
  claim @inner.plan.is_made() or @totals == Progress {}

pub fn ByteStream.plan(self) -> Plan { @inner.plan }
pub fn ByteStream.format(self) -> Format { @reader.format() }
pub fn ByteStream.has_ended(self) -> Bool { @inner.has_ended }

// Says that the stream and its history are as they should be, if what it has consumed is the start
// of this recording.
pub spec fn ByteStream.is_playing(self, recording: ByteRecording, history: [F32]) -> Bool {
  @inner.is_playing(recording.decoded(@format()), history)
    and recording.has(@totals.consumed - @reader.held, @reader.kept())
}

// Says that what a call produced and clamped is the latest of the recording's output.
pub spec fn ByteStream.gave(
  self,
  recording: ByteRecording,
  workspace: [F32],
  output: [u8],
  progress: Progress,
) -> Bool {
  first = @totals.produced - progress.produced
  progress.produced <= output.size
    and recording.gives(
      @format(),
      @plan(),
      workspace,
      first,
      output[..progress.produced],
      progress.clamped,
    )
}

// How many whole frames it has consumed.
spec fn ByteStream.frames(self) -> Int { @totals.consumed / @format().frame_size() }

// How many bytes of output those call for.
spec fn ByteStream.due(self) -> Int {
  if not @plan().is_made() { return 0 }
  (@frames() * @plan().output_rate).ceil_div(@plan().input_rate) * @format().output.width
}

// Says that it holds back no more than a stream of samples may.
spec fn ByteStream.is_keeping_up(self) -> Bool {
  is_keeping_up(@plan(), @frames(), @totals.produced / @format().output.width)
}

// Says that a call left room in its output for another sample.
spec fn ByteStream.left_room(self, output: [u8], progress: Progress) -> Bool {
  output.size - progress.produced >= @format().output.width
}

spec fn ByteStream.has_setup_of(self, other: ByteStream) -> Bool {
  @plan() == other.plan() and @format() == other.format()
}

// Says that this stream accepts the history, and that any other byte stream which needs one does so
// exactly if it has a like plan, and the same format and totals.
spec fn ByteStream.owns(self, history: [F32]) -> Bool {
  @accepts(history) and every other: ByteStream {
    if @plan().route is not none and other.plan().route is not none {
      other.accepts(history)
        == (other.plan().is_like(@plan())
          and other.format() == @format()
          and other.totals == @totals)
    }
  }
}

// The first thing that's wrong with a call's stream or buffers, if anything is.
spec fn ByteStream.fault(self, workspace: [F32], history: [F32]) -> Refusal? {
  plan = @plan()
  if not plan.is_made() { return :never_made }
  if workspace.size < plan.workspace_size() { return :workspace_too_small(plan.workspace_size()) }
  if history.size < plan.history_size() { return :history_too_small(plan.history_size()) }
  if not plan.accepts(workspace) { return :wrong_workspace }
  if not @accepts(history) { return :wrong_history }
  none
}

// Starts a recording whose frames have from 1 to 8 interleaved channels. The encodings are
// Encoding's constants, and the output is mono, in 16-bit, A-law or mu-law. The history needn't be
// cleared, and is the stream's until its last call.
export fn ByteStream.new(
  plan: Plan,
  edit history: [F32],
  input_encoding: Int,
  channel_count: Int,
  output_encoding: Int,
) -> ByteStream fails Refusal {
  spec has_encodings = 0 <= input_encoding <= 6 and 0 <= output_encoding <= 2
  spec has_channels = 1 <= channel_count <= 8
  claim never allocates
  claim never panics
  claim succeeds
    == (plan.is_made() and has_encodings and has_channels and history.size >= plan.history_size())
  claim (fails :never_made) == (not plan.is_made())
  claim (fails :unknown_encoding) == (plan.is_made() and not has_encodings)
  claim (fails :bad_channel_count) == (plan.is_made() and has_encodings and not has_channels)
  claim if fails and plan.is_made() and has_encodings and has_channels {
    fails :history_too_small(least) and least == plan.history_size()
  }

  claim is_kept_past(if succeeds { plan.history_size() } else { 0 }, history, old history)
  claim if succeeds {
    result.plan() == plan
      and Int(result.format().input) == input_encoding
      and result.format().channels == channel_count
      and Int(result.format().output) == output_encoding
      and result.totals == Progress {}
      and not result.has_ended()
  }

  claim if succeeds { result.owns(history) }
  claim every recording: ByteRecording {
    if succeeds { result.is_playing(recording, history) }
  }

  if not plan.is_made() { fail :never_made }

  // If the parameters had these types, any other number from C would abort the daemon.
  input = Encoding.all.get(input_encoding) else fail :unknown_encoding
  known = Encoding.all.get(output_encoding) else fail :unknown_encoding
  output = OutputEncoding.of(known) else fail :unknown_encoding
  channels = Channels.of(channel_count) else fail :bad_channel_count

  inner = Stream.new(plan, edit history)
  stream = ByteStream { reader: Reader.new(Format { input, channels, output }), inner }
  stream.mark(edit history)
  stream
}

// Converts the next part of the recording, which may end at any byte. Consumed and produced count
// bytes, and clamped counts samples. If the output comes back without room for another sample, call
// again with the input that wasn't consumed, even if that's none. Otherwise all of it was consumed.
// It can't work in place: an output or a history that overlaps another buffer aborts the process.
export fn ByteStream.convert(
  edit self,
  workspace: [F32],
  edit history: [F32],
  input: [u8],
  edit output: [u8],
) -> Progress fails Refusal {
  spec fault = (old self).fault(workspace, old history)
  claim never allocates
  claim never panics except [tally.add]
  claim succeeds == (not (old self).has_ended() and fault is none)
  claim (fails :never_made) == (not @plan().is_made())
  claim if (old self).has_ended() { fails :already_ended }
  claim if fails refusal { (old self).has_ended() or fault == refusal }

  claim @has_setup_of(old self) and @has_ended() == (old self).has_ended()
  claim if succeeds { @owns(history) }
  claim if fails {
    self == old self and identical(history, old history) and output == old output
  }

  claim if succeeds {
    is_sum(@totals, old @totals, result)
      and result.consumed <= input.size
      and result.produced <= output.size
  }

  claim if succeeds {
    is_kept_past(result.produced, output, old output)
      and is_kept_past(@plan().history_size(), history, old history)
  }

  // It never splits a sample, or gets ahead of its input.
  claim @totals.produced % @format().output.width == 0 and @totals.produced <= @due()
  claim if succeeds and @left_room(output, result) {
    result.consumed == input.size and @is_keeping_up()
  }

  // It gives the recording's next bytes, and counts the clamped samples, wherever it's cut.
  claim every recording: ByteRecording {
    if succeeds
        and (old self).is_playing(recording, old history)
        and recording.has(old @totals.consumed, input[..result.consumed]) {
      @is_playing(recording, history) and @gave(recording, workspace, output, result)
    }
  }

  check_call(:convert, @plan(), workspace, history, @has_ended(), @accepts(history))

  var progress = Progress {}
  loop {
    invariant @has_setup_of(old self) and not @has_ended()
    invariant is_sum(@totals, old @totals, progress)
    invariant progress.consumed <= input.size
    invariant is_kept_past(progress.produced, output, old output)
    invariant is_kept_past(@plan().history_size(), history, old history)
    invariant every recording: ByteRecording {
      if (old self).is_playing(recording, old history)
          and recording.has(old @totals.consumed, input[..progress.consumed]) {
        @is_playing(recording, history) and @gave(recording, workspace, output, progress)
      }
    }

    decreases input.size - progress.consumed + output.size - progress.produced

    step = @convert_block(
      workspace,
      edit history,
      input[progress.consumed..],
      edit output[progress.produced..],
    )
    progress.add(step)
    if step.consumed == 0 and step.produced == 0 { break }
  }

  @mark(edit history)
  progress
}

// Ends the recording, drops an incomplete last frame, and writes the samples that the filters were
// still holding. If the output comes back without room for another sample, call again. In all, n
// whole frames give n * output_rate / input_rate samples, rounded up.
export fn ByteStream.finish(
  edit self,
  workspace: [F32],
  edit history: [F32],
  edit output: [u8],
) -> Progress fails Refusal {
  spec fault = (old self).fault(workspace, old history)
  claim never allocates
  claim never panics except [tally.add]
  claim succeeds == (fault is none)
  claim (fails :never_made) == (not @plan().is_made())
  claim if fails refusal { fault == refusal }
  claim @has_setup_of(old self) and (fails or @has_ended())
  claim if succeeds { @owns(history) }
  claim if fails {
    self == old self and identical(history, old history) and output == old output
  }

  claim if succeeds {
    is_sum(@totals, old @totals, result) and result.consumed == 0 and result.produced <= output.size
  }

  claim if succeeds {
    is_kept_past(result.produced, output, old output)
      and is_kept_past(@plan().history_size(), history, old history)
  }

  // It never splits a sample, and given room, it ends on exactly the count that the input calls
  // for.
  claim @totals.produced % @format().output.width == 0 and @totals.produced <= @due()
  claim if succeeds and @left_room(output, result) { @totals.produced == @due() }

  // It gives the recording's next bytes, and counts the clamped samples, wherever it's cut.
  claim every recording: ByteRecording {
    if succeeds
        and (old self).is_playing(recording, old history)
        and recording.bytes.size == @totals.consumed {
      @is_playing(recording, history) and @gave(recording, workspace, output, result)
    }
  }

  check_call(:finish, @plan(), workspace, history, @has_ended(), @accepts(history))

  var progress = Progress {}
  loop {
    invariant is_kept_past(@plan().history_size(), history, old history)
    invariant every recording: ByteRecording {
      if (old self).is_playing(recording, old history)
          and recording.bytes.size == @totals.consumed {
        @is_playing(recording, history) and @gave(recording, workspace, output, progress)
      }
    }

    decreases output.size - progress.produced

    step = @finish_block(workspace, edit history, edit output[progress.produced..])
    progress.add(step)
    if step.produced == 0 { break }
  }

  prove @frames() == @inner.totals().consumed
  @mark(edit history)
  progress
}

// Returns the counts of all the stream's calls so far, added up.
export fn ByteStream.totals(self) -> Progress {
  claim never allocates
  claim never panics

  @totals
}

// Reads and writes up to a block of samples.
fn ByteStream.convert_block(
  edit self,
  workspace: [F32],
  edit history: [F32],
  input: [u8],
  edit output: [u8],
) -> Progress {
  require workspace.size >= @plan().workspace_size(), history.size >= @plan().history_size()
  require @plan().is_made(), not @has_ended()
  claim @has_setup_of(old self) and not @has_ended()
  claim is_sum(@totals, old @totals, result) and result.consumed <= input.size
  claim is_kept_past(result.produced, output, old output)
  claim is_kept_past(@plan().history_size(), history, old history)
  claim if result.consumed == 0 and result.produced == 0 and @left_room(output, result) {
    input.is_empty() and @is_keeping_up()
  }

  claim every recording: ByteRecording {
    if (old self).is_playing(recording, old history)
        and recording.has(old @totals.consumed, input[..result.consumed]) {
      @is_playing(recording, history) and @gave(recording, workspace, output, result)
    }
  }

  var values = [F32(0); block_size], samples = [i16(0); block_size]
  width = @format().output.width
  room = min(output.size / width, block_size)
  reading = @reader.read(input, edit values[..@inner.appetite(room)])
  made = @inner.advance(workspace, edit history, values[..reading.frames], edit samples[..room])
  @reader.format().encode(samples[..made.produced], edit output[..made.produced * width])

  step = Progress {
    consumed: reading.bytes,
    produced: made.produced * width,
    clamped: made.clamped,
  }

  @totals.add(step)
  prove every recording: ByteRecording {
    if (old self).is_playing(recording, old history)
        and recording.has(old @totals.consumed, input[..step.consumed]) {
      @is_playing(recording, history) and @gave(recording, workspace, output, step)
    }
  } by {
    before = (old @inner).totals()
    given = (old @reader).kept() + input[..step.consumed]
    decoding_is_right(recording, @format(), before.consumed, given, values[..reading.frames])
    encoding_is_right(
      recording,
      @format(),
      @plan(),
      workspace,
      before.produced,
      samples[..made.produced],
      output[..step.produced],
      step.clamped,
    )
  }

  step
}

// Ends the recording, and writes up to a block of samples.
fn ByteStream.finish_block(
  edit self,
  workspace: [F32],
  edit history: [F32],
  edit output: [u8],
) -> Progress {
  require workspace.size >= @plan().workspace_size(), history.size >= @plan().history_size()
  require @plan().is_made()
  claim @has_setup_of(old self) and @has_ended()
  claim is_sum(@totals, old @totals, result) and result.consumed == 0
  claim is_kept_past(result.produced, output, old output)
  claim is_kept_past(@plan().history_size(), history, old history)
  claim if result.produced == 0 and @left_room(output, result) { @totals.produced == @due() }

  claim every recording: ByteRecording {
    if (old self).is_playing(recording, old history) and recording.bytes.size == @totals.consumed {
      @is_playing(recording, history) and @gave(recording, workspace, output, result)
    }
  }

  var samples = [i16(0); block_size]
  width = @format().output.width
  made = @inner.drain(workspace, edit history, edit samples[..min(output.size / width, block_size)])
  @reader.format().encode(samples[..made.produced], edit output[..made.produced * width])

  step = Progress { produced: made.produced * width, clamped: made.clamped }
  @totals.add(step)
  prove every recording: ByteRecording {
    if (old self).is_playing(recording, old history) and recording.bytes.size == @totals.consumed {
      @is_playing(recording, history) and @gave(recording, workspace, output, step)
    }
  } by {
    prove recording.decoded(@format()).samples.size == @inner.totals().consumed
    encoding_is_right(
      recording,
      @format(),
      @plan(),
      workspace,
      (old @inner).totals().produced,
      samples[..made.produced],
      output[..step.produced],
      step.clamped,
    )
  }

  step
}

// Returns true if the history has this stream's mark, or the stream doesn't use one.
pub fn ByteStream.accepts(self, history: [F32]) -> Bool {
  @plan().route is none or Mark.history(@plan().id(), @format(), @totals).is_on(history)
}

// No history is accepted by both kinds of stream, unless one of them doesn't use it.
pub proof fn kinds_never_share_a_history(samples: Stream, bytes: ByteStream, history: [F32]) {
  require samples.plan.route is not none, bytes.plan().route is not none
  claim not (samples.accepts(history) and bytes.accepts(history))

  if samples.accepts(history) {
    is_unique(
      Mark.history(samples.plan.id(), none, samples.totals()),
      Mark.history(bytes.plan().id(), bytes.format(), bytes.totals),
      history,
    )
  }
}

fn ByteStream.mark(self, edit history: [F32]) {
  require history.size >= @plan().history_size()
  claim @owns(history) and is_kept_past(@plan().history_size(), history, old history)
  claim every recording: ByteRecording {
    @is_playing(recording, history) == @is_playing(recording, old history)
  }

  if @plan().route is not none {
    Mark.history(@plan().id(), @format(), @totals).write(edit history)
  }
}
