// A stream that reads and writes bytes. It decodes frames to floats, runs them through a stream of
// samples, and encodes what comes out.

import ./dsp/chain { Progress }
import ./dsp/encoding { Channels, Encoding, Format, OutputEncoding }
import ./dsp/frames { Reader }
import ./dsp/halving { block_size }
import ./mark { Mark }
import ./plan { Plan, Refusal }
import ./resample { Stream }

// An input's encodings are the numbers from 0 up to this one.
export const highest_input_encoding: Encoding = :float_32

// An output's encodings are the numbers from 0 up to this one.
export const highest_output_encoding: Encoding = :mu_law

// One recording on its way through a plan, as bytes at any address. Pass each call the plan's
// workspace, and the history as the stream's last call left it, or exact copies of them.
pub type ByteStream {
  reader: Reader,
  // This counts frames and samples, where the totals count bytes.
  inner: Stream,
  totals: Progress = Progress {},
}

pub fn ByteStream.plan(self) -> Plan { @inner.plan }
pub fn ByteStream.format(self) -> Format { @reader.format }
pub fn ByteStream.has_ended(self) -> Bool { @inner.has_ended }

// Starts a recording whose frames have from 1 to 8 interleaved channels. The encodings are
// Encoding's constants, and the output is mono, in 16-bit, A-law or mu-law. The history needn't be
// cleared, and is the stream's until its last call.
export fn ByteStream.new(
  plan: Plan,
  edit history: [F32],
  input_encoding: Int,
  channel_count: Int,
  output_encoding: Int,
) -> ByteStream fails Refusal {
  // If the parameters had these types, any other number from C would abort the daemon.
  input = Encoding.all.get(input_encoding) else fail :unknown_encoding
  known = Encoding.all.get(output_encoding) else fail :unknown_encoding
  output = OutputEncoding.of(known) else fail :unknown_encoding
  channels = Channels.of(channel_count) else fail :bad_channel_count

  inner = Stream.new(plan, edit history)
  stream = ByteStream { reader: Reader.new(Format { input, channels, output }), inner }
  stream.mark(edit history)
  stream
}

// Converts the next part of the recording, which may end at any byte. Consumed and produced count
// bytes, and clamped counts samples. If the output comes back without room for another sample, call
// again with the input that wasn't consumed, even if that's none. Otherwise all of it was consumed.
// It can't work in place: an output or a history that overlaps another buffer aborts the process.
export fn ByteStream.convert(
  edit self,
  workspace: [F32],
  edit history: [F32],
  input: [u8],
  edit output: [u8],
) -> Progress fails Refusal {
  if @has_ended() { fail :already_ended }
  @check_buffers(workspace, history)

  var progress = Progress {}
  loop {
    decreases input.size - progress.consumed + output.size - progress.produced

    step = @convert_block(
      workspace,
      edit history,
      input[progress.consumed..],
      edit output[progress.produced..],
    )
    if step.consumed == 0 and step.produced == 0 { break }
    progress.add(step)
  }

  @mark(edit history)
  progress
}

// Ends the recording, drops an incomplete last frame, and writes the samples that the filters were
// still holding. If the output comes back without room for another sample, call again. In all, n
// whole frames give n * output_rate / input_rate samples, rounded up.
export fn ByteStream.finish(
  edit self,
  workspace: [F32],
  edit history: [F32],
  edit output: [u8],
) -> Progress fails Refusal {
  @check_buffers(workspace, history)

  var progress = Progress {}
  loop {
    decreases output.size - progress.produced

    step = @finish_block(workspace, edit history, edit output[progress.produced..])
    if step.produced == 0 { break }
    progress.add(step)
  }

  @mark(edit history)
  progress
}

// Returns the counts of all the stream's calls so far, added up.
export fn ByteStream.totals(self) -> Progress {
  claim never allocates
  claim never panics

  @totals
}

// Reads and writes up to a block of samples.
fn ByteStream.convert_block(
  edit self,
  workspace: [F32],
  edit history: [F32],
  input: [u8],
  edit output: [u8],
) -> Progress {
  require workspace.size >= @plan().workspace_size(), history.size >= @plan().history_size()
  require not @has_ended()

  var values = [F32(0); block_size], samples = [i16(0); block_size]
  width = @format().output.width
  room = min(output.size / width, block_size)
  reading = @reader.read(input, edit values[..@inner.appetite(room)])
  made = @inner.advance(workspace, edit history, values[..reading.frames], edit samples[..room])
  @reader.format.encode(samples[..made.produced], edit output[..made.produced * width])

  step = Progress {
    consumed: reading.bytes,
    produced: made.produced * width,
    clamped: made.clamped,
  }

  @totals.add(step)
  step
}

// Ends the recording, and writes up to a block of samples.
fn ByteStream.finish_block(
  edit self,
  workspace: [F32],
  edit history: [F32],
  edit output: [u8],
) -> Progress {
  require workspace.size >= @plan().workspace_size(), history.size >= @plan().history_size()

  var samples = [i16(0); block_size]
  width = @format().output.width
  made = @inner.drain(workspace, edit history, edit samples[..min(output.size / width, block_size)])
  @reader.format.encode(samples[..made.produced], edit output[..made.produced * width])

  step = Progress { produced: made.produced * width, clamped: made.clamped }
  @totals.add(step)
  step
}

fn ByteStream.check_buffers(self, workspace: [F32], history: [F32]) fails Refusal {
  @plan().check_buffers(workspace, history)
  if not @accepts(history) { fail :wrong_history }
}

// Returns true if the history has this stream's mark, or the stream doesn't use one.
pub fn ByteStream.accepts(self, history: [F32]) -> Bool {
  @plan().route is none or Mark.history(@plan().id(), @format(), @totals).is_on(history)
}

fn ByteStream.mark(self, edit history: [F32]) {
  require history.size >= @plan().history_size()

  if @plan().route is not none {
    Mark.history(@plan().id(), @format(), @totals).write(edit history)
  }
}
