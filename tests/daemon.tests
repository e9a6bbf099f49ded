// Drives either kind of stream as a daemon would.

import /byte_stream { ByteStream }
import /dsp/chain { Progress }
import /dsp/encoding { Channels, Encoding, Format }
import /dsp/quality { Quality }
import /dsp/raw_bytes { float_bytes }
import /plan { Plan, Refusal, ample_workspace, enough_history, enough_workspace }
import /stream { Stream }
import ./recordings { Pair, rate_pairs }

// What the two kinds of stream have in common. A unit is what their buffers hold.
pub trait Converter: Equal + Copy {
  type Unit: Equal + Plain

  // What an output holds before each call. A call has to leave it past what it produces.
  const unwritten: Self.Unit

  // Input for a call that should be refused.
  const sound: Self.Unit

  // The size of an output, unless a test chooses one. It's more than one of the library's blocks.
  const usual_room: Size

  units_per_sample(self) -> Size
  is_over(self) -> Bool

  convert(
    edit self,
    workspace: [F32],
    edit history: [F32],
    input: [Self.Unit],
    edit output: [Self.Unit],
  ) -> Progress fails Refusal

  finish(edit self, workspace: [F32], edit history: [F32], edit output: [Self.Unit]) -> Progress
    fails Refusal
}

pub Stream is Converter {
  Unit = i16
  unwritten = 12_345
  sound = 1000
  usual_room = 1000

  fn units_per_sample(self) -> Size { 1 }
  fn is_over(self) -> Bool { @has_ended }

  fn convert(
    edit self,
    workspace: [F32],
    edit history: [F32],
    input: [i16],
    edit output: [i16],
  ) -> Progress {
    @convert(workspace, edit history, input, edit output)
  }

  fn finish(edit self, workspace: [F32], edit history: [F32], edit output: [i16]) -> Progress {
    @finish(workspace, edit history, edit output)
  }
}

pub ByteStream is Converter {
  Unit = u8
  unwritten = 0xa5
  sound = 1
  usual_room = 3000

  fn units_per_sample(self) -> Size { @format().output.width }
  fn is_over(self) -> Bool { @has_ended() }

  fn convert(
    edit self,
    workspace: [F32],
    edit history: [F32],
    input: [u8],
    edit output: [u8],
  ) -> Progress {
    @convert(workspace, edit history, input, edit output)
  }

  fn finish(edit self, workspace: [F32], edit history: [F32], edit output: [u8]) -> Progress {
    @finish(workspace, edit history, edit output)
  }
}

// A telephone call: a stream with its buffers, and all the output that it has given.
pub data Call<Kind: Converter> {
  workspace: List<F32>,
  history: List<F32>,
  stream: Kind,
  heard: List<Kind.Unit> = [],
}

// Returns a plan, its workspace and a history, which have just the sizes that the plan uses.
fn planned(rates: (u32, u32), quality: Quality, room: Size) -> (Plan, List<F32>, List<F32>) {
  // Neither buffer has to be cleared first.
  var workspace = List.filled(room, F32.nan())
  var history = List.filled(enough_history, F32.nan())
  plan = Plan.new(rates.0, rates.1, Int(quality), edit workspace)
  workspace.truncate(plan.workspace_size())
  history.truncate(plan.history_size())
  (plan, workspace, history)
}

pub fn sample_call(
  rates: (u32, u32),
  quality: Quality = :low,
  room: Size = enough_workspace,
) -> Call<Stream> {
  var (plan, workspace, history) = planned(rates, quality, room)
  stream = Stream.new(plan, edit history)
  Call { workspace, history, stream }
}

pub fn byte_call(
  input: Encoding,
  channels: Channels = 1,
  output: Encoding = :signed_16,
  rates: (u32, u32) = (8000, 8000),
  quality: Quality = :high,
) -> Call<ByteStream> {
  var (plan, workspace, history) = planned(rates, quality, ample_workspace)
  stream = ByteStream.new(plan, edit history, Int(input), channels, Int(output))
  Call { workspace, history, stream }
}

// Calls `convert` once.
pub fn Call.offer(edit self, input: [Kind.Unit], room: Size) -> Progress {
  var output = List.filled(room, Kind.unwritten)
  progress = @stream.convert(@workspace, edit @history, input, edit output)
  @hear(output, progress)
  progress
}

// Calls `finish` once.
pub fn Call.fetch_end(edit self, room: Size) -> Progress {
  var output = List.filled(room, Kind.unwritten)
  progress = @stream.finish(@workspace, edit @history, edit output)
  @hear(output, progress)
  progress
}

fn Call.hear(edit self, output: [Kind.Unit], progress: Progress) {
  @heard.extend(output[..progress.produced])
  expect output[progress.produced..].all(unit => unit == Kind.unwritten)
}

pub fn Call.is_full(self, room: Size, progress: Progress) -> Bool {
  room - progress.produced < @stream.units_per_sample()
}

// Converts all of the input, in the way that `convert` asks for.
pub fn Call.play(edit self, input: [Kind.Unit], chosen_room: Size? = none) {
  room = chosen_room else Kind.usual_room
  var at = 0
  loop {
    progress = @offer(input[at..], room)
    at += progress.consumed
    if not @is_full(room, progress) { break }
  }

  expect at == input.size
}

// Ends the recording, in the way that `finish` asks for.
pub fn Call.hang_up(edit self, chosen_room: Size? = none) {
  room = chosen_room else Kind.usual_room
  loop {
    progress = @fetch_end(room)
    if not @is_full(room, progress) { return }
  }
}

// Returns the call as it is after a whole recording.
pub fn Call.after(self, input: [Kind.Unit]) -> Call<Kind> {
  var call = self
  call.play(input)
  call.hang_up()
  call
}

pub fn bits_of(floats: [F32]) -> List<u32> { floats.map(value => value.bits()) }

// Expects both `convert` and `finish` to be refused, and to change nothing.
pub fn Call.expect_refusal(edit self, reason: Refusal) {
  (stream, history) = (@stream, bits_of(@history))
  input = List.filled(999, Kind.sound)
  var output = List.filled(200, Kind.unwritten), reasons = List<Refusal>()
  _ = @stream.convert(@workspace, edit @history, input, edit output) catch e { reasons.push(e) }
  _ = @stream.finish(@workspace, edit @history, edit output) catch e { reasons.push(e) }

  expect reasons == [if stream.is_over() { :already_ended } else { reason }, reason]
  expect @stream == stream and bits_of(@history) == history
  expect output.all(unit => unit == Kind.unwritten)
}

// Returns the 16-bit samples that a byte stream has given.
pub fn samples_of(call: Call<ByteStream>) -> List<i16> {
  call.heard.load_le16s(bits => i16.wrap(bits))
}

pub fn drawn_call(format: Format, pair: Pair) -> Call<ByteStream> {
  byte_call(format.input, format.channels, format.output, rate_pairs[pair], :low)
}

// Returns the call after a second of one frame of floats, at equal rates.
pub fn after_steady(frame: [F32], output: Encoding = :signed_16) -> Call<ByteStream> {
  input = List.filled_by(8000 * frame.size, i => frame[i % frame.size])
  byte_call(:float_32, frame.size, output).after(float_bytes(input))
}

// Returns what a stream of 16-bit samples gives for a whole recording, and how many it clamped.
pub fn as_samples(call: Call<ByteStream>, input: [i16]) -> (List<i16>, Int) {
  plan = call.stream.plan()
  var history = call.history
  var output = List.filled(input.size * plan.output_rate / plan.input_rate + 2, i16(0))
  var stream = Stream.new(plan, edit history)
  body = stream.convert(call.workspace, edit history, input, edit output)
  _ = stream.finish(call.workspace, edit history, edit output[body.produced..])
  output.truncate(stream.totals().produced)
  (output, stream.totals().clamped)
}
