// A stream is refused a workspace or a history that isn't its own, and isn't harmed by that.

import /byte_stream { ByteStream }
import /dsp/chain { Progress }
import /dsp/quality { Quality }
import /plan { Plan, ample_workspace, enough_history, enough_workspace }
import /stream { Stream }
import ./daemon { Call, byte_call, sample_call, samples_of }
import ./recordings { loud_noise, rate_pairs, second_of_tone }

// This is 20 ms at 44.1 kHz.
const frame = 882

// Starts a call from 44.1 to 8 kHz on high, in buffers of the published sizes.
fn ample_call() -> Call<Stream> {
  var workspace = List.filled(ample_workspace, F32(0))
  var history = List.filled(enough_history, F32(0))
  stream = Stream.new(Plan.new(44_100, 8000, Int(Quality.high), edit workspace), edit history)
  Call { workspace, history, stream }
}

// Plays the rest of the tone, and expects all of it to sound as if nothing had happened.
fn expect_undisturbed(call: Call<Stream>) {
  tone = second_of_tone()
  heard = call.after(tone[call.stream.totals().consumed..]).heard
  expect heard.size == 8000 and heard == ample_call().after(tone).heard
}

test "a workspace that's been planned over is refused, until the first plan is made there again" {
  var call = ample_call()
  call.play(second_of_tone()[..frame])
  _ = Plan.new(11_025, 8000, Int(Quality.high), edit call.workspace)
  call.expect_refusal(:wrong_workspace)
  expect call.stream.totals() == Progress { consumed: 882, produced: 84, clamped: 0 }

  _ = Plan.new(44_100, 8000, Int(Quality.high), edit call.workspace)
  expect_undisturbed(call)
}

test "a workspace that no plan was made in is refused" {
  var call = ample_call()
  call.workspace.fill(F32.from_bits(each(u32(0), 0xffff_ffff)))
  call.expect_refusal(:wrong_workspace)
}

test "a workspace for the same rates is refused if its quality or its kind of table differs" {
  (quality, room) = each((Quality.medium, ample_workspace), (:high, enough_workspace))
  var call = ample_call()
  _ = Plan.new(44_100, 8000, Int(quality), edit call.workspace[..room])
  call.expect_refusal(:wrong_workspace)
}

test "planning that writes nothing leaves the workspace good" {
  var call = ample_call()
  call.play(second_of_tone()[..frame])
  before = call.workspace
  _ = Plan.new(8000, 8000, Int(Quality.high), edit call.workspace)
  expect Plan.new(0, 8000, Int(Quality.high), edit call.workspace) fails :zero_rate
  expect Plan.new(
    11_025,
    8000,
    Int(Quality.high),
    edit call.workspace[..100],
  ) fails :workspace_too_small(_)
  expect call.workspace == before
  expect_undisturbed(call)
}

test "a history that another stream has taken over is refused, and that stream is undisturbed" {
  var first = ample_call()
  first.play([i16(0); 4410])
  var second = Call { ..first, heard: [] }
  second.stream = Stream.new(first.stream.plan, edit second.history)
  second.play(second_of_tone()[..frame])
  first.history = second.history
  first.expect_refusal(:wrong_history)

  second.history = first.history
  expect_undisturbed(second)
}

test "a new stream is refused a blank history or another plan's, but not its own" {
  var call = ample_call()
  own = call.history
  call.history.fill(0.0)
  call.expect_refusal(:wrong_history)
  _ = Stream.new(sample_call((48_000, 8000), :high).stream.plan, edit call.history)
  call.expect_refusal(:wrong_history)

  call.history = own
  expect_undisturbed(call)
}

test "copies of the plan's parts will do, and the history that's left behind is refused" {
  tone = second_of_tone()
  var call = ample_call()
  call.play(tone[..frame])
  workspace = call.workspace[..call.stream.plan.workspace_size()]
  history = call.history[..call.stream.plan.history_size()]
  var moved = Call { ..call, workspace, history }
  moved.play(tone[frame..2 * frame])

  call.stream = moved.stream
  call.expect_refusal(:wrong_history)
  expect_undisturbed(moved)
}

test "the end is named first, then a buffer that's too small, and then one that's wrong" {
  var call = ample_call()
  if each(false, true) { call.hang_up() }
  workspace_size = call.stream.plan.workspace_size()
  history_size = call.stream.plan.history_size()

  call.history.fill(0.0)
  call.expect_refusal(:wrong_history)
  call.workspace.fill(0.0)
  call.expect_refusal(:wrong_workspace)
  call.history.truncate(history_size - 1)
  call.expect_refusal(:history_too_small(history_size))
  call.workspace.truncate(workspace_size - 1)
  call.expect_refusal(:workspace_too_small(workspace_size))
}

test "equal rates take empty buffers or another stream's, and leave them as they were" {
  var other = ample_call(), call = sample_call((8000, 8000), :high)
  other.play(second_of_tone()[..frame])
  if each(false, true) { call = Call { ..other, stream: call.stream, heard: [] } }

  before = call
  call.stream = Stream.new(call.stream.plan, edit call.history)
  call.play([1, -2, 3])
  call.hang_up()
  expect call.heard == [1, -2, 3]
  expect call.workspace == before.workspace and call.history == before.history
}

test "the history past the plan's part is left alone" {
  var call = sample_call(each(rate_pairs))
  used = call.history.size
  call.history.grow_by(600, 7.0)
  call.stream = Stream.new(call.stream.plan, edit call.history)
  call.play(loud_noise(1, 1500))
  call.hang_up()
  expect call.history[used..].all(value => value == 7.0)
}

test "a history is refused if its stream had another format, or was of the other kind" {
  rates = (u32(44_100), u32(8000))
  var calls = [
    byte_call(:signed_16, rates: rates),
    byte_call(:signed_16, 2, rates: rates),
    byte_call(:signed_16, 1, :a_law, rates),
  ].list()
  workspace = calls[0].workspace
  var of_samples = copy calls[0].history, output = [i16(0); 10]
  var samples = Stream.new(calls[0].stream.plan(), edit of_samples)
  histories = calls.map(call => call.history) + [of_samples]

  for who, edit call in calls {
    for whose, history in histories {
      call.history = history
      if whose != who { call.expect_refusal(:wrong_history) }
    }

    call.history = histories[who]
    expect samples.convert(workspace, edit call.history, [1], edit output) fails :wrong_history
    expect samples.finish(workspace, edit call.history, edit output) fails :wrong_history
    call.play([1, 2, 3, 4])
    call.hang_up()
  }

  expect samples.convert(workspace, edit of_samples, [1], edit output).consumed == 1
  expect samples.finish(workspace, edit of_samples, edit output).produced == 1
}

test "a history is refused if it's behind by as little as one byte of a frame" {
  var call = byte_call(:signed_24, 2, rates: (48_000, 8000))
  stale = call.history
  call.play([1])
  call.history = stale
  call.expect_refusal(:wrong_history)
}

test "a byte stream at equal rates takes another's buffers, and leaves them as they were" {
  other = byte_call(:signed_16, rates: (48_000, 8000))
  var call = Call { ..other, stream: byte_call(:signed_16).stream }
  call.stream = ByteStream.new(call.stream.plan(), edit call.history, 3, 2, 0)
  ended = call.after([0x81, 0x83])
  expect samples_of(ended) == [512]
  expect ended.workspace == other.workspace and ended.history == other.history
}
