// A call that comes too late, or with a bad argument or too small a buffer, is refused.

import /byte_stream { ByteStream }
import /dsp/chain { Progress }
import /dsp/quality { Quality }
import /plan { Plan, Refusal }
import /stream { Stream }
import ./daemon { Call, bits_of, byte_call, sample_call }
import ./recordings { loud_noise, random_bytes, rate_pairs }

test "a buffer that's too small is refused, and the stream is as it was" {
  var call = sample_call((48_000, 8000)), output = [i16(0); 100]
  var untouched = copy call
  input = loud_noise(1, 600)
  expect Stream.new(call.stream.plan, edit call.history[1..]) fails :history_too_small(700)
  expect call.stream.convert(
    call.workspace,
    edit call.history[1..],
    input,
    edit output,
  ) fails :history_too_small(700)
  expect call.stream.convert(
    call.workspace[1..],
    edit call.history,
    input,
    edit output,
  ) fails :workspace_too_small(176)

  call.play(input)
  untouched.play(input)
  expect call.heard == untouched.heard
}

test "finish names the buffer that's too small, even after the end, and can be tried again" {
  var call = sample_call((48_000, 8000)), output = [i16(0); 100]
  call.play(loud_noise(1, 600))
  if each(false, true) {
    _ = call.stream.finish(call.workspace, edit call.history, edit output[..3])
  }

  var untouched = copy call
  expect call.stream.finish(
    call.workspace,
    edit call.history[1..],
    edit output,
  ) fails :history_too_small(700)
  expect call.stream.finish(
    call.workspace[1..],
    edit call.history,
    edit output,
  ) fails :workspace_too_small(176)
  expect call.stream == untouched.stream

  call.hang_up()
  untouched.hang_up()
  expect call.heard == untouched.heard
}

test "a stream that has ended takes no more input, and gives no more output" {
  var call = sample_call(each(rate_pairs)), output = [i16(0); 10]
  call.play(loud_noise(1, 50))
  call.hang_up()
  expect call.offer([1], 10) fails :already_ended
  expect call.stream.finish(call.workspace, edit call.history, edit output) == Progress {}
}

test "a byte stream that has ended takes no more bytes, even to complete a frame" {
  var call = byte_call(:signed_24, rates: each(rate_pairs)).after([1, 2, 3, 4, 5])
  expect call.offer([6], 10) fails :already_ended
  totals = call.stream.totals()
  call.hang_up()
  expect call.stream.totals() == totals
}

// Returns why a stream can't start in this call's history, and expects that to change nothing.
fn refusal_to_start(call: Call<ByteStream>, input: Int, channels: Int, output: Int) -> Refusal? {
  var history = call.history
  _ = ByteStream.new(call.stream.plan(), edit history, input, channels, output) catch e {
    expect bits_of(history) == bits_of(call.history)
    return e
  }

  none
}

test "starting names an unknown encoding first, then the channels, and then the history" {
  var call = byte_call(:signed_16, rates: (each(u32(8000), 44_100), 8000))
  call.play(random_bytes(1, 100))
  if each(false, true) { call.history.clear() }

  for (input, channels, output) in [(7, 1, 0), (-1, 1, 0), (0, 1, 3), (0, 1, -1), (7, 0, 0)] {
    expect refusal_to_start(call, input, channels, output) == :unknown_encoding
  }

  expect refusal_to_start(call, 0, 0, 3) == :unknown_encoding
  for channels in [0, 9, 257, -1] {
    expect refusal_to_start(call, 0, channels, 0) == :bad_channel_count
  }

  expect refusal_to_start(call, 6, 8, 2)
    == if call.history.size < call.stream.plan().history_size() {
      :history_too_small(974)
    } else {
      none
    }
}

test "a byte stream names the end first, then a buffer that's too small, and then a wrong one" {
  var call = byte_call(:float_32, 2, :mu_law, (48_000, 8000))
  call.play(random_bytes(1, 999))
  if each(false, true) { call.hang_up() }

  call.history.fill(0.0)
  call.expect_refusal(:wrong_history)
  _ = Plan.new(16_000, 8000, Int(Quality.high), edit call.workspace)
  call.expect_refusal(:wrong_workspace)
  call.history.truncate(843)
  call.expect_refusal(:history_too_small(844))
  call.workspace.truncate(463)
  call.expect_refusal(:workspace_too_small(464))
}
