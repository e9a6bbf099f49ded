import ./dsp/quality { Quality }
import ./tests/daemon { Call, bits_of, byte_call, samples_of }
import ./tests/recordings { random_bytes, rate_pairs }

// The tests from here on are of refusals.

// Returns why a stream can't start in this call's history, and expects that to change nothing.
fn refusal_to_start(call: Call<ByteStream>, input: Int, channels: Int, output: Int) -> Refusal? {
  var history = call.history
  _ = ByteStream.new(call.stream.plan(), edit history, input, channels, output) catch e {
    expect bits_of(history) == bits_of(call.history)
    return e
  }

  none
}

test "starting names an unknown encoding first, then the channels, and then the history" {
  var call = byte_call(:signed_16, rates: (each(u32(8000), 44_100), 8000))
  call.play(random_bytes(1, 100))
  if each(false, true) { call.history.clear() }

  for (input, channels, output) in [(7, 1, 0), (-1, 1, 0), (0, 1, 3), (0, 1, -1), (7, 0, 0)] {
    expect refusal_to_start(call, input, channels, output) == :unknown_encoding
  }

  expect refusal_to_start(call, 0, 0, 3) == :unknown_encoding
  for channels in [0, 9, 257, -1] {
    expect refusal_to_start(call, 0, channels, 0) == :bad_channel_count
  }

  expect refusal_to_start(call, 6, 8, 2)
    == if call.history.size < call.stream.plan().history_size() {
      :history_too_small(974)
    } else {
      none
    }
}

test "a history is refused if its stream had another format, or was of the other kind" {
  rates = (u32(44_100), u32(8000))
  var calls = [
    byte_call(:signed_16, rates: rates),
    byte_call(:signed_16, 2, rates: rates),
    byte_call(:signed_16, 1, :a_law, rates),
  ].list()
  workspace = calls[0].workspace
  var of_samples = copy calls[0].history, output = [i16(0); 10]
  var samples = Stream.new(calls[0].stream.plan(), edit of_samples)
  histories = calls.map(call => call.history) + [of_samples]

  for who, edit call in calls {
    for whose, history in histories {
      call.history = history
      if whose != who { call.expect_refusal(:wrong_history) }
    }

    call.history = histories[who]
    expect samples.convert(workspace, edit call.history, [1], edit output) fails :wrong_history
    expect samples.finish(workspace, edit call.history, edit output) fails :wrong_history
    call.play([1, 2, 3, 4])
    call.hang_up()
  }

  expect samples.convert(workspace, edit of_samples, [1], edit output).consumed == 1
  expect samples.finish(workspace, edit of_samples, edit output).produced == 1
}

test "a history is refused if it's behind by as little as one byte of a frame" {
  var call = byte_call(:signed_24, 2, rates: (48_000, 8000))
  stale = call.history
  call.play([1])
  call.history = stale
  call.expect_refusal(:wrong_history)
}

test "the end is named first, then a buffer that's too small, and then one that's wrong" {
  var call = byte_call(:float_32, 2, :mu_law, (48_000, 8000))
  call.play(random_bytes(1, 999))
  if each(false, true) { call.hang_up() }

  call.history.fill(0.0)
  call.expect_refusal(:wrong_history)
  _ = Plan.new(16_000, 8000, Int(Quality.high), edit call.workspace)
  call.expect_refusal(:wrong_workspace)
  call.history.truncate(843)
  call.expect_refusal(:history_too_small(844))
  call.workspace.truncate(463)
  call.expect_refusal(:workspace_too_small(464))
}

test "a stream that has ended takes no more bytes, even to complete a frame" {
  var call = byte_call(:signed_24, rates: each(rate_pairs)).after([1, 2, 3, 4, 5])
  expect call.offer([6], 10) fails :already_ended
  totals = call.stream.totals()
  call.hang_up()
  expect call.stream.totals() == totals
}

test "equal rates take another stream's buffers, and leave them as they were" {
  other = byte_call(:signed_16, rates: (48_000, 8000))
  var call = Call { ..other, stream: byte_call(:signed_16).stream }
  call.stream = ByteStream.new(call.stream.plan(), edit call.history, 3, 2, 0)
  ended = call.after([0x81, 0x83])
  expect samples_of(ended) == [512]
  expect ended.workspace == other.workspace and ended.history == other.history
}
