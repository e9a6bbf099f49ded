import ./dsp/quality { Quality }
import ./plan { ample_workspace, enough_history, enough_workspace }
import ./tests/daemon { Call, sample_call }
import ./tests/recordings { Cut, Pair, Rate, loud_noise, rate_pairs, second_of_tone }

test "a buffer that's too small is refused, and the stream is as it was" {
  var call = sample_call((48_000, 8000)), output = [i16(0); 100]
  var untouched = copy call
  input = loud_noise(1, 600)
  expect Stream.new(call.stream.plan, edit call.history[1..]) fails :history_too_small(700)
  expect call.stream.convert(
    call.workspace,
    edit call.history[1..],
    input,
    edit output,
  ) fails :history_too_small(700)
  expect call.stream.convert(
    call.workspace[1..],
    edit call.history,
    input,
    edit output,
  ) fails :workspace_too_small(176)

  call.play(input)
  untouched.play(input)
  expect call.heard == untouched.heard
}

test "finish names the buffer that's too small, even after the end, and can be tried again" {
  var call = sample_call((48_000, 8000)), output = [i16(0); 100]
  call.play(loud_noise(1, 600))
  if each(false, true) {
    _ = call.stream.finish(call.workspace, edit call.history, edit output[..3])
  }

  var untouched = copy call
  expect call.stream.finish(
    call.workspace,
    edit call.history[1..],
    edit output,
  ) fails :history_too_small(700)
  expect call.stream.finish(
    call.workspace[1..],
    edit call.history,
    edit output,
  ) fails :workspace_too_small(176)
  expect call.stream == untouched.stream

  call.hang_up()
  untouched.hang_up()
  expect call.heard == untouched.heard
}

test "the history past the plan's part is left alone" {
  var call = sample_call(each(rate_pairs))
  used = call.history.size
  call.history.grow_by(600, 7.0)
  call.stream = Stream.new(call.stream.plan, edit call.history)
  call.play(loud_noise(1, 1500))
  call.hang_up()
  expect call.history[used..].all(value => value == 7.0)
}

test "the highest ratio holds one sample for as long as it's asked to" {
  var call = sample_call((1, 4_294_967_295), :high), output = [i16(0); 100]
  call.play([10_000])
  expect call.stream.finish(call.workspace, edit call.history, edit output).produced == 100
  expect call.stream.owed() == 4_294_967_195

  // A lone sample's peak is lowered by the part of the band that's removed.
  expect output.all(sample => 9498 <= sample <= 9502)
}

test "a stream that has ended takes no more input, and gives no more output" {
  var call = sample_call(each(rate_pairs)), output = [i16(0); 10]
  call.play(loud_noise(1, 50))
  call.hang_up()
  expect call.offer([1], 10) fails :already_ended
  expect call.stream.finish(call.workspace, edit call.history, edit output) == Progress {}
}

test "16-bit samples give the same output as floats, taken as the stream asks for them" (
  pair: Pair,
  room: Cut,
) {
  input = loud_noise(pair, 1500)
  var samples = sample_call(rate_pairs[pair])
  var floats = copy samples, output = List.filled(room + 1, i16(0))
  samples.play(input)
  while floats.stream.totals() != samples.stream.totals() {
    piece = input[floats.stream.totals().consumed..].first_items(floats.stream.appetite(room + 1))
    values = piece.map(sample => F32(sample))
    step = floats.stream.advance(floats.workspace, edit floats.history, values, edit output)
    expect step.consumed == piece.size and step != Progress {}
    floats.heard.extend(output[..step.produced])
  }

  expect floats.heard == samples.heard
}

// The tests from here on mix up the buffers.

// This is 20 ms at 44.1 kHz.
const frame = 882

// Starts a call from 44.1 to 8 kHz on high, in buffers of the published sizes.
fn ample_call() -> Call<Stream> {
  var workspace = List.filled(ample_workspace, F32(0))
  var history = List.filled(enough_history, F32(0))
  stream = Stream.new(Plan.new(44_100, 8000, Int(Quality.high), edit workspace), edit history)
  Call { workspace, history, stream }
}

// Plays the rest of the tone, and expects all of it to sound as if nothing had happened.
fn expect_undisturbed(call: Call<Stream>) {
  tone = second_of_tone()
  heard = call.after(tone[call.stream.totals().consumed..]).heard
  expect heard.size == 8000 and heard == ample_call().after(tone).heard
}

test "a workspace that's been planned over is refused, until the first plan is made there again" {
  var call = ample_call()
  call.play(second_of_tone()[..frame])
  _ = Plan.new(11_025, 8000, Int(Quality.high), edit call.workspace)
  call.expect_refusal(:wrong_workspace)
  expect call.stream.totals() == Progress { consumed: 882, produced: 84, clamped: 0 }

  _ = Plan.new(44_100, 8000, Int(Quality.high), edit call.workspace)
  expect_undisturbed(call)
}

test "a workspace that no plan was made in is refused" {
  var call = ample_call()
  call.workspace.fill(F32.from_bits(each(u32(0), 0xffff_ffff)))
  call.expect_refusal(:wrong_workspace)
}

test "a workspace for the same rates is refused if its quality or its kind of table differs" {
  (quality, room) = each((Quality.medium, ample_workspace), (:high, enough_workspace))
  var call = ample_call()
  _ = Plan.new(44_100, 8000, Int(quality), edit call.workspace[..room])
  call.expect_refusal(:wrong_workspace)
}

test "planning that writes nothing leaves the workspace good" {
  var call = ample_call()
  call.play(second_of_tone()[..frame])
  before = call.workspace
  _ = Plan.new(8000, 8000, Int(Quality.high), edit call.workspace)
  expect Plan.new(0, 8000, Int(Quality.high), edit call.workspace) fails :zero_rate
  expect Plan.new(
    11_025,
    8000,
    Int(Quality.high),
    edit call.workspace[..100],
  ) fails :workspace_too_small(_)
  expect call.workspace == before
  expect_undisturbed(call)
}

test "a history that another stream has taken over is refused, and that stream is undisturbed" {
  var first = ample_call()
  first.play([i16(0); 4410])
  var second = Call { ..first, heard: [] }
  second.stream = Stream.new(first.stream.plan, edit second.history)
  second.play(second_of_tone()[..frame])
  first.history = second.history
  first.expect_refusal(:wrong_history)

  second.history = first.history
  expect_undisturbed(second)
}

test "a new stream is refused a blank history or another plan's, but not its own" {
  var call = ample_call()
  own = call.history
  call.history.fill(0.0)
  call.expect_refusal(:wrong_history)
  _ = Stream.new(sample_call((48_000, 8000), :high).stream.plan, edit call.history)
  call.expect_refusal(:wrong_history)

  call.history = own
  expect_undisturbed(call)
}

test "copies of the plan's parts will do, and the history that's left behind is refused" {
  tone = second_of_tone()
  var call = ample_call()
  call.play(tone[..frame])
  workspace = call.workspace[..call.stream.plan.workspace_size()]
  history = call.history[..call.stream.plan.history_size()]
  var moved = Call { ..call, workspace, history }
  moved.play(tone[frame..2 * frame])

  call.stream = moved.stream
  call.expect_refusal(:wrong_history)
  expect_undisturbed(moved)
}

test "the end is named first, then a buffer that's too small, and then one that's wrong" {
  var call = ample_call()
  if each(false, true) { call.hang_up() }
  workspace_size = call.stream.plan.workspace_size()
  history_size = call.stream.plan.history_size()

  call.history.fill(0.0)
  call.expect_refusal(:wrong_history)
  call.workspace.fill(0.0)
  call.expect_refusal(:wrong_workspace)
  call.history.truncate(history_size - 1)
  call.expect_refusal(:history_too_small(history_size))
  call.workspace.truncate(workspace_size - 1)
  call.expect_refusal(:workspace_too_small(workspace_size))
}

test "equal rates take empty buffers or another stream's, and leave them as they were" {
  var other = ample_call(), call = sample_call((8000, 8000), :high)
  other.play(second_of_tone()[..frame])
  if each(false, true) { call = Call { ..other, stream: call.stream, heard: [] } }

  before = call
  call.stream = Stream.new(call.stream.plan, edit call.history)
  call.play([1, -2, 3])
  call.hang_up()
  expect call.heard == [1, -2, 3]
  expect call.workspace == before.workspace and call.history == before.history
}

// What a daemon asks a plan for. A tight workspace has room for only the smaller kind of table.
data Request { input_rate: Rate, output_rate: Rate, quality: Quality, is_tight: Bool }

type Bit = Int where 0 <= it < 32

// How one request differs from another. The closest ones are the hardest to tell apart.
type Change = same | input_bit(Bit) | output_bit(Bit) | swapped | doubled | quality(Quality) | room

// A change that gives no valid rate is left out.
fn Request.changed(self, change: Change) -> Request {
  match change {
    :same => self
    :input_bit(bit) => @at_rates(Int(@input_rate) ^ (1 << bit), @output_rate)
    :output_bit(bit) => @at_rates(@input_rate, Int(@output_rate) ^ (1 << bit))
    :swapped => @at_rates(@output_rate, @input_rate)
    :doubled => @at_rates(2 * Int(@input_rate), 2 * Int(@output_rate))
    :quality(quality) => Request { ..self, quality }
    :room => Request { ..self, is_tight: not @is_tight }
  }
}

fn Request.at_rates(self, from: Int, to: Int) -> Request {
  input_rate = Rate.of(from) else return self
  output_rate = Rate.of(to) else return self
  Request { ..self, input_rate, output_rate }
}

// Returns the plan, and a name that two plans share if their buffers will do for each other.
fn Request.plan(self, edit workspace: [F32]) -> (Plan, Text) {
  var room = workspace.size
  level = Int(@quality)
  _ = Plan.new(@input_rate, @output_rate, level, edit workspace[..0]) catch e {
    if @is_tight and e is :workspace_too_small(least) { room = least }
  }

  plan = Plan.new(@input_rate, @output_rate, level, edit workspace[..room])
  is_exact = plan.route is some(route) and route.bank.phases is :exact
  (plan, "{@input_rate} to {@output_rate}, {@quality}, {is_exact}")
}

// These rates have two kinds of table at each quality, and both are quick to design.
const usual = Request { input_rate: 7800, output_rate: 8000, quality: :low, is_tight: false }

// What a daemon does to a workspace.
type Reuse = plan(Change) | fill(F32)

test "a workspace is refused exactly if the last to write there wasn't the stream's plan" (
  drawn: Request?,
  reuses: [Reuse; 6],
) {
  request = drawn else usual
  var workspace = List.filled(enough_workspace, F32(0))
  var history = List.filled(enough_history, F32(0))
  (plan, name) = request.plan(edit workspace)
  stream = Stream.new(plan, edit history)
  var undisturbed = Call { workspace, history, stream }
  var call = copy undisturbed, owner: Text? = name
  for reuse in reuses {
    match reuse {
      :plan(change) => {
        (other, other_name) = request.changed(change).plan(edit call.workspace)
        if other.input_rate != other.output_rate { owner = other_name }
      }
      :fill(value) => {
        call.workspace.fill(value)
        owner = none
      }
    }

    if owner == name or plan.input_rate == plan.output_rate {
      input = loud_noise(1, 200)
      expect call.offer(input, 100) == undisturbed.offer(input, 100)
      expect call.heard == undisturbed.heard
    } else {
      call.expect_refusal(:wrong_workspace)
    }
  }
}

// One of two streams, or of two histories.
type Slot = Int where 0 <= it <= 1

// What a daemon does with a stream and a history.
type Step = start | convert(Cut, Cut) | finish(Cut) | copy_other | fill(F32) | plan

test "a history is refused exactly if it wasn't left by the stream's plan, at the stream's totals" (
  drawn: Request?,
  change: Change,
  steps: List<(Slot, Slot, Step)>,
) {
  first = drawn else usual
  requests = [first, first.changed(change)]
  var calls = List<Call<Stream>>(), names = List<Text>()
  for request in requests {
    var workspace = List.filled(enough_workspace, F32(0))
    (plan, name) = request.plan(edit workspace)

    // It's this large so that a plan can be made in it.
    var history = List.filled(enough_workspace, F32(0))
    stream = Stream.new(plan, edit history)
    calls.push(Call { workspace, history, stream })
    names.push(name)
  }

  has_filters = requests.map(request => request.input_rate != request.output_rate)
  var histories = calls.map(call => call.history)
  var owners: List<(Text, Progress)?> = [(names[0], Progress {}), (names[1], Progress {})]
  for (who, at, step) in steps {
    edit call = calls[who]
    call.history = histories[at]
    is_good = not has_filters[who] or owners[at] == (names[who], call.stream.totals())
    if not is_good { call.expect_refusal(:wrong_history) }

    match step {
      :start => call.stream = Stream.new(call.stream.plan, edit call.history)
      :convert(size, room) => {
        if not is_good or call.stream.has_ended { continue }
        _ = call.offer(loud_noise(size, size), room)
      }
      :finish(room) => {
        if not is_good { continue }
        _ = call.fetch_end(room)
      }
      :copy_other => call.history = histories[1 - at]
      :fill(value) => call.history.fill(value)
      :plan => _ = requests[who].plan(edit call.history)
    }

    histories[at] = call.history
    owners[at] = match step {
      :copy_other => owners[1 - at]
      :fill(_) => none
      _ if not has_filters[who] => owners[at]
      :plan => none
      :start | :convert(_, _) | :finish(_) => (names[who], call.stream.totals())
    }
  }
}
