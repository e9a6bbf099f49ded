// Draws what a daemon does to its buffers, and compares the refusals with a plain model of whose
// each buffer is.

import /dsp/chain { Progress }
import /dsp/quality { Quality }
import /plan { Plan, enough_history, enough_workspace }
import /stream { Stream }
import ./daemon { Call }
import ./recordings { Cut, Rate, loud_noise }

// What a daemon asks a plan for. A tight workspace has room for only the smaller kind of table.
data Request { input_rate: Rate, output_rate: Rate, quality: Quality, is_tight: Bool }

type Bit = Int where 0 <= it < 32

// How one request differs from another. The closest ones are the hardest to tell apart.
type Change = same | input_bit(Bit) | output_bit(Bit) | swapped | doubled | quality(Quality) | room

// A change that gives no valid rate is left out.
fn Request.changed(self, change: Change) -> Request {
  match change {
    :same => self
    :input_bit(bit) => @at_rates(Int(@input_rate) ^ (1 << bit), @output_rate)
    :output_bit(bit) => @at_rates(@input_rate, Int(@output_rate) ^ (1 << bit))
    :swapped => @at_rates(@output_rate, @input_rate)
    :doubled => @at_rates(2 * Int(@input_rate), 2 * Int(@output_rate))
    :quality(quality) => Request { ..self, quality }
    :room => Request { ..self, is_tight: not @is_tight }
  }
}

fn Request.at_rates(self, from: Int, to: Int) -> Request {
  input_rate = Rate.of(from) else return self
  output_rate = Rate.of(to) else return self
  Request { ..self, input_rate, output_rate }
}

// Returns the plan, and a name that two plans share if their buffers will do for each other.
fn Request.plan(self, edit workspace: [F32]) -> (Plan, Text) {
  var room = workspace.size
  level = Int(@quality)
  _ = Plan.new(@input_rate, @output_rate, level, edit workspace[..0]) catch e {
    if @is_tight and e is :workspace_too_small(least) { room = least }
  }

  plan = Plan.new(@input_rate, @output_rate, level, edit workspace[..room])
  is_exact = plan.route is some(route) and route.bank.phases is :exact
  (plan, "{@input_rate} to {@output_rate}, {@quality}, {is_exact}")
}

// These rates have two kinds of table at each quality, and both are quick to design.
const usual = Request { input_rate: 7800, output_rate: 8000, quality: :low, is_tight: false }

// What a daemon does to a workspace.
type Reuse = plan(Change) | fill(F32)

test "a workspace is refused exactly if the last to write there wasn't the stream's plan" (
  drawn: Request?,
  reuses: [Reuse; 6],
) {
  request = drawn else usual
  var workspace = List.filled(enough_workspace, F32(0))
  var history = List.filled(enough_history, F32(0))
  (plan, name) = request.plan(edit workspace)
  stream = Stream.new(plan, edit history)
  var undisturbed = Call { workspace, history, stream }
  var call = copy undisturbed, owner: Text? = name
  for reuse in reuses {
    match reuse {
      :plan(change) => {
        (other, other_name) = request.changed(change).plan(edit call.workspace)
        if other.input_rate != other.output_rate { owner = other_name }
      }
      :fill(value) => {
        call.workspace.fill(value)
        owner = none
      }
    }

    if owner == name or plan.input_rate == plan.output_rate {
      input = loud_noise(1, 200)
      expect call.offer(input, 100) == undisturbed.offer(input, 100)
      expect call.heard == undisturbed.heard
    } else {
      call.expect_refusal(:wrong_workspace)
    }
  }
}

// One of two streams, or of two histories.
type Slot = Int where 0 <= it <= 1

// What a daemon does with a stream and a history.
type Step = start | convert(Cut, Cut) | finish(Cut) | copy_other | fill(F32) | plan

test "a history is refused exactly if it wasn't left by the stream's plan, at the stream's totals" (
  drawn: Request?,
  change: Change,
  steps: List<(Slot, Slot, Step)>,
) {
  first = drawn else usual
  requests = [first, first.changed(change)]
  var calls = List<Call<Stream>>(), names = List<Text>()
  for request in requests {
    var workspace = List.filled(enough_workspace, F32(0))
    (plan, name) = request.plan(edit workspace)

    // It's this large so that a plan can be made in it.
    var history = List.filled(enough_workspace, F32(0))
    stream = Stream.new(plan, edit history)
    calls.push(Call { workspace, history, stream })
    names.push(name)
  }

  has_filters = requests.map(request => request.input_rate != request.output_rate)
  var histories = calls.map(call => call.history)
  var owners: List<(Text, Progress)?> = [(names[0], Progress {}), (names[1], Progress {})]
  for (who, at, step) in steps {
    edit call = calls[who]
    call.history = histories[at]
    is_good = not has_filters[who] or owners[at] == (names[who], call.stream.totals())
    if not is_good { call.expect_refusal(:wrong_history) }

    match step {
      :start => call.stream = Stream.new(call.stream.plan, edit call.history)
      :convert(size, room) => {
        if not is_good or call.stream.has_ended { continue }
        _ = call.offer(loud_noise(size, size), room)
      }
      :finish(room) => {
        if not is_good { continue }
        _ = call.fetch_end(room)
      }
      :copy_other => call.history = histories[1 - at]
      :fill(value) => call.history.fill(value)
      :plan => _ = requests[who].plan(edit call.history)
    }

    histories[at] = call.history
    owners[at] = match step {
      :copy_other => owners[1 - at]
      :fill(_) => none
      _ if not has_filters[who] => owners[at]
      :plan => none
      :start | :convert(_, _) | :finish(_) => (names[who], call.stream.totals())
    }
  }
}
