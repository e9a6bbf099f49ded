// Joins the stages of a conversion: any number of halvings, and then one polyphase stage.
//
// Input goes through all the halvings at once, a block at a time, and waits in the polyphase
// stage's line until there's room for its output. A block is only taken when that stage has run
// dry.

part proofs/chain

import ./bank { Bank }
import ./halving { Cascade, Place, block_size, lead_in, stage_history }
import ./model { Signal }
import ./pcm
import ./polyphase { Stage, line_size }
import ./tally { Tally }

pub data Route { halvings: halving.Count, bank: Bank }

// The history is the polyphase stage's line, followed by what the halvings remember.
pub fn Route.history_size(self) -> Size { line_size(@bank) + @halvings * stage_history }

// Counts of samples, except that a byte stream counts what it consumed and produced in bytes.
pub data Progress {
  // Read from the input.
  consumed: Tally = 0,
  // Written to the output.
  produced: Tally = 0,
  // Written as the highest or lowest value because they were beyond it.
  clamped: Tally = 0,
}

pub fn Progress.add(edit self, step: Progress) {
  @consumed = tally.add(@consumed, step.consumed)
  @produced = tally.add(@produced, step.produced)
  @clamped = tally.add(@clamped, step.clamped)
}

pub type Chain { pub readonly cascade: Cascade, pub readonly stage: Stage }

// How much input the positions of all the stages account for, in `up`ths of an input sample.
pub spec fn Chain.reach(self) -> Int {
  up = @stage.bank.up
  (@stage.reach() + lead_in * up) * (1 << @cascade.stages) + (@cascade.pending - lead_in) * up
}

// Says that a chain on this route has taken and given exactly these totals.
pub spec fn Chain.is_at(self, route: Route, totals: Progress) -> Bool {
  @stage.bank == route.bank
    and @cascade.stages == route.halvings
    and @stage.made == totals.produced
    and @reach() == totals.consumed * route.bank.up
}

pub fn Chain.new(route: Route, edit history: [F32]) -> Chain {
  require history.size >= route.history_size()
  claim result.stage.bank == route.bank and result.cascade.stages == route.halvings
  claim result.stage.made == 0 and result.reach() == 0
  claim identical(history[route.history_size()..], (old history)[route.history_size()..])
  claim every signal: Signal {
    if signal.halvings == 0 { result.has_reached(Place { signal, next: 0 }, history) }
  }

  history[..route.history_size()].fill(0.0)
  cascade = Cascade.new(route.halvings)
  stage = Stage.new(route.bank, halving.delay(route.halvings))
  prove every signal: Signal {
    if signal.halvings == 0 {
      Chain { cascade, stage }.has_reached(Place { signal, next: 0 }, history)
    }
  } by {
    halving.starts_in_silence(route.halvings, history[line_size(route.bank)..], signal)
  }

  Chain { cascade, stage }
}

fn Chain.history_size(self) -> Size { line_size(@stage.bank) + @cascade.stages * stage_history }

// Converts until it needs more input or more room for output. The input is in 16-bit steps.
pub fn Chain.convert<Sample: Number>(
  edit self,
  workspace: [F32],
  edit history: [F32],
  input: [Sample],
  edit output: [i16],
) -> Progress {
  require workspace.size >= @stage.bank.table_size(), history.size >= @history_size()
  claim @stage.bank == old @stage.bank and @cascade.stages == old @cascade.stages
  claim result.consumed <= input.size and result.clamped <= result.produced <= output.size
  claim result.produced == output.size or (result.consumed == input.size and @stage.needs_input())
  claim if (old @stage).needs_input() { result.consumed >= min(input.size, block_size) }
  claim if not (old @stage).needs_input() and output.size > 0 { result.produced > 0 }
  claim @stage.made == old @stage.made + result.produced
  claim @reach() == (old self).reach() + result.consumed * @stage.bank.up
  claim output[result.produced..] == (old output)[result.produced..]
  claim identical(history[@history_size()..], (old history)[@history_size()..])
  claim every place: Place {
    if (old self).has_reached(place, old history) and place.is_before(input[..result.consumed]) {
      @has_reached(place.after(result.consumed), history)
        and @gave(place.down(@cascade.stages).signal, workspace, output, result)
    }
  }

  var progress = Progress {}, block = [F32(0); block_size]
  loop {
    invariant if progress.consumed == 0 and progress.produced == 0 { @stage == old @stage }
    invariant if (old @stage).needs_input() {
      progress == Progress {} or progress.consumed >= min(input.size, block_size)
    }

    invariant @reach() == (old self).reach() + progress.consumed * @stage.bank.up
    invariant every place: Place {
      if (old self).has_reached(place, old history)
          and place.is_before(input[..progress.consumed]) {
        @has_reached(place.after(progress.consumed), history)
          and @gave(place.down(@cascade.stages).signal, workspace, output, progress)
      }
    }

    decreases input.size - progress.consumed + output.size - progress.produced

    if @stage.needs_input() {
      size = min(input.size - progress.consumed, block_size)
      if size == 0 { return progress }
      pcm.to_floats(input[progress.consumed..progress.consumed + size], edit block[..size])
      prove every place: Place {
        if place.is_before(input[..progress.consumed + size]) {
          place.is_before(input[..progress.consumed])
            and place.signal.has(block[..size], place.after(progress.consumed).next)
        }
      }

      @push(edit history, edit block[..size])
      progress.consumed += size
    } else {
      if progress.produced == output.size { return progress }
      @pull(workspace, history, edit block, edit output, edit progress)
    }
  }
}

// Fills the output, as if the input went on as silence. It can't be given real input afterward.
pub fn Chain.drain(
  edit self,
  workspace: [F32],
  edit history: [F32],
  edit output: [i16],
) -> Progress {
  require workspace.size >= @stage.bank.table_size(), history.size >= @history_size()
  claim @stage.bank == old @stage.bank and @cascade.stages <= old @cascade.stages
  claim result.consumed == 0 and result.clamped <= result.produced == output.size
  claim identical(history[(old self).history_size()..], (old history)[(old self).history_size()..])
  claim @stage.made == old @stage.made + result.produced
  claim every signal: Signal {
    if (old self).has_passed(signal, old history) {
      @has_passed(signal, history) and @gave(signal, workspace, output, result)
    }
  }

  var progress = Progress {}, block = [F32(0); block_size]
  while progress.produced < output.size {
    invariant every signal: Signal {
      if (old self).has_passed(signal, old history) {
        @has_passed(signal, history) and @gave(signal, workspace, output, progress)
      }
    }

    decreases (output.size - progress.produced, @cascade.stages, Int(@stage.needs_input()))

    spec before = self
    spec held = history
    if not @stage.needs_input() {
      @pull(workspace, history, edit block, edit output, edit progress)
      prove every signal: Signal {
        if before.has_passed(signal, held) {
          identical(@tail_place(signal), before.tail_place(signal))
            and identical(@tail_place(signal).down(@cascade.stages).signal, signal)
        }
      }
    } else if @cascade.stages > 0 {
      // Silence for the first stage would take twice as long with each halving, so the stages are
      // ended one by one.
      size = @cascade.end_first_stage(edit history[line_size(@stage.bank)..], edit block)
      prove every signal: Signal {
        if before.has_passed(signal, held) {
          rest = before.tail_place(signal).halved()
          @has_reached(rest, history)
            and rest.signal.has(block[..size], rest.next)
            and rest.next + size == rest.signal.end()
        }
      }

      @push(edit history, edit block[..size])
      prove every signal: Signal {
        if before.has_passed(signal, held) {
          identical(before.tail_place(signal).halved().after(size), @tail_place(signal))
        }
      }
    } else {
      block.fill(0.0)
      prove every signal: Signal {
        if before.has_passed(signal, held) { signal.has(block, @stage.next()) }
      }

      @push(edit history, edit block)
    }

    prove every signal: Signal {
      if before.has_passed(signal, held) { @has_passed(signal, history) }
    }
  }

  progress
}

// Sends a block through the halvings and into the line.
fn Chain.push(edit self, edit history: [F32], edit block: [F32]) {
  require @stage.needs_input(), history.size >= @history_size(), block.size <= block_size
  claim @stage.bank == old @stage.bank and @cascade.stages == old @cascade.stages
  claim @stage.made == old @stage.made
  claim @reach() == (old self).reach() + block.size * @stage.bank.up
  claim if @cascade.stages == 0 and block.size == block_size { not @stage.needs_input() }
  claim identical(history[@history_size()..], (old history)[@history_size()..])
  claim every place: Place {
    if (old self).has_reached(place, old history) and place.signal.has(old block, place.next) {
      @has_reached(place.after(block.size), history)
    }
  }

  line = line_size(@stage.bank)
  size = @cascade.run(edit history[line..], edit block)
  @stage.push(edit history[..line], block[..size])
}

// Writes up to a block more of the output, using `block` as scratch space.
fn Chain.pull(
  edit self,
  workspace: [F32],
  history: [F32],
  edit block: [F32],
  edit output: [i16],
  edit progress: Progress,
) {
  require workspace.size >= @stage.bank.table_size(), history.size >= @history_size()
  require not @stage.needs_input(), progress.produced < output.size, block.size == block_size
  require progress.clamped <= progress.produced
  claim @stage.bank == old @stage.bank and @cascade == old @cascade
  claim @stage.reach() == (old @stage).reach()
  claim progress.consumed == old progress.consumed and progress.clamped <= progress.produced
  claim old progress.produced < progress.produced <= output.size
  claim @stage.made - old @stage.made == progress.produced - old progress.produced
  claim output[progress.produced..] == (old output)[progress.produced..]
  claim every place: Place {
    if (old self).has_reached(place, history) {
      @has_reached(place, history)
        and if (old self).gave(
          place.down(@cascade.stages).signal,
          workspace,
          old output,
          old progress,
        ) {
          @gave(place.down(@cascade.stages).signal, workspace, output, progress)
        }
    }
  }

  at = progress.produced
  first = @stage.made
  room = min(output.size - at, block.size)
  table = workspace[..@stage.bank.table_size()]
  size = @stage.run(table, history[..line_size(@stage.bank)], edit block[..room])
  progress.clamped += pcm.to_samples(block[..size], first, edit output[at..at + size])
  prove every signal: Signal {
    if (old @stage).is_on(signal, history[..line_size(@stage.bank)]) {
      signal.gives(
        @stage.bank,
        table,
        first,
        output[at..at + size],
        progress.clamped - old progress.clamped,
      )
    }
  } by {
    model.block_is_counted(signal, @stage.bank, table, first, block[..size], size)
  }

  progress.produced += size
}
