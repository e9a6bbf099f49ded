// The last stage of a conversion. It slides a filter bank along its input, and keeps its position
// as a whole number of samples and a fraction over `up`, so that no error can build up.

import ./bank { Bank }
import ./halving { block_size }
import ./model { Signal }
import ./silence { as_sound, is_silent_at, make_sound, next_pause }
import ./tally { Tally }

// Returns how many floats a stage needs for its line, which is the input that it's still using.
pub fn line_size(bank: Bank) -> Size { bank.taps + block_size }

pub type Stage {
  pub readonly bank: Bank,
  // How much of the line holds input.
  filled: Size,
  // Where in the line the next output's window starts.
  start: Size = 0,
  // The next output is `phase / up` of a sample after that window's center.
  phase: Size = 0,
  // How many outputs there have been.
  pub readonly made: Tally = 0,
} where start <= filled <= line_size(bank) and phase < bank.up
  // Output never gets ahead of input.
  claim @made == 0 or @lead() >= 0
  claim @phase == @made * @bank.down % @bank.up

// How far the end of the input is past the next output's instant, in `up`ths of an input sample.
pub spec fn Stage.lead(self) -> Int { (@filled - @start - @bank.center()) * @bank.up - @phase }

// Where the input ends, in `up`ths of a sample after the first output's instant, if each output so
// far has moved the position on by exactly down/up. So only input may change this.
pub spec fn Stage.reach(self) -> Int { @made * @bank.down + @lead() }

// The number of the first sample in an output's window. The first output is at sample 0.
spec fn window_start(bank: Bank, output: Int) -> Int {
  output * bank.down / bank.up - bank.center()
}

// The number of the next sample that the stage will be given.
pub spec fn Stage.next(self) -> Int { window_start(@bank, @made) + @filled - @start }

// Says that the input that's waiting in the line is this signal's.
pub spec fn Stage.is_on(self, signal: Signal, line: [F32]) -> Bool {
  opaque

  @filled <= line.size and signal.has(line[@start..@filled], window_start(@bank, @made))
}

// Starts a stage whose first output is at the instant of input number `delay`. The line has to
// start as silence.
pub fn Stage.new(bank: Bank, delay: Size) -> Stage {
  require delay <= bank.center()
  claim result.bank == bank and result.made == 0 and result.reach() == -delay * bank.up
  claim result.next() == -delay

  Stage { bank, filled: bank.center() - delay }
}

// Returns true if the next output's window hasn't all arrived.
pub fn Stage.needs_input(self) -> Bool { @filled - @start < @bank.taps }

pub fn Stage.push(edit self, edit line: [F32], input: [F32]) {
  require @needs_input(), line.size == line_size(@bank), input.size <= block_size
  claim @bank == old @bank and @made == old @made
  claim @reach() == (old self).reach() + input.size * @bank.up
  claim if input.size == block_size { not @needs_input() }
  claim @next() == (old self).next() + input.size
  claim every signal: Signal {
    if (old self).is_on(signal, old line) and signal.has(input, (old self).next()) {
      @is_on(signal, line)
    }
  }

  if @filled + input.size > line.size {
    line.copy_items(@start, 0, @filled - @start)
    self = Stage { ..self, start: 0, filled: @filled - @start }
  }

  line[@filled..@filled + input.size].copy_from(input)
  @filled += input.size
}

// Writes outputs until there's no more room or it needs input, and returns how many it wrote. An
// output is silence if its whole window is, and otherwise sound.
pub fn Stage.run(edit self, table: [F32], line: [F32], edit output: [F32]) -> Size {
  require table.size == @bank.table_size(), line.size == line_size(@bank)
  claim @bank == old @bank and @made == old @made + result
  claim result <= output.size and (result == output.size or @needs_input())
  claim if output.size > 0 and not (old self).needs_input() { result > 0 }
  claim @reach() == (old self).reach() and @next() == (old self).next()
  claim every signal: Signal {
    if (old self).is_on(signal, line) {
      @is_on(signal, line) and every i in 0..result {
        identical(output[i], signal.filtered(@bank, table, old @made + i))
      }
    }
  }

  // Looking for silence at each output would make a short filter a fifth slower, so this goes by
  // whole stretches of silence and of sound.
  var made: Size = 0
  while made < output.size and not @needs_input() {
    decreases output.size - made

    pause = next_pause(line[..@filled], @start, @bank.taps)
    if pause.start == @start {
      made += @skip(table, line, pause.end, edit output[made..])
    } else {
      end = min(pause.start + @bank.taps - 1, @filled)
      made += @filter(table, line, end, edit output[made..])
    }
  }

  made
}

// Writes silence for each output whose window is in the line's first `end` floats, as far as
// there's room, and returns how many that is.
fn Stage.skip(edit self, table: [F32], line: [F32], end: Size, edit output: [F32]) -> Size {
  require table.size == @bank.table_size(), line.size == line_size(@bank)
  require @start + @bank.taps <= end <= @filled, output.size > 0
  proved require is_silent_at(line, @start, end - @start)
  claim @bank == old @bank and @made == old @made + result and 0 < result <= output.size
  claim @reach() == (old self).reach() and @next() == (old self).next()
  claim every signal: Signal {
    if (old self).is_on(signal, line) {
      @is_on(signal, line) and every i in 0..result {
        identical(output[i], signal.filtered(@bank, table, old @made + i))
      }
    }
  }

  // These are in `up`ths of a sample.
  span = (end - @bank.taps + 1 - @start) * @bank.up - @phase
  made = min(span.ceil_div(@bank.down), output.size)
  moved = @phase + made * @bank.down

  prove every signal: Signal {
    if @is_on(signal, line) {
      every i in 0..made { identical(signal.filtered(@bank, table, @made + i), F32(0)) }
    }
  } by {
    prove every i in 0..made { identical(signal.filtered(@bank, table, @made + i), F32(0)) } by {
      steps_add_up(@bank, @made, i)
      prove i * @bank.down < span
      prove @start + (@phase + i * @bank.down) / @bank.up + @bank.taps <= end
    }
  }

  proof steps_add_up(@bank, @made, made)
  output[..made].fill(0.0)
  self = Stage {
    ..self,
    start: @start + moved / @bank.up,
    phase: moved % @bank.up,
    made: tally.add(@made, made),
  }

  made
}

// Several outputs move the position as far at once as they would one by one.
proof fn steps_add_up(bank: Bank, made: Int, more: Int) {
  require made >= 0, more >= 0

  spec moved = made * bank.down % bank.up + more * bank.down
  claim window_start(bank, made + more) == window_start(bank, made) + moved / bank.up
  claim (made + more) * bank.down % bank.up == moved % bank.up
}

// This is like `skip`, but for windows that all have sound in them.
simd fn Stage.filter(edit self, table: [F32], line: [F32], end: Size, edit output: [F32]) -> Size {
  require table.size == @bank.table_size(), line.size == line_size(@bank)
  require @start + @bank.taps <= end <= @filled, output.size > 0
  proved require every at in @start..=end - @bank.taps { not is_silent_at(line, at, @bank.taps) }
  claim @bank == old @bank and @made == old @made + result and 0 < result <= output.size
  claim @reach() == (old self).reach() and @next() == (old self).next()
  claim every signal: Signal {
    if (old self).is_on(signal, line) {
      @is_on(signal, line) and every i in 0..result {
        identical(output[i], signal.filtered(@bank, table, old @made + i))
      }
    }
  }

  bank = @bank
  whole_step = bank.down / bank.up
  phase_step = bank.down % bank.up
  var start = @start, phase = @phase, made: Size = 0
  while made < output.size and start + bank.taps <= end {
    invariant start * bank.up + phase == @start * bank.up + @phase + made * bank.down
    invariant phase == (@made + made) * bank.down % bank.up
    invariant start - @start == window_start(bank, @made + made) - window_start(bank, @made)
    invariant every signal: Signal {
      if @is_on(signal, line) {
        every i in 0..made {
          identical(as_sound(output[i]), signal.filtered(bank, table, @made + i))
        }
      }
    }

    output[made] = bank.value_at(table, line[start..start + bank.taps], phase)
    proof model.window_decides_silence(output[made], line, start, line[start..start + bank.taps])
    prove every signal: Signal {
      if @is_on(signal, line) {
        identical(
          model.silence_or_sound(output[made], line[start..start + bank.taps]),
          signal.filtered(bank, table, @made + made),
        )
      }
    }

    made += 1

    carry = Int(phase + phase_step >= bank.up)
    start += whole_step + carry
    phase = phase + phase_step - carry * bank.up
  }

  make_sound(edit output[..made])
  self = Stage { ..self, start, phase, made: tally.add(@made, made) }
  made
}
