// The last stage of a conversion. It slides a filter bank along its input, and keeps its position
// as a whole number of samples and a fraction over `up`, so that no error can build up.

import ./bank { Bank }
import ./halving { block_size }

// Returns how many floats a stage needs for its line, which is the input that it's still using.
pub fn line_size(bank: Bank) -> Size { bank.taps + block_size }

pub type Stage {
  pub readonly bank: Bank,
  // How much of the line holds input.
  filled: Size,
  // Where in the line the next output's window starts.
  start: Size = 0,
  // The next output is `phase / up` of a sample after that window's center.
  phase: Size = 0,
  // How many outputs there have been.
  pub readonly made: Size = 0,
} where start <= filled <= line_size(bank) and phase < bank.up

// Starts a stage whose first output is at the instant of input number `delay`. The line has to
// start as silence.
pub fn Stage.new(bank: Bank, delay: Size) -> Stage {
  require delay <= bank.center()

  Stage { bank, filled: bank.center() - delay }
}

// Returns true if the next output's window hasn't all arrived.
pub fn Stage.needs_input(self) -> Bool { @filled - @start < @bank.taps }

pub fn Stage.push(edit self, edit line: [F32], input: [F32]) {
  require @needs_input(), line.size == line_size(@bank), input.size <= block_size

  if @filled + input.size > line.size {
    line.copy_items(@start, 0, @filled - @start)
    self = Stage { ..self, start: 0, filled: @filled - @start }
  }

  line[@filled..@filled + input.size].copy_from(input)
  @filled += input.size
}

// Writes outputs until there's no more room or it needs input, and returns how many it wrote.
pub simd fn Stage.run(edit self, table: [F32], line: [F32], edit output: [F32]) -> Size {
  require table.size == @bank.table_size(), line.size == line_size(@bank)

  bank = @bank
  whole_step = bank.down / bank.up
  phase_step = bank.down % bank.up
  var start = @start, phase = @phase, made: Size = 0
  while made < output.size and start + bank.taps <= @filled {
    output[made] = bank.value_at(table, line[start..start + bank.taps], phase)
    made += 1

    carry = Int(phase + phase_step >= bank.up)
    start += whole_step + carry
    phase = phase + phase_step - carry * bank.up
  }

  self = Stage { ..self, start, phase, made: @made + made }
  made
}
