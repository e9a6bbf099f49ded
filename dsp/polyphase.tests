import ./quality { recipe }
import ./silence { is_silence }
import ./tones { noise }

type Ratio { up: Small, down: Small } where down < 3 * up
type Small = Int where 1 <= it <= 9
type Cut = Int where 1 <= it <= block_size
type Delay = Int where 0 <= it <= 22

// The plain version: works out each output's instant from its number, in the whole signal.
fn plain(bank: Bank, table: [F32], signal: [F32], delay: Size) -> List<F32> {
  padded = List.filled(bank.center(), F32(0)) + signal
  var output = List<F32>()
  loop {
    instant = output.size * bank.down
    start = delay + instant / bank.up
    if start + bank.taps > padded.size { return output }
    window = padded[start..start + bank.taps]
    value = bank.value_at(table, window, instant % bank.up)
    output.push(if window.all(is_silence) { 0.0 } else if value == 0.0 { -0.0 } else { value })
  }
}

test "however its input and output are cut, a stage gives exactly the plain version's samples" (
  ratio: Ratio,
  is_exact: Bool,
  delay: Delay,
  input_cut: Cut,
  output_cut: Cut,
  gaps: [u8; 3],
) {
  bank = if is_exact {
    Bank.exact(ratio.up, ratio.down, recipe(:low))
  } else {
    Bank.interpolated(ratio.up, ratio.down, recipe(:low))
  }

  var table = List.filled(bank.table_size(), F32(0))
  bank.design(recipe(:low), edit table)

  // This is longer than the line, which then has to be moved down.
  signal = noise(input_cut, 800) + gaps.flat_map(gap => List.filled(gap, F32(0)) + [-0.0])
  var stage = Stage.new(bank, delay), line = List.filled(line_size(bank), F32(0))
  var output = List<F32>(), block = List.filled(output_cut, F32(0))
  for chunk in signal.chunks(input_cut) {
    stage.push(edit line, chunk)
    while not stage.needs_input() {
      made = stage.run(table, line, edit block)
      output.extend(block[..made])
    }
  }

  expect output.map(x => x.bits()) == plain(bank, table, signal, delay).map(x => x.bits())
}
