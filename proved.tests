import ./dsp/quality { Quality }
import ./plan { enough_history, enough_workspace }

// The claims are only worth something if their calls can be made.
test "a loud recording can be converted in pieces" {
  var workspace = List.filled(enough_workspace, F32(0))
  var history = List.filled(enough_history, F32(0))
  var whole = [i16(0); 183], pieces = [i16(0); 183]
  plan = Plan.new(44_100, 8000, Int(Quality.low), edit workspace)
  input = List.filled(1000, i16(32_767))
  cuts = Cuts { converts: [(1, 0), (600, 5), (0, 50)], finishes: [0, 3] }

  expect cuts_change_nothing(plan, workspace, edit history, input, edit whole, edit pieces, cuts)
  totals = convert_in_pieces(plan, workspace, edit history, input, edit pieces, cuts)
  expect totals.consumed == 1000 and totals.produced == 182 and totals.clamped > 0
}

test "so can a loud one in bytes, with a ragged end" {
  var workspace = List.filled(enough_workspace, F32(0))
  var history = List.filled(enough_history, F32(0))
  var whole = [u8(0); 366], pieces = [u8(0); 366]
  plan = Plan.new(44_100, 8000, Int(Quality.low), edit workspace)
  format = Format { input: :float_32, channels: 2, output: :signed_16 }
  input = List.filled(8005, u8(0x40))
  cuts = Cuts { converts: [(3, 0), (6, 1), (4801, 5), (0, 51)], finishes: [1, 3] }

  expect byte_cuts_change_nothing(
    plan,
    format,
    workspace,
    edit history,
    input,
    edit whole,
    edit pieces,
    cuts,
  )
  totals = convert_bytes_in_pieces(plan, format, workspace, edit history, input, edit pieces, cuts)
  expect totals == Progress { consumed: 8005, produced: 364, clamped: 182 }
}
