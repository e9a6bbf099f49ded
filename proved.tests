import ./dsp/quality { Quality }
import ./plan { enough_history, enough_workspace }

// The claims are only worth something if their calls can be made.
test "a loud recording can be converted in pieces" {
  var workspace = List.filled(enough_workspace, F32(0))
  var history = List.filled(enough_history, F32(0))
  var whole = [i16(0); 183], pieces = [i16(0); 183]
  plan = Plan.new(44_100, 8000, Int(Quality.low), edit workspace)
  input = List.filled(1000, i16(32_767))
  cuts = Cuts { converts: [(1, 0), (600, 5), (0, 50)], finishes: [0, 3] }

  expect cuts_change_nothing(plan, workspace, edit history, input, edit whole, edit pieces, cuts)
  totals = convert_in_pieces(plan, workspace, edit history, input, edit pieces, cuts)
  expect totals.consumed == 1000 and totals.produced == 182 and totals.clamped > 0
}
