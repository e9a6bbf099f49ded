type Rate = u32 where it > 0

// Returns the halvings, the last stage's ratio, and whether its phases are exact.
fn stages(input_rate: Term, output_rate: Term, room: Size) -> (Int, Int, Int, Bool) {
  route = choose_route(input_rate, output_rate, :high, room)
  (route.halvings, route.bank.up, route.bank.down, route.bank.phases is :exact)
}

test stages {
  48_000, 8000, ample_workspace     => (2, 2, 3, true)
  44_100, 8000, ample_workspace     => (1, 160, 441, true)
  44_100, 8000, 64_016              => (1, 160, 441, true)
  44_100, 8000, 64_015              => (1, 160, 441, false)
  16_000, 8000, 0                   => (0, 1, 2, true)
  23_999, 8000, ample_workspace     => (0, 8000, 23_999, false)
  24_000, 8000, ample_workspace     => (1, 2, 3, true)
  24_001, 8000, 1 << 40             => (1, 16_000, 24_001, false)
  8000, 48_000, ample_workspace     => (0, 6, 1, true)
  4_294_967_295, 1, ample_workspace => (31, 2_147_483_648, 4_294_967_295, false)
  1, 4_294_967_295, ample_workspace => (0, 4_294_967_295, 1, false)
}

fn is_exact_on_low(input_rate: u32, output_rate: u32, room: Size) -> Bool {
  var workspace = List.filled(room, F32(0))
  plan = Plan.new(input_rate, output_rate, Int(Quality.low), edit workspace)
  plan.route is some(route) and route.bank.phases is :exact
}

// The kind of table decides the samples. For each published size, these are the largest exact table
// that it takes, of 7168 or 131,072 floats, and the smallest that it doesn't.
test is_exact_on_low {
  113, 112, enough_workspace  => true
  149, 150, enough_workspace  => false
  2049, 2048, ample_workspace => true
  2730, 2731, ample_workspace => false
}

test "a rate of zero is refused" {
  var workspace = [F32(0); enough_workspace]
  (input_rate, output_rate) = each((u32(0), u32(8000)), (8000, 0), (0, 0))
  expect Plan.new(input_rate, output_rate, Int(Quality.low), edit workspace) fails :zero_rate
}

test "an unknown quality is refused, even where no filter is needed" {
  var workspace = [F32(0); enough_workspace]
  level = each(-1, Int(highest_quality) + 1, 256)
  expect Plan.new(each(u32(8000), 44_100), 8000, level, edit workspace) fails :unknown_quality
}

test "a rate of zero is named before an unknown quality or a workspace that's too small" {
  var workspace = [F32(0); enough_workspace]
  expect Plan.new(0, 8000, 3, edit workspace) fails :zero_rate
  expect Plan.new(8000, 0, -1, edit workspace[..0]) fails :zero_rate
}

test "equal rates need no room at all" {
  var workspace = List<F32>()
  plan = Plan.new(8000, 8000, Int(Quality.high), edit workspace)
  expect plan.workspace_size() == 0 and plan.history_size() == 0
}

test "a refusal names the smallest workspace that will do" (
  input_rate: Rate,
  output_rate: Rate,
  quality: Quality,
) {
  var workspace = List.filled(enough_workspace + 1, F32(7)), least = 0
  _ = Plan.new(
    input_rate,
    output_rate,
    Int(quality),
    edit workspace[..0],
  ) catch :workspace_too_small(size) {
    least = size
  }

  expect (least == 0) == (input_rate == output_rate)
  if least > 0 {
    expect Plan.new(
      input_rate,
      output_rate,
      Int(quality),
      edit workspace[..least - 1],
    ) fails :workspace_too_small(least)
    expect workspace.all(value => value == 7.0)
  }

  plan = Plan.new(input_rate, output_rate, Int(quality), edit workspace[..least])
  expect plan.workspace_size() == least <= enough_workspace
  expect plan.history_size() <= enough_history
}

test "the workspace past the plan's part is left alone" {
  var workspace = List.filled(1000, F32(7))
  plan = Plan.new(48_000, 8000, Int(Quality.medium), edit workspace)
  expect plan.workspace_size() == 272
  expect workspace[..272].all(value => value != 7.0) and workspace[272..].all(value => value == 7.0)
}

test "a plan's filters don't depend on what the workspace held" {
  (input_rate, output_rate) = each((u32(44_100), u32(8000)), (48_000, 8000), (8000, 8001))
  quality = each(Quality.all)
  var clean = List.filled(enough_workspace, F32(0)), used = List.filled(enough_workspace, F32(7))
  plan = Plan.new(input_rate, output_rate, Int(quality), edit clean)
  expect Plan.new(input_rate, output_rate, Int(quality), edit used) == plan
  expect used[..plan.workspace_size()] == clean[..plan.workspace_size()]
}

// The claims take their limits from these constants, so they'd still hold if one grew.
test "the sizes that are always enough are the README's" {
  expect enough_workspace == 7184 and ample_workspace == 131_088
  expect enough_history == 2386
}
