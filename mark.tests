// No test's stream runs long enough to reach the high bits.
test "totals that differ by one bit have different marks, however large they are" {
  plan = PlanId { input_rate: 44_100, output_rate: 8000, quality: :high, is_exact: true }
  count = each(0, 1 << 24, Int.max_value())
  near = count ^ (1 << each(0..63))
  ours = Progress { consumed: count, produced: count, clamped: count }
  theirs = each(
    Progress { ..ours, consumed: near },
    Progress { ..ours, produced: near },
    Progress { ..ours, clamped: near },
  )

  var buffer = [F32.nan(); mark_size]
  Mark.history(plan, ours).write(edit buffer)
  expect Mark.history(plan, ours).is_on(buffer) and not Mark.history(plan, theirs).is_on(buffer)
}
