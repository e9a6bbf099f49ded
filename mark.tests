import ./dsp/encoding { Encoding, OutputEncoding }

// No test's stream runs long enough to reach the high bits.
test "totals that differ by one bit have different marks, however large they are" {
  plan = PlanId { input_rate: 44_100, output_rate: 8000, quality: :high, is_exact: true }
  count = each(0, 1 << 24, Int.max_value())
  near = count ^ (1 << each(0..63))
  ours = Progress { consumed: count, produced: count, clamped: count }
  theirs = each(
    Progress { ..ours, consumed: near },
    Progress { ..ours, produced: near },
    Progress { ..ours, clamped: near },
  )

  var buffer = [F32.nan(); mark_size]
  Mark.history(plan, none, ours).write(edit buffer)
  expect Mark.history(plan, none, ours).is_on(buffer)
    and not Mark.history(plan, none, theirs).is_on(buffer)
}

test "a history's mark tells every format from every other, and from a stream of samples" {
  var formats: List<Format?> = [none]
  for input in Encoding.all {
    for output in Encoding.all.filter_map(encoding => OutputEncoding.of(encoding)) {
      for channels in 1..=8 { formats.push(Format { input, channels, output }) }
    }
  }

  expect formats.size == 1 + 7 * 3 * 8
  plan = PlanId { input_rate: 44_100, output_rate: 8000, quality: :high, is_exact: true }
  var buffer = [F32.nan(); mark_size]
  for ours in formats {
    Mark.history(plan, ours, Progress {}).write(edit buffer)
    for theirs in formats {
      expect Mark.history(plan, theirs, Progress {}).is_on(buffer) == (theirs == ours)
      expect not Mark.history(PlanId { ..plan, is_exact: false }, theirs, Progress {}).is_on(buffer)
    }
  }
}
