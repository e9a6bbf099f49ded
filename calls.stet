// What the calls of both kinds of stream have in common.

import ./dsp/chain { Progress }
import ./plan { Plan, Refusal }

// Ending a stream again is how its last samples are fetched, so only `convert` can come too late.
internal type Operation = convert | finish

// Refuses a call of either kind of stream, with the first of these reasons that's true.
internal fn check_call(
  operation: Operation,
  plan: Plan,
  workspace: [F32],
  history: [F32],
  has_ended: Bool,
  is_own_history: Bool,
) fails Refusal {
  if not plan.is_made() { fail :never_made }
  if has_ended and operation is :convert { fail :already_ended }
  if workspace.size < plan.workspace_size() { fail :workspace_too_small(plan.workspace_size()) }
  if history.size < plan.history_size() { fail :history_too_small(plan.history_size()) }
  if not plan.accepts(workspace) { fail :wrong_workspace }
  if not is_own_history { fail :wrong_history }
}

// Says that a buffer is as it was from `used` on.
internal spec fn is_kept_past<T: Exact>(used: Int, buffer: [T], before: [T]) -> Bool {
  0 <= used <= buffer.size == before.size and identical(buffer[used..], before[used..])
}

// Says that a call added what it reported to the totals.
internal spec fn is_sum(total: Progress, before: Progress, step: Progress) -> Bool {
  total.consumed == before.consumed + step.consumed
    and total.produced == before.produced + step.produced
    and total.clamped == before.clamped + step.clamped
}

// What `convert` holds back is less than this many samples of the lower rate.
internal const backlog_limit = 256

// Says that a stream which has taken and given this many samples is within that limit.
internal spec fn is_keeping_up(plan: Plan, consumed: Int, produced: Int) -> Bool {
  consumed * plan.output_rate - produced * plan.input_rate
    < backlog_limit * max(plan.input_rate, plan.output_rate)
}
