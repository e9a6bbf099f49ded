// Chooses the stages of a conversion, and designs their filters in the caller's workspace.

import ./dsp/bank { Bank, Term }
import ./dsp/chain { Route }
import ./dsp/halving
import ./dsp/quality { Quality, recipe }
import ./mark { Mark, PlanId, mark_size }

// No plan is refused a workspace of this many floats.
export const enough_workspace = mark_size + bank.max_interpolated_size

// No plan uses more floats of workspace than this. A larger table would be slow to design, and
// would fall out of the processor's cache, so the phases are interpolated instead.
export const ample_workspace = mark_size + 131_072

// No plan needs more floats of history than this.
export const enough_history = mark_size + 2370

// The quality levels are the numbers from 0 up to this one.
export const highest_quality: Quality = :high

// Why a call did nothing. A buffer that's too small comes with the fewest floats that would do. A
// wrong workspace isn't this plan's, and a wrong history isn't as this stream's last call left it.
// A plan or a stream that was never made is one that's all zero bytes.
pub type Refusal =
  | zero_rate
  | workspace_too_small(Size)
  | history_too_small(Size)
  | already_ended
  | unknown_quality
  | wrong_workspace
  | wrong_history
  | unknown_encoding
  | bad_channel_count
  | never_made

// In hertz, or 0 in a plan that was never made.
pub type PlanRate = Int where 0 <= it < 1 << 32

// How to convert between two rates. It goes with the workspace that it was made in, and neither
// changes afterward, so any number of streams can share them.
pub type Plan {
  // C may pass zero bytes for a plan or a stream. So at any depth, zero has to be a value of each
  // of their fields, or the compiler and the proofs would take it that it never comes.
  pub readonly input_rate: PlanRate,
  pub readonly output_rate: PlanRate,
  pub readonly quality: Quality,
  // This is none if the rates are equal, and the samples are just copied.
  pub readonly route: Route?,
}
  claim (@input_rate == 0) == (@output_rate == 0)
  claim (@route is none) == (@input_rate == @output_rate)
  claim if @route is some(route) { converts(route, @input_rate, @output_rate) }

// Returns false for a plan that's all zero bytes.
pub fn Plan.is_made(self) -> Bool { @input_rate > 0 }

// The stages' ratios multiply to exactly that of the rates, and no halving goes below 1.5 times the
// output rate, where its filter would let tones alias into the output's band.
pub spec fn converts(route: Route, input_rate: Int, output_rate: Int) -> Bool {
  factor = 1 << route.halvings
  route.bank.up * input_rate == route.bank.down * factor * output_rate
    and (route.halvings == 0 or 2 * input_rate >= 3 * factor * output_rate)
}

// Says that two plans have the same rates, quality and kind of table.
pub spec fn Plan.is_like(self, other: Plan) -> Bool {
  @input_rate == other.input_rate
    and @output_rate == other.output_rate
    and @quality == other.quality
    and if @route is some(ours) and other.route is some(theirs) {
      (ours.bank.phases is :exact) == (theirs.bank.phases is :exact)
    }
}

// The fewest floats that a plan can use, with the smaller of its two kinds of table.
spec fn least_workspace(input_rate: Term, output_rate: Term, quality: Quality) -> Int {
  if input_rate == output_rate {
    0
  } else {
    mark_size + choose_route(input_rate, output_rate, quality, 0).bank.table_size()
  }
}

// Plans a conversion, and designs its filters in `workspace`. The rates are in hertz, and the level
// is one of Quality's constants. A larger workspace may allow a faster plan, of the same quality.
export fn Plan.new(input_rate: u32, output_rate: u32, level: Int, edit workspace: [F32]) -> Plan
    fails Refusal {
  spec has_rates = input_rate > 0 and output_rate > 0
  spec has_quality = 0 <= level <= 2
  claim never allocates
  claim never panics

  // The plan is for these rates, it fits, and nothing past its part of the workspace is written.
  claim if succeeds {
    result.is_made()
      and result.input_rate == input_rate
      and result.output_rate == output_rate
      and Int(result.quality) == level
      and result.workspace_size() <= min(workspace.size, ample_workspace)
      and result.history_size() <= enough_history
      and identical(
        workspace[result.workspace_size()..],
        (old workspace)[result.workspace_size()..],
      )
  }

  // The workspace is now this plan's, and no longer that of any that's unlike it.
  claim if succeeds { result.accepts(workspace) }
  claim every other: Plan {
    if succeeds and input_rate != output_rate and other.input_rate != other.output_rate {
      other.accepts(workspace) == other.is_like(result)
    }
  }

  // A refusal has a true reason, and writes nothing.
  claim succeeds or fails :zero_rate or fails :unknown_quality or fails :workspace_too_small(_)
  claim (fails :zero_rate) == (input_rate == 0 or output_rate == 0)
  claim (fails :unknown_quality) == (has_rates and not has_quality)
  claim if fails :workspace_too_small(least) { workspace.size < least <= enough_workspace }
  claim if has_rates and has_quality and workspace.size >= enough_workspace { succeeds }
  claim if fails { identical(workspace, old workspace) }

  // One size, which a refusal names, divides the workspaces that will do from those that won't.
  claim every quality: Quality {
    if has_rates and level == Int(quality) {
      needed = least_workspace(input_rate, output_rate, quality)
      if workspace.size >= needed {
        succeeds
      } else {
        fails :workspace_too_small(least) and least == needed
      }
    }
  }

  if input_rate == 0 or output_rate == 0 { fail :zero_rate }

  // If the parameter were a Quality, any other number from C would abort the daemon.
  quality = Quality.all.get(level) else fail :unknown_quality
  if input_rate == output_rate {
    return Plan { input_rate, output_rate, quality, route: none }
  }

  route = choose_route(input_rate, output_rate, quality, workspace.size)
  plan = Plan { input_rate, output_rate, quality, route }
  size = plan.workspace_size()
  if size > workspace.size { fail :workspace_too_small(size) }

  route.bank.design(recipe(quality), edit workspace[mark_size..size])
  Mark.workspace(plan.id()).write(edit workspace)
  plan
}

// Returns how many floats at the start of the workspace the plan uses. The rest is the caller's,
// but if that holds another of a call's buffers, pass the call only this much as its workspace.
export fn Plan.workspace_size(self) -> Size {
  claim never allocates
  claim never panics
  claim @is_made() or result == 0

  if @route is some(route) { mark_size + route.bank.table_size() } else { 0 }
}

// Returns how many floats of history each stream needs.
export fn Plan.history_size(self) -> Size {
  claim never allocates
  claim never panics
  claim @is_made() or result == 0

  if @route is some(route) { mark_size + route.history_size() } else { 0 }
}

pub fn Plan.id(self) -> PlanId {
  is_exact = @route is some(route) and route.bank.phases is :exact
  PlanId { input_rate: @input_rate, output_rate: @output_rate, quality: @quality, is_exact }
}

// Returns true if the workspace has this plan's mark, or the plan doesn't use one.
pub fn Plan.accepts(self, workspace: [F32]) -> Bool {
  @route is none or Mark.workspace(@id()).is_on(workspace)
}

// Returns the fastest route whose mark and table fit in `room`, or if none does, the smallest.
fn choose_route(input_rate: Term, output_rate: Term, quality: Quality, room: Size) -> Route {
  claim converts(result, input_rate, output_rate)
  claim mark_size + result.bank.table_size() <= max(min(room, ample_workspace), enough_workspace)

  halvings = count_halvings(input_rate, output_rate)

  // Doubling the output rate in place of halving the input's keeps the ratio whole for odd rates.
  doubled = output_rate << halvings
  (up, down) = lowest_terms(doubled, input_rate)

  exact = Bank.exact(up, down, recipe(quality))
  interpolated = Bank.interpolated(up, down, recipe(quality))
  table_room = min(room, ample_workspace) - mark_size
  is_exact = exact.table_size() <= max(table_room, interpolated.table_size())
  Route { halvings, bank: if is_exact { exact } else { interpolated } }
}

fn lowest_terms(top: Term, bottom: Term) -> (Term, Term) {
  claim result.0 * bottom == result.1 * top
  claim if bottom < 3 * top { result.1 < 3 * result.0 }

  common = top.gcd(bottom)
  (top / common, bottom / common)
}

// A halving saves the bank more work than it costs, so this is as many as the halving filter
// allows.
fn count_halvings(input_rate: Term, output_rate: Term) -> halving.Count {
  claim input_rate < 3 * (output_rate << result)
  claim result == 0 or 2 * input_rate >= 3 * (output_rate << result)

  var count = 0
  while input_rate >= 3 * (output_rate << count) {
    decreases 31 - count

    count += 1
  }

  count
}
