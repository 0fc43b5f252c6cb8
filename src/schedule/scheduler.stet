// Chooses which ranges to request in each pass. Schedule checks the choice.
//
// Once some gaps don't all fit, the passes that reach them can't take anything less urgent. So the
// work comes in stages. Each takes gaps in order of urgency until some don't fit, and then the next
// starts afresh with the later passes.
//
// That search is a heuristic. Where it saves less than running `plan` before each pass would, the
// schedule follows those plans instead.
import /src/plan/planner
import /src/resend/budget { Budget }
import /src/resend/division { divide }
import /src/resend/gaps { Gap }
import /src/resend/sizes { Longest }
import ./replanning { Plans }
import ./runs { unsent_gaps }
import ./schedule { Request, Schedule }
import ./stage { Proposal, Stage }

// Returns the sent requests, and new ones for what they leave.
pub fn make_schedule(sent: Schedule, longest: Longest = division.no_limit) -> Schedule {
  claim result.needs == sent.needs and result.passes == sent.passes
  claim sent.requests.is_prefix_of(result.requests)

  // No new request is longer than the limit.
  claim every request in result.requests[sent.requests.size..] {
    request.span.end - request.span.start <= longest
  }

  // One pass with nothing sent is just what `plan` is asked, and the two commands have to agree.
  // The search could choose other ranges, even where they save no more.
  if sent.passes.size == 1 and sent.requests.is_empty() {
    return with_ranges(sent, as_planned(sent, longest), longest)
  }

  gaps = unsent_gaps(sent)
  searched = with_ranges(sent, choose_ranges(gaps, sent.spare, longest), longest)
  plans = Plans.beating(searched.deferred_bytes(), sent, gaps, longest) else return searched

  followed = with_ranges(sent, plans.laid_out(sent, gaps, longest), longest)
  if followed.deferred_bytes() > plans.deferred { panic("the schedule saves less than plans") }
  followed
}

fn with_ranges(sent: Schedule, ranges: [Request], longest: Longest) -> Schedule {
  chosen =
    ranges.flat_map(range => divide(range.span, longest).map(span => Request { ..range, span }))
  Schedule.of(sent.needs, sent.passes, sent.requests + chosen) catch e {
    panic("the scheduler broke a rule: {e}")
  }
}

fn as_planned(sent: Schedule, longest: Longest) -> List<Request> {
  var requests = List<Request>()
  chosen = planner.make_plan(sent.needs, sent.spare[0], sent.passes[0].at, longest)
  for file, planned in chosen.files {
    for span in planned.requested.spans {
      requests.push(Request { pass: 0, file, span, is_sent: false })
    }
  }

  requests
}

fn choose_ranges(gaps: [Gap], spare: [Budget], longest: Longest) -> List<Request> {
  var requests = List<Request>(), budgets = copy spare, start = 0
  while start < gaps.size {
    chosen = next_stage(gaps[start..], budgets, longest)
    end = start + chosen.gap_count()
    requests.append(Stage.of(gaps[start..end], budgets, longest).requests(chosen))

    reach = gaps[end - 1].reach
    for edit budget in budgets[..reach] { budget = Budget { commands: 0, bytes: 0 } }
    start = gaps.partition_point(gap => gap.reach <= reach)
  }

  requests
}

// Returns a proposal for the first of these gaps. It defers nothing but some of its least urgent
// gaps, and only if it has all of the gaps may it defer none.
fn next_stage(gaps: [Gap], budgets: [Budget], longest: Longest) -> Proposal {
  var fitted = Proposal.empty(budgets.size)
  loop {
    fitted = with_more_files(fitted, gaps, budgets, longest)
    deadline = gaps[fitted.gap_count()].deadline
    end = gaps.partition_point(gap => gap.deadline <= deadline)
    stage = Stage.of(gaps[..end], budgets, longest)
    fitted = stage.best_proposal(fitted)
    if end < gaps.size and fitted.fetches_all() { continue }

    // Polishing may find room for what was deferred, and then the stage goes on.
    fitted = stage.polished(fitted)
    if end == gaps.size or not fitted.fetches_all() { return fitted }
  }
}

// The final pass may reach thousands of files, each with an urgency of its own. This bisects for
// how many more of them fit in full, short of the least urgent.
fn with_more_files(
  take fitted: Proposal,
  gaps: [Gap],
  budgets: [Budget],
  longest: Longest,
) -> Proposal {
  if gaps[fitted.gap_count()].reach < budgets.size { return fitted }

  var ends = List<Size>()
  for i in fitted.gap_count() + 1..gaps.size {
    if gaps[i - 1].deadline < gaps[i].deadline { ends.push(i) }
  }

  var low = 0, high = ends.size
  while low < high {
    middle = min(2 * low, (low + high) / 2)  // It takes longer to find that too many don't fit.
    stage = Stage.of(gaps[..ends[middle]], budgets, longest)
    proposal: Proposal? = if stage.might_fit() { stage.best_proposal(copy fitted) } else { none }
    if proposal is some(found) and found.fetches_all() {
      fitted = found
      low = middle + 1
    } else {
      high = middle
    }
  }

  fitted
}
