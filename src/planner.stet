// Chooses which ranges to request. Plan checks the choice against the budget.
import ./plan { Budget, Need, Plan }
import ./ranges { Offset, Ranges, Span }

// `resend_at` is when the spacecraft will answer the requests.
pub fn make_plan(needs: [Need], budget: Budget, resend_at: Moment) -> Plan {
  claim result.budget == budget and result.files.size == needs.size
  claim every i in 0..needs.size { result.files[i].need == needs[i] }

  var spans = List.filled(needs.size, List<Span>())
  for run in choose_runs(gaps_of(needs, resend_at), budget) { spans[run.file].push(run.span) }
  Plan.of(needs, spans.map(of_file => Ranges.of(of_file)), budget)
    else panic("the planner exceeded its budget")
}

// A missing range. `file` is a position in the needs, and a lower `deadline` is more urgent.
data Gap { file: Size, deadline: Int, span: Span }

// What one command would request.
data Run { file: Size, deadline: Int, span: Span }

// Returns the gaps that can still be filled, with each file's together and in order.
fn gaps_of(needs: [Need], resend_at: Moment) -> List<Gap> {
  var gaps = List<Gap>()
  for file, need in needs {
    if need.is_overwritten(resend_at) { continue }
    for span in need.missing.spans { gaps.push(Gap { file, deadline: need.deadline(), span }) }
  }

  gaps
}

fn choose_runs(gaps: [Gap], budget: Budget) -> List<Run> {
  var runs = gaps.map(gap => Run { file: gap.file, deadline: gap.deadline, span: gap.span })
  runs.sort_by(run => (run.deadline, -run.span.length()))
  runs.truncate(budget.commands)
  trimmed(runs, budget.bytes)
}

// Spends the bytes on the runs in order, and cuts short the one that they run out in.
fn trimmed(runs: [Run], bytes: Offset) -> List<Run> {
  var kept = List<Run>(), bytes_left = bytes
  for run in runs {
    if bytes_left == 0 { break }
    length = min(run.span.length(), bytes_left)
    kept.push(Run { ..run, span: Span { start: run.span.start, end: run.span.start + length } })
    bytes_left -= length
  }

  kept
}
