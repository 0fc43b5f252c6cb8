// Chooses which ranges to request. Plan checks the choice against the budget.
//
// A bridge is the data that we already have between two gaps of a file. Requesting it again merges
// the gaps, which saves a command and costs bytes. So the planner crosses the cheapest bridges
// first, for as long as commands are short and the bytes last.
import ./plan { Budget, Need, Plan }
import ./ranges { Offset, Ranges, Span }

// `resend_at` is when the spacecraft will answer the requests.
pub fn make_plan(needs: [Need], budget: Budget, resend_at: Moment) -> Plan {
  claim result.budget == budget and result.files.size == needs.size
  claim every i in 0..needs.size { result.files[i].need == needs[i] }

  var spans = List.filled(needs.size, List<Span>())
  for run in choose_runs(gaps_of(needs, resend_at), budget) { spans[run.file].push(run.span) }
  Plan.of(needs, spans.map(of_file => Ranges.of(of_file)), budget)
    else panic("the planner exceeded its budget")
}

// A missing range. `file` is a position in the needs, and a lower `deadline` is more urgent.
data Gap { file: Size, deadline: Int, span: Span }

// What one command would request. It begins and ends in a gap, and `missing` leaves out its
// bridges.
data Run { file: Size, deadline: Int, span: Span, first_gap: Size, missing: Int }

// Returns the gaps that can still be filled, with each file's together and in order.
fn gaps_of(needs: [Need], resend_at: Moment) -> List<Gap> {
  var gaps = List<Gap>()
  for file, need in needs {
    if need.is_overwritten(resend_at) { continue }
    for span in need.missing.spans { gaps.push(Gap { file, deadline: need.deadline(), span }) }
  }

  gaps
}

// Crossing the narrowest bridges first is the cheapest way to request everything. But if something
// has to wait, it can spend all the bytes on a trail of tiny gaps. So this also tries the bridges
// that are narrowest for the size of their gaps.
fn choose_runs(gaps: [Gap], budget: Budget) -> List<Run> {
  var bridges = bridges_of(gaps)
  bridges.sort_by_int(i => bridge_width(gaps, i))
  by_width = merge_to_fit(gaps, bridges, budget)

  bridges.sort_by(
    i => F64(bridge_width(gaps, i)) / F64(gaps[i - 1].span.length() + gaps[i].span.length())
  )
  better_of(by_width, merge_to_fit(gaps, bridges, budget))
}

// Every choice serves the files in order of urgency, so the one with more missing bytes is better.
fn better_of(take first: List<Run>, take second: List<Run>) -> List<Run> {
  if second.sum(run => run.missing) > first.sum(run => run.missing) { second } else { first }
}

// Crosses as many of the bridges as the budget calls for, from the first.
fn merge_to_fit(gaps: [Gap], bridges: [Size], budget: Budget) -> List<Run> {
  // Once every run has a command, another merge would only waste bytes.
  most_merges = min(bridges.size, max(gaps.size - budget.commands, 0))

  // Search for a number of merges that fits the bytes, where one more doesn't. If these bridges
  // let the most urgent files be requested whole, every number up to the one that they need fits,
  // so the search can't stop short of it. If not even 0 fits, the bytes run out first.
  var merges = 0, too_many = most_merges + 1
  while merges + 1 < too_many {
    middle = (merges + too_many) / 2
    cost = best_runs(gaps, bridges[..middle], budget.commands).sum(run => run.span.length())
    if cost <= budget.bytes { merges = middle } else { too_many = middle }
  }

  chosen = trimmed(best_runs(gaps, bridges[..merges], budget.commands), gaps, budget.bytes)
  if too_many > most_merges { return chosen }

  // One more merge may free a command for a large gap, of which the spare bytes can buy a part.
  other = trimmed(best_runs(gaps, bridges[..too_many], budget.commands), gaps, budget.bytes)
  better_of(chosen, other)
}

// Names each bridge by the gap that follows it.
fn bridges_of(gaps: [Gap]) -> List<Size> {
  var bridges = List<Size>()
  for i in 1..gaps.size {
    if gaps[i].file == gaps[i - 1].file { bridges.push(i) }
  }

  bridges
}

fn bridge_width(gaps: [Gap], i: Size) -> Int { gaps[i].span.start - gaps[i - 1].span.end }

// Merges the gaps across these bridges, and gives the commands to the most urgent runs. Between
// equals, they go to those with the most missing bytes.
fn best_runs(gaps: [Gap], bridges: [Size], commands: Size) -> List<Run> {
  var is_merged = List.filled(gaps.size, false)
  for i in bridges { is_merged[i] = true }

  var runs = List<Run>()
  for i, gap in gaps {
    if is_merged[i] {
      runs[runs.size - 1].add(gap.span)
    } else {
      runs.push(Run {
        file: gap.file,
        deadline: gap.deadline,
        span: gap.span,
        first_gap: i,
        missing: gap.span.length(),
      })
    }
  }

  runs.sort_by(run => (run.deadline, -run.missing))
  runs.truncate(commands)
  runs
}

// Stretches the run over some missing bytes.
fn Run.add(edit self, span: Span) {
  @span = Span { start: min(@span.start, span.start), end: max(@span.end, span.end) }
  @missing += span.length()
}

// Spends the bytes on the most urgent runs, and between equals on those that waste the least.
fn trimmed(take runs: List<Run>, gaps: [Gap], bytes: Offset) -> List<Run> {
  runs.sort_by(run => (run.deadline, F64(run.span.length()) / F64(run.missing)))
  var kept = List<Run>(), bytes_left = bytes, last_deadline = Int.max_value()
  for run in runs {
    if bytes_left == 0 or run.deadline > last_deadline { break }

    var part = run
    if run.span.length() > bytes_left {
      part = run.cut_at(run.span.start + bytes_left, gaps)
      last_deadline = run.deadline  // Less urgent data can't have the bytes that the cut leaves.
    }

    kept.push(part)
    bytes_left -= part.span.length()
  }

  kept
}

// Returns the run up to its last missing byte before `end`.
fn Run.cut_at(self, end: Offset, gaps: [Gap]) -> Run {
  require @span.start < end < @span.end

  var part = Run { ..self, missing: 0 }
  for gap in gaps[@first_gap..] {
    if gap.span.start >= end { break }
    part.span.end = min(gap.span.end, end)
    part.missing += part.span.end - gap.span.start
    if gap.span.end >= end { break }
  }

  part
}
