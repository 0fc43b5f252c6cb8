// Chooses which ranges to request. Plan checks the choice against the budget.
//
// It crosses the cheapest bridges first, for as long as commands are short and the bytes last.
part limited, proofs/planner

import /src/ranges { Offset, Ranges, Span }
import /src/resend/budget { Budget }
import /src/resend/cover { Cover }
import /src/resend/division { commands_for }
import /src/resend/gaps {
  Gap, bridge_width, bridges_by_width, bridges_of, merges_needed, put_first, waste,
}
import /src/resend/needs { Need }
import /src/resend/sizes { Longest }
import ./plan { Plan }

// `resend_at` is when the spacecraft will answer the requests.
pub fn make_plan(
  needs: [Need],
  budget: Budget,
  resend_at: Moment,
  longest: Longest = division.no_limit,
) -> Plan {
  // There's always a plan, so the choice always passes Plan's check of the budget.
  claim never panics
  claim terminates
  claim result.budget == budget and result.files.size == needs.size
  claim every i in 0..needs.size { result.files[i].need == needs[i] }

  // No request is longer than the limit.
  claim every file in result.files {
    every request in file.requests { request.end - request.start <= longest }
  }

  // A longer range is divided from its start, and only its last request may be shorter.
  claim every file in result.files { file.is_divided_by(longest) }

  // A request begins and ends with a missing byte.
  claim every file in result.files {
    every request in file.requests {
      file.need.missing.has(request.start) and file.need.missing.has(request.end - 1)
    }
  }

  // The spacecraft is never asked for bytes that it doesn't have.
  claim every file in result.files {
    every request in file.requests {
      request.end <= file.need.size
        and if file.need.overwritten_at is some(moment) { resend_at < moment }
    }
  }

  // Nothing is requested while data that will be overwritten sooner waits for budget.
  claim every served in result.files {
    every sooner in result.files {
      if served.requests.size > 0 and sooner.need.is_overwritten_before(served.need) {
        not sooner.waits(resend_at)
      }
    }
  }

  // Data only waits if all of the commands or all of the bytes are spent.
  claim if any file in result.files { file.waits(resend_at) } {
    result.commands_used() == budget.commands or result.bytes_used() == budget.bytes
  }

  // Given the commands and the bytes to request each gap by itself, nothing waits.
  claim if gap_commands(needs, resend_at, longest) <= budget.commands
      and gap_bytes(needs, resend_at) <= budget.bytes {
    every file in result.files { not file.waits(resend_at) }
  }

  gaps = gaps_aboard(needs, resend_at)
  runs = choose_runs(gaps, budget, longest)
  prove every run in runs {
    needs[run.file].missing.has(run.span.start) and needs[run.file].missing.has(run.span.end - 1)
  }

  prove every run in runs {
    every at in run.span.start..run.span.end {
      if division.is_edge(at - run.span.start, longest) { needs[run.file].missing.has(at) }
    }
  }

  requests = requests_by_file(runs, needs.size, longest)
  prove every file, need in needs {
    if not need.is_overwritten(resend_at)
        and (every gap in gaps {
          if gap.file == file { have_gap(runs, gap) }
        }) {
      every at: Int {
        if need.missing.has(at) { requests[file].has(at) }
      }
    }
  }

  plan = Plan.of(needs, requests, budget, longest) else panic("the planner exceeded its budget")
  prove every i, file in plan.files {
    if file.waits(resend_at) {
      any gap in gaps { gap.file == i and not have_gap(runs, gap) }
    }
  } by {
    prove file.deferred.has(file.deferred.spans[0].start)
  }

  prove every i, file in plan.files {
    if file.requests.size > 0 {
      any run in runs { run.deadline == file.need.deadline() }
    }
  } by {
    prove any run in runs { run.file == i and run.span == requests[i].spans[0] }
  }

  prove every file in plan.files {
    every request in file.requests {
      every range in file.requested.spans {
        if division.is_request_of(request, range, longest) {
          file.need.missing.has(request.start) and file.need.missing.has(request.end - 1)
        }
      }
    }
  } by {
    if division.is_request_of(request, range, longest) {
      division.ends_are_edges(request, range, longest)
    }
  }

  plan
}

// These two count only the files that are still aboard.
pub spec fn gap_commands(needs: [Need], resend_at: Moment, longest: Longest) -> Int {
  needs.sum(need => if need.is_overwritten(resend_at) {
    0
  } else {
    division.commands_in(need.missing.spans, longest)
  })
}

pub spec fn gap_bytes(needs: [Need], resend_at: Moment) -> Int {
  needs.sum(need => if need.is_overwritten(resend_at) {
    0
  } else {
    need.missing.spans.sum(span => span.end - span.start)
  })
}

fn requests_by_file(runs: [PlanRun], file_count: Size, longest: Longest) -> List<Ranges> {
  proved require are_clear(runs), every run in runs { run.file < file_count }
  claim result.size == file_count
  claim every file, requests in result {
    every span in requests.spans {
      any run in runs { run.file == file and run.span == span }
    }
  }

  claim every run in runs { result[run.file].spans.has(run.span) }
  claim result.sum(requests => division.commands_in(requests.spans, longest))
    == commands_in(runs, longest)
  claim result.sum(requests => requests.spans.sum(span => span.end - span.start)) == bytes_in(runs)

  var spans = List.filled(file_count, List<Span>())
  for done, run in runs {
    invariant spans.size == file_count
    invariant spans.sum(of_file => division.commands_in(of_file, longest))
      == commands_in(runs[..done], longest)
    invariant spans.sum(of_file => of_file.sum(span => span.end - span.start))
      == bytes_in(runs[..done])
    invariant every earlier in runs[..done] { spans[earlier.file].has(earlier.span) }
    invariant every of_file in spans { ranges.never_touch(of_file) }
    invariant every file, of_file in spans {
      every span in of_file {
        any earlier in runs[..done] { earlier.file == file and earlier.span == span }
      }
    }

    spans[run.file].push(run.span)
  }

  requests = spans.map(of_file => Ranges.of(of_file))
  prove every file in 0..file_count { is_permutation(requests[file].spans, spans[file]) }
  prove every file in 0..file_count {
    division.commands_in(requests[file].spans, longest)
        == division.commands_in(spans[file], longest)
      and requests[file].spans.sum(span => span.end - span.start)
        == spans[file].sum(span => span.end - span.start)
  } by {
    order_is_free(requests[file].spans, spans[file], longest)
  }

  requests
}

// A range to request. It begins with a gap, and `missing` leaves out its bridges. Unlike a
// ScheduleRun, it's cut short where a budget runs out, so it may end partway through a gap. The
// search for merges builds millions of these, and slows down with each field that's added.
data PlanRun { file: Size, deadline: Int, span: Span, first_gap: Size, missing: Offset }

fn PlanRun.commands(self, longest: Longest) -> Offset { commands_for(@span.length(), longest) }

// Returns the gaps of the files that aren't overwritten yet, in the manifest's order.
fn gaps_aboard(needs: [Need], resend_at: Moment) -> List<Gap> {
  claim are_in_order(result)
  claim every longest: Longest {
    commands_apart(result, longest) == gap_commands(needs, resend_at, longest)
  }

  claim bytes_missing(result) == gap_bytes(needs, resend_at)
  claim every gap in result { is_gap_of(gap, needs, resend_at) }
  claim every file, need in needs {
    need.is_overwritten(resend_at) or lists_all(result, file, need)
  }

  var gaps = List<Gap>()
  for file, need in needs {
    invariant every longest: Longest {
      commands_apart(gaps, longest) == gap_commands(needs[..file], resend_at, longest)
    }

    invariant bytes_missing(gaps) == gap_bytes(needs[..file], resend_at)
    invariant every gap in gaps { gap.file < file and is_gap_of(gap, needs, resend_at) }

    if need.is_overwritten(resend_at) { continue }
    spans = need.missing.spans
    gaps.append(List.filled_by(spans.size, i => {
      Gap { file, span: spans[i], deadline: need.deadline(), reach: 1, can_merge: i > 0 }
    }))
  }

  gaps
}

fn choose_runs(gaps: [Gap], budget: Budget, longest: Longest) -> List<PlanRun> {
  proved require are_in_order(gaps)
  claim are_good_choice(result, gaps, budget, longest)

  by_width = bridges_by_width(gaps)
  runs = best_of_orders(gaps, by_width, budget, longest)
  if not cover.is_limited(gaps, longest) { return runs }
  improved(runs, gaps, by_width, budget, longest)
}

// Crosses the narrowest bridges first. If something then has to wait, other orders can bring back
// more, so this tries two of them.
fn best_of_orders(
  gaps: [Gap],
  by_width: [Size],
  budget: Budget,
  longest: Longest,
) -> List<PlanRun> {
  proved require are_in_order(gaps), are_bridges(by_width, gaps)
  claim are_good_choice(result, gaps, budget, longest)

  narrowest = merge_to_fit(gaps, by_width, budget, longest)
  unmet = first_unmet_deadline(gaps, narrowest) else return narrowest

  // Merging only the data that's due sooner frees commands for this deadline's largest gaps, which
  // their own bridges could put out of reach.
  sooner_first =
    merge_to_fit(gaps, put_first(by_width, i => gaps[i].deadline < unmet), budget, longest)

  least_waste = merge_to_fit(gaps, by_width.sorted_by(i => waste(gaps, i)), budget, longest)
  better_of(better_of(narrowest, least_waste), sooner_first)
}

// Returns the soonest deadline whose gaps aren't all in these runs, which serve the urgent first.
fn first_unmet_deadline(gaps: [Gap], runs: [PlanRun]) -> Int? {
  var fetched = total_missing(runs)

  // A file's gaps have one deadline, and there are far fewer files to sort.
  var due = gaps
    .chunks_by(gap => gap.file)
    .map(own => { (own[0].deadline, own.sum(gap => i128(gap.span.length()))) })

  due.sort_by_int(((deadline, _)) => deadline)
  for (deadline, length) in due {
    if fetched < length { return deadline }
    fetched -= length
  }

  none
}

// Every choice serves the files in order of urgency, so the one with more missing bytes is better.
fn better_of(take first: List<PlanRun>, take second: List<PlanRun>) -> List<PlanRun> {
  claim result == first or result == second

  if total_missing(second) > total_missing(first) { second } else { first }
}

// Totals over many files are 128 bits wide, so that no list of needs can overflow them.
fn total_missing(runs: [PlanRun]) -> i128 { runs.sum(run => i128(run.missing)) }

fn total_length(runs: [PlanRun]) -> i128 { runs.sum(run => i128(run.span.length())) }

fn total_commands(runs: [PlanRun], longest: Longest) -> i128 {
  runs.sum(run => i128(run.commands(longest)))
}

// Crosses as many of the bridges as the budget calls for, from the first.
fn merge_to_fit(gaps: [Gap], bridges: [Size], budget: Budget, longest: Longest) -> List<PlanRun> {
  proved require are_in_order(gaps), are_bridges(bridges, gaps)
  claim are_good_choice(result, gaps, budget, longest)

  // Once every run has its commands, another merge would only waste bytes.
  excess = gaps.sum(gap => i128(commands_for(gap.span.length(), longest))) - budget.commands
  most_merges = merges_needed(bridges.size, excess, count => {
    total_commands(merged(gaps, bridges[..count], longest), longest) > budget.commands
  })

  // If the commands can't ask for more bytes than there are, every number of merges fits.
  if i128(budget.commands) * longest <= budget.bytes {
    runs = best_runs(gaps, bridges[..most_merges], budget.commands, longest)
    proof commands_limit_bytes(runs, longest)
    return trimmed(runs, gaps, budget.bytes)
  }

  // Search for a number of merges that fits the bytes, where one more doesn't. If these bridges
  // let the most urgent files be requested whole, every number up to the one that they need fits,
  // so the search can't stop short of it. If not even 0 fits, the bytes run out first.
  var merges = 0, too_many = most_merges + 1
  while merges + 1 < too_many {
    invariant 0 <= merges < too_many <= most_merges + 1
    invariant merges == 0
      or bytes_in(best_runs(gaps, bridges[..merges], budget.commands, longest)) <= budget.bytes
    decreases too_many - merges

    middle = (merges + too_many) / 2
    cost = total_length(best_runs(gaps, bridges[..middle], budget.commands, longest))
    if cost <= budget.bytes { merges = middle } else { too_many = middle }
  }

  chosen = trimmed(best_runs(gaps, bridges[..merges], budget.commands, longest), gaps, budget.bytes)
  prove are_good_choice(chosen, gaps, budget, longest)
  if too_many > most_merges { return chosen }

  // One more merge may free a command for a large gap, of which the spare bytes can buy a part.
  other =
    trimmed(best_runs(gaps, bridges[..too_many], budget.commands, longest), gaps, budget.bytes)

  // If it spends neither budget, an urgent run was cut short in a bridge, and it can't be better.
  if total_commands(other, longest) < budget.commands and total_length(other) < budget.bytes {
    return chosen
  }

  prove are_good_choice(other, gaps, budget, longest)
  better_of(chosen, other)
}

// Merges the gaps across these bridges, and gives the commands to the most urgent runs. Between
// equals, they go to the requests with the most missing bytes.
fn best_runs(gaps: [Gap], bridges: [Size], commands: Size, longest: Longest) -> List<PlanRun> {
  proved require are_in_order(gaps), are_bridges(bridges, gaps)
  claim are_runs_of(result, gaps)
    and commands_in(result, longest) <= commands
    and respect_urgency(result, gaps)
  claim have_missing_edges(result, gaps, longest)
  claim commands_in(result, longest) == commands or have_every_gap(result, gaps)
  claim if bridges.size == 0 { cross_no_bridge(result, gaps) }
  claim if bridges.size == 0 and commands_apart(gaps, longest) <= commands {
    have_every_gap(result, gaps) and bytes_in(result) == bytes_missing(gaps)
  }

  var runs = contenders(merged(gaps, bridges, longest), gaps, commands, longest)
  if runs.any(run => run.span.length() > longest) {
    return best_parts(runs, gaps, commands, longest)
  }

  runs.sort_by(run => (run.deadline, -run.missing))
  prove respect_urgency(runs, gaps)

  runs.truncate(commands)
  runs
}

// Leaves out most of the runs that are too far down to get a command, which saves sorting them.
fn contenders(
  take runs: List<PlanRun>,
  gaps: [Gap],
  commands: Size,
  longest: Longest,
) -> List<PlanRun> {
  proved require are_runs_of(runs, gaps), have_every_gap(runs, gaps)
  claim are_runs_of(result, gaps) and respect_urgency(result, gaps)
  claim every run in result { runs.has(run) }
  claim result == runs
    or (commands < commands_in(result, longest) and commands < commands_in(runs, longest))

  // A sample suggests a rank that's reached by somewhat more runs than there are commands. If it's
  // wrong, all the runs are kept, so the guess only affects the speed.
  var sample = List.filled_by(runs.size / sample_stride, i => runs[i * sample_stride].rank(longest))
  sample.sort()
  cutoff = sample.get(commands / runs_per_sample + spare_samples) else return runs
  kept = runs.filter(run => run.deadline <= cutoff.0 and run.rank(longest) <= cutoff)
  if kept.size > commands { kept } else { runs }
}

// It's prime, so that files with the same number of gaps aren't all sampled at the same gap.
const sample_stride = 61

// Each sample is only counted on for three quarters of the runs that it stands for on average. With
// few commands, chance matters more than that, so the cutoff also goes some samples further.
const runs_per_sample = sample_stride * 3 / 4
const spare_samples = 8

// The order in which runs get their first command.
fn PlanRun.rank(self, longest: Longest) -> (Int, Int, Int) {
  (@deadline, -division.worth(longest, @span.length(), @missing), -@missing)
}

// Crosses those of the bridges that fall inside a request.
fn merged(gaps: [Gap], bridges: [Size], longest: Longest) -> List<PlanRun> {
  proved require are_in_order(gaps), are_bridges(bridges, gaps)
  claim are_runs_of(result, gaps) and have_every_gap(result, gaps)
  claim have_missing_edges(result, gaps, longest)
  claim if bridges.size == 0 {
    cross_no_bridge(result, gaps)
      and commands_in(result, longest) == commands_apart(gaps, longest)
      and bytes_in(result) == bytes_missing(gaps)
  }

  var is_merged = List.filled(gaps.size, false)
  for i in bridges {
    invariant every k in 0..gaps.size {
      if is_merged[k] { bridges.has(k) }
    }

    is_merged[i] = true
  }

  var runs = List<PlanRun>()
  runs.reserve(gaps.size)
  for i, gap in gaps {
    invariant if i == 0 {
      runs.size == 0
    } else {
      runs.last() is some(last)
        and last.file == gaps[i - 1].file
        and last.span.end == gaps[i - 1].span.end
    }

    invariant every b in 0..runs.size {
      every a in 0..b {
        runs[a].file < runs[b].file
          or (runs[a].file == runs[b].file and runs[a].span.end < runs[b].span.start)
      }
    }

    invariant every run in runs { run.lies_on(gaps) }
    invariant have_every_gap(runs, gaps[..i])

    // A run keeps its start as it grows, so only the bridge that it's crossing could spoil this.
    invariant have_missing_edges(runs, gaps, longest)
    invariant if bridges.size == 0 {
      cross_no_bridge(runs, gaps)
        and commands_in(runs, longest) == commands_apart(gaps[..i], longest)
        and bytes_in(runs) == bytes_missing(gaps[..i])
    }

    if is_merged[i]
        and division.can_cross(runs[runs.size - 1].span.length(), bridge_width(gaps, i), longest) {
      runs[runs.size - 1].add(gap.span)
    } else {
      runs.push(PlanRun {
        file: gap.file,
        deadline: gap.deadline,
        span: gap.span,
        first_gap: i,
        missing: gap.span.length(),
      })
    }
  }

  runs
}

// Stretches the run over some missing bytes.
fn PlanRun.add(edit self, span: Span) {
  @span = Span { start: min(@span.start, span.start), end: max(@span.end, span.end) }
  @missing += span.length()
}

// Spends the bytes on the most urgent runs, and between equals on those that waste the least.
fn trimmed(take runs: List<PlanRun>, gaps: [Gap], bytes: Offset) -> List<PlanRun> {
  proved require are_in_order(gaps), are_runs_of(runs, gaps), respect_urgency(runs, gaps)
  claim respect_urgency(result, gaps)
  claim are_runs_of(result, gaps) and bytes_in(result) <= bytes
  claim every longest: Longest { commands_in(result, longest) <= commands_in(runs, longest) }
  claim every part in result {
    any run in runs { part.is_start_of(run) }
  }

  claim if bytes_in(runs) <= bytes { is_permutation(result, runs) }
  claim if bytes_in(runs) > bytes and cross_no_bridge(runs, gaps) { bytes_in(result) == bytes }

  // The second sort is stable, and keeps urgency from resting on how floats compare.
  runs.sort_by(run => F64(run.span.length()) / F64(run.missing))
  runs.sort_by_int(run => run.deadline)
  var kept = List<PlanRun>(), bytes_left = bytes, last_deadline = Int.max_value()
  prove are_runs_of(runs, gaps) and respect_urgency(runs, gaps)
  prove is_permutation(runs, old runs)
  prove if cross_no_bridge(old runs, gaps) { cross_no_bridge(runs, gaps) }
  prove every longest: Longest { commands_in(runs, longest) == commands_in(old runs, longest) }
  prove every j in 0..runs.size {
    every i in 0..j { runs[i].deadline <= runs[j].deadline }
  }

  for done, run in runs {
    invariant kept.size == done and 0 <= bytes_left and bytes_in(kept) + bytes_left == bytes
    invariant (kept == runs[..done] and last_deadline == Int.max_value())
      or (bytes_in(runs) > bytes and if cross_no_bridge(runs, gaps) { bytes_left == 0 })
    invariant every i in 0..done { kept[i].is_start_of(runs[i]) and kept[i].lies_on(gaps) }
    invariant every i in 0..done {
      kept[i].deadline <= last_deadline
        and (kept[i] == runs[i] or kept[i].deadline == last_deadline)
    }

    invariant every longest: Longest {
      commands_in(kept, longest) <= commands_in(runs[..done], longest)
    }

    prove bytes_in(runs[..done]) + run.span.length() <= bytes_in(runs)
    if bytes_left == 0 or run.deadline > last_deadline { break }

    var part = run
    if run.span.length() > bytes_left {
      part = run.cut_at(run.span.start + bytes_left, gaps)
      last_deadline = run.deadline  // Less urgent data can't have the bytes that the cut leaves.
    }

    prove every longest: Longest { part.commands(longest) <= run.commands(longest) } by {
      division.shorter_takes_no_more(part.span.length(), run.span.length(), longest)
    }

    kept.push(part)
    bytes_left -= part.span.length()
  }

  kept
}

// Returns the run up to its last missing byte before `end`.
fn PlanRun.cut_at(self, end: Offset, gaps: [Gap]) -> PlanRun {
  require @span.start < end < @span.end
  proved require are_in_order(gaps), @lies_on(gaps)
  claim result.is_start_of(self) and result.span.end <= end and result.lies_on(gaps)
  claim if @span.end <= gaps[@first_gap].span.end { result.span.end == end }
  claim if is_missing(gaps, @file, end - 1) { result.span.end == end }

  var part = PlanRun { ..self, missing: 0 }
  for done, gap in gaps[@first_gap..] {
    invariant if done == 0 { part.missing == 0 } else { part.lies_on(gaps) }

    // The run's last gap reaches past `end`, so the loop stops before it gets to another file.
    invariant if done > 0 {
      gaps[@first_gap + done - 1].file == @file
        and part.span.end == gaps[@first_gap + done - 1].span.end
        and part.span.end < end
    }

    if gap.span.start >= end { break }
    part.span.end = min(gap.span.end, end)
    part.missing += part.span.end - gap.span.start
    if gap.span.end >= end { break }
  }

  part
}
