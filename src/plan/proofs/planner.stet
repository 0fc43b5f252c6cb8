// The terms in which the planner's steps make their claims.
part of planner

// Each file's gaps are together and in order, have one deadline, and can all be merged.
spec fn are_in_order(gaps: [Gap]) -> Bool {
  have_every_bridge(gaps) and every j in 0..gaps.size {
    every i in 0..j {
      gaps[i].file < gaps[j].file
        or (gaps[i].file == gaps[j].file
          and gaps[i].deadline == gaps[j].deadline
          and gaps[i].span.end < gaps[j].span.start)
    }
  }
}

spec fn have_every_bridge(gaps: [Gap]) -> Bool {
  every i, gap in gaps { gap.can_merge == (i > 0 and gaps[i - 1].file == gap.file) }
}

spec fn are_bridges(bridges: [Size], gaps: [Gap]) -> Bool {
  every i in bridges { 0 < i < gaps.size and gaps[i - 1].file == gaps[i].file }
}

// The run begins with a gap, and ends in a gap of the same file.
spec fn PlanRun.lies_on(self, gaps: [Gap]) -> Bool {
  @first_gap < gaps.size
    and gaps[@first_gap].file == @file
    and gaps[@first_gap].deadline == @deadline
    and gaps[@first_gap].span.start == @span.start
    and 0 < @missing <= @span.end - @span.start
    and any last in gaps { last.file == @file and last.span.has(@span.end - 1) }
}

spec fn is_missing(gaps: [Gap], file: Int, at: Int) -> Bool {
  any gap in gaps { gap.file == file and gap.span.has(at) }
}

// Once the runs are divided, no request begins or ends in a bridge.
spec fn have_missing_edges(runs: [PlanRun], gaps: [Gap], longest: Longest) -> Bool {
  every run in runs {
    every at in run.span.start..run.span.end {
      if division.is_edge(at - run.span.start, longest) { is_missing(gaps, run.file, at) }
    }
  }
}

spec fn PlanRun.is_start_of(self, whole: PlanRun) -> Bool {
  @file == whole.file
    and @deadline == whole.deadline
    and @first_gap == whole.first_gap
    and @span.start == whole.span.start
    and @span.end <= whole.span.end
}

spec fn PlanRun.is_clear_of(self, other: PlanRun) -> Bool {
  @file != other.file or @span.is_clear_of(other.span)
}

// No two runs overlap or touch, so each is a range of its own.
spec fn are_clear(runs: [PlanRun]) -> Bool {
  every i in 0..runs.size {
    every j in 0..runs.size { i == j or runs[i].is_clear_of(runs[j]) }
  }
}

spec fn are_runs_of(runs: [PlanRun], gaps: [Gap]) -> Bool {
  are_clear(runs) and every run in runs { run.lies_on(gaps) }
}

// One of the runs has all of the gap.
spec fn have_gap(runs: [PlanRun], gap: Gap) -> Bool {
  any run in runs {
    run.file == gap.file
      and run.deadline == gap.deadline
      and run.span.start <= gap.span.start
      and gap.span.end <= run.span.end
  }
}

// The runs have every gap that's more urgent than one of them.
spec fn respect_urgency(runs: [PlanRun], gaps: [Gap]) -> Bool {
  every run in runs {
    every gap in gaps {
      if gap.deadline < run.deadline { have_gap(runs, gap) }
    }
  }
}

spec fn bytes_in(runs: [PlanRun]) -> Int { runs.sum(run => run.span.end - run.span.start) }

spec fn commands_in(runs: [PlanRun], longest: Longest) -> Int {
  runs.sum(run => division.request_count(run.span.end - run.span.start, longest))
}

// The commands that it takes to request each gap by itself.
spec fn commands_apart(gaps: [Gap], longest: Longest) -> Int {
  gaps.sum(gap => division.request_count(gap.span.end - gap.span.start, longest))
}

spec fn have_every_gap(runs: [PlanRun], gaps: [Gap]) -> Bool {
  every gap in gaps { have_gap(runs, gap) }
}

spec fn cross_no_bridge(runs: [PlanRun], gaps: [Gap]) -> Bool {
  every run in runs {
    run.first_gap < gaps.size and run.span.end <= gaps[run.first_gap].span.end
  }
}

spec fn bytes_missing(gaps: [Gap]) -> Int { gaps.sum(gap => gap.span.end - gap.span.start) }

// All that `make_plan` needs of a choice.
spec fn are_good_choice(runs: [PlanRun], gaps: [Gap], budget: Budget, longest: Longest) -> Bool {
  are_runs_of(runs, gaps)
    and have_missing_edges(runs, gaps, longest)
    and respect_urgency(runs, gaps)
    and commands_in(runs, longest) <= budget.commands
    and bytes_in(runs) <= budget.bytes
    and (have_every_gap(runs, gaps)
      or commands_in(runs, longest) == budget.commands
      or bytes_in(runs) == budget.bytes)
    and if commands_apart(gaps, longest) <= budget.commands
        and bytes_missing(gaps) <= budget.bytes {
          have_every_gap(runs, gaps)
        }
}

spec fn is_gap_of(gap: Gap, needs: [Need], resend_at: Moment) -> Bool {
  gap.file < needs.size
    and not needs[gap.file].is_overwritten(resend_at)
    and gap.deadline == needs[gap.file].deadline()
    and needs[gap.file].missing.spans.has(gap.span)
}

spec fn lists_all(gaps: [Gap], file: Int, need: Need) -> Bool {
  every span in need.missing.spans {
    any gap in gaps { gap.file == file and gap.span == span }
  }
}

spec fn Bid.is_for(self, runs: [PlanRun], longest: Longest) -> Bool {
  @run < runs.size and @deadline == runs[@run].deadline and @up_to <= runs[@run].commands(longest)
}

proof fn order_is_free(one: [Span], other: [Span], longest: Longest) {
  require is_permutation(one, other)
  claim division.commands_in(one, longest) == division.commands_in(other, longest)
  claim one.sum(span => span.end - span.start) == other.sum(span => span.end - span.start)
}

proof fn commands_limit_bytes(runs: [PlanRun], longest: Longest) {
  claim bytes_in(runs) <= commands_in(runs, longest) * longest

  if runs.size > 0 { commands_limit_bytes(runs[..runs.size - 1], longest) }
}
