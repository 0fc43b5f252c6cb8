// What the planner only does when a request's length is limited.
part of planner

// Gives out the commands a request at a time, and cuts each run where its commands end.
fn best_parts(runs: [PlanRun], gaps: [Gap], commands: Size, longest: Longest) -> List<PlanRun> {
  proved require are_in_order(gaps), are_runs_of(runs, gaps), respect_urgency(runs, gaps)
  proved require have_missing_edges(runs, gaps, longest)
  claim are_runs_of(result, gaps) and respect_urgency(result, gaps)
  claim every part in result {
    any run in runs { part.is_start_of(run) }
  }

  claim commands_in(result, longest) == min(commands_in(runs, longest), commands)
  claim if commands_in(runs, longest) <= commands { is_permutation(result, runs) }

  given = commands_by_run(runs, commands, longest)
  var kept = List<PlanRun>()
  for i, run in runs {
    invariant commands_in(kept, longest) == given[..i].sum()
    invariant every part in kept {
      any k in 0..i { given[k] > 0 and part.is_start_of(runs[k]) }
    }

    invariant every k in 0..i {
      if given[k] == runs[k].commands(longest) { kept.has(runs[k]) }
    }

    if given[i] == run.commands(longest) {
      kept.push(run)
    } else if given[i] > 0 {
      proof division.cut_is_full(run.span.length(), given[i], longest)
      kept.push(run.cut_at(run.span.start + given[i] * longest, gaps))
    }
  }

  kept.sort_by(run => (run.deadline, -run.missing))
  kept
}

// A run's bid for enough commands to have `up_to` in all. Each would fetch `worth` missing bytes.
data Bid { run: Size, up_to: Offset, deadline: Int, worth: Offset, missing: Offset }

// A run makes a separate bid for its last request, which may be short.
fn commands_by_run(runs: [PlanRun], commands: Size, longest: Longest) -> List<Offset> {
  claim result.size == runs.size and result.sum() == min(commands_in(runs, longest), commands)
  claim every i, run in runs { result[i] <= run.commands(longest) }
  claim if commands_in(runs, longest) <= commands {
    every i, run in runs { result[i] == run.commands(longest) }
  }

  claim every i, served in runs {
    every j, sooner in runs {
      if result[i] > 0 and sooner.deadline < served.deadline {
        result[j] == sooner.commands(longest)
      }
    }
  }

  var bids = List<Bid>()
  for i, run in runs {
    invariant every bid in bids { bid.is_for(runs, longest) }
    invariant every k in 0..i {
      any bid in bids { bid.run == k and bid.up_to == runs[k].commands(longest) }
    }

    length = run.span.length()
    needed = run.commands(longest)
    if needed > 1 { bids.push(run.bid(i, needed - 1, longest)) }
    bids.push(run.bid(i, needed, longest - division.room_left(length, longest)))
  }

  bids.sort_by(bid => (bid.deadline, -bid.worth, -bid.missing))
  var given = List.filled(runs.size, Offset(0)), left = commands
  for done, bid in bids {
    invariant given.size == runs.size and given.sum() + left == commands
    invariant every i, run in runs { given[i] <= run.commands(longest) }
    invariant every k in 0..done {
      given[bids[k].run] >= bids[k].up_to or (left == 0 and k == done - 1)
    }

    invariant every i, run in runs {
      if given[i] > 0 { done > 0 and run.deadline <= bids[done - 1].deadline }
    }

    if left == 0 { break }
    more = min(max(bid.up_to - given[bid.run], 0), left)
    given[bid.run] += more
    left -= more
  }

  given
}

fn PlanRun.bid(self, run: Size, up_to: Offset, request_length: Offset) -> Bid {
  worth = division.worth(request_length, @span.length(), @missing)
  Bid { run, up_to, deadline: @deadline, worth, missing: @missing }
}

// The narrowest bridges may not be the cheapest, and a merge can push better bytes out of a
// request. So this returns the best of these runs and those of other merges.
fn improved(
  take best: List<PlanRun>,
  gaps: [Gap],
  by_width: [Size],
  budget: Budget,
  longest: Longest,
) -> List<PlanRun> {
  proved require are_in_order(gaps), are_bridges(by_width, gaps)
  proved require are_good_choice(best, gaps, budget, longest)
  claim are_good_choice(result, gaps, budget, longest)

  for crossed in cheapest_merges(gaps, budget, longest) {
    // After those come none of the other bridges, or the narrowest quarter, and so on.
    bridges = put_first(by_width, i => crossed[i])
    others = by_width.count(i => not crossed[i])
    for quarters in 0..=4 {
      count = bridges.size - others + others * quarters / 4
      runs = merge_to_fit(gaps, bridges[..count], budget, longest)
      if merit(runs) > merit(best) { best = runs }
    }
  }

  best
}

fn merit(runs: [PlanRun]) -> (i128, i128) { (total_missing(runs), -total_length(runs)) }

// Returns one or two ways to meet as many deadlines as any plan can. Each says whether each gap is
// merged with the one before.
fn cheapest_merges(gaps: [Gap], budget: Budget, longest: Longest) -> List<List<Bool>> {
  proved require are_in_order(gaps)
  claim every crossed in result { crossed.size == gaps.size }

  var deadlines = gaps.map(gap => gap.deadline)
  deadlines.dedup()  // This leaves at most one for each file to sort.
  deadlines.sort()
  deadlines.dedup()
  met_count = deadlines.partition_point(deadline => {
    // A cover takes long to find, so this first rules out a deadline that's plainly out of reach.
    due = gaps.sum(gap => i128(if gap.deadline <= deadline { gap.span.length() } else { 0 }))
    if due > budget.usable_bytes(longest) { return false }

    found = cover_until(deadline, gaps, budget.commands, longest)
    found.commands <= budget.commands and found.bytes <= budget.bytes
  })

  if met_count == 0 { return [List.filled(gaps.size, false)] }
  met = deadlines[met_count - 1]
  if met_count == deadlines.size {
    return [cover_until(met, gaps, budget.commands, longest).crossed]
  }

  // Meeting them with fewer commands costs bytes, but leaves commands for the next deadline. It
  // gets the most on one side or the other of where the bytes run out.
  fewest = budget.commands.partition_point(commands => {
    found = cover_until(met, gaps, commands, longest)
    if found.commands > commands { return true }
    bridges = bridges_of(gaps).filter(i => found.crossed[i])
    total_length(best_runs(gaps, bridges, budget.commands, longest)) > budget.bytes
  })

  [fewest, max(fewest - 1, 0)].map(commands => cover_until(met, gaps, commands, longest).crossed)
}

// The cheapest cover of the gaps that are due by this deadline. It merges none of the others.
fn cover_until(deadline: Int, gaps: [Gap], commands: Size, longest: Longest) -> Cover {
  proved require are_in_order(gaps)
  claim never panics
  claim result.crossed.size == gaps.size

  var due = List<Size>()
  for i, gap in gaps {
    // A file's gaps have one deadline, so each that can be merged still follows its neighbor.
    invariant if i > 0 and gaps[i - 1].deadline <= deadline { due.last() == i - 1 }
    invariant every b in 1..due.size {
      if gaps[due[b]].can_merge { due[b - 1] == due[b] - 1 }
    }

    if gap.deadline <= deadline { due.push(i) }
  }

  found = cover.cheapest(due.map(i => gaps[i]), commands, longest)
  var crossed = List.filled(gaps.size, false)
  for position, i in due { crossed[i] = found.crossed[position] }

  Cover { ..found, crossed }
}
