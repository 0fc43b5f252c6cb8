// What the planner only does when a request's length is limited.
part of planner

// Gives out the commands a request at a time, and cuts each run where its commands end.
fn best_parts(runs: [Run], gaps: [Gap], commands: Size, longest: Longest) -> List<Run> {
  given = commands_by_run(runs, commands, longest)
  var kept = List<Run>()
  for i, run in runs {
    if given[i] == run.commands(longest) {
      kept.push(run)
    } else if given[i] > 0 {
      kept.push(run.cut_at(run.span.start + given[i] * longest, gaps))
    }
  }

  kept.sort_by(run => (run.deadline, -run.missing))
  kept
}

// A run's bid for enough commands to have `up_to` in all. Each would fetch `worth` missing bytes.
data Bid { run: Size, up_to: Offset, deadline: Int, worth: Int, missing: Offset }

// A run makes a separate bid for its last request, which may be short.
fn commands_by_run(runs: [Run], commands: Size, longest: Longest) -> List<Offset> {
  var bids = List<Bid>()
  for i, run in runs {
    length = run.span.length()
    needed = run.commands(longest)
    if needed > 1 { bids.push(run.bid(i, needed - 1, longest)) }
    bids.push(run.bid(i, needed, longest - division.room_left(length, longest)))
  }

  bids.sort_by(bid => (bid.deadline, -bid.worth, -bid.missing))
  var given = List.filled(runs.size, Offset(0)), left = commands
  for bid in bids {
    if left == 0 { break }
    more = min(max(bid.up_to - given[bid.run], 0), left)
    given[bid.run] += more
    left -= more
  }

  given
}

fn Run.bid(self, run: Size, up_to: Offset, request_length: Offset) -> Bid {
  worth = division.worth(request_length, @span.length(), @missing)
  Bid { run, up_to, deadline: @deadline, worth, missing: @missing }
}

// The narrowest bridges may not be the cheapest, and a merge can push better bytes out of a
// request. So this returns the best of these runs and those of other merges.
fn improved(take best: List<Run>, gaps: [Gap], budget: Budget, longest: Longest) -> List<Run> {
  proved require are_in_order(gaps), are_good_choice(best, gaps, budget, longest)
  claim are_good_choice(result, gaps, budget, longest)

  var by_width = bridges_of(gaps)
  by_width.sort_by_int(i => bridge_width(gaps, i))
  for crossed in cheapest_merges(gaps, budget, longest) {
    // After those come none of the other bridges, or the narrowest quarter, and so on.
    bridges = by_width.sorted_by(i => not crossed[i])
    others = by_width.count(i => not crossed[i])
    for quarters in 0..=4 {
      count = bridges.size - others + others * quarters / 4
      runs = merge_to_fit(gaps, bridges[..count], budget, longest)
      if merit(runs) > merit(best) { best = runs }
    }
  }

  best
}

fn merit(runs: [Run]) -> (i128, i128) { (total_missing(runs), -total_length(runs)) }

// Returns one or two ways to meet as many deadlines as any plan can. Each says whether each gap is
// merged with the one before.
fn cheapest_merges(gaps: [Gap], budget: Budget, longest: Longest) -> List<List<Bool>> {
  proved require are_in_order(gaps)
  claim every crossed in result { crossed.size == gaps.size }

  var deadlines = gaps.map(gap => gap.deadline).sorted()
  deadlines.dedup()
  met_count = deadlines.partition_point(deadline => {
    found = cover_until(deadline, gaps, budget.commands, longest)
    found.commands <= budget.commands and found.bytes <= budget.bytes
  })

  if met_count == 0 { return [List.filled(gaps.size, false)] }
  met = deadlines[met_count - 1]
  if met_count == deadlines.size {
    return [cover_until(met, gaps, budget.commands, longest).crossed]
  }

  // Meeting them with fewer commands costs bytes, but leaves commands for the next deadline. It
  // gets the most on one side or the other of where the bytes run out.
  fewest = budget.commands.partition_point(commands => {
    found = cover_until(met, gaps, commands, longest)
    if found.commands > commands { return true }
    bridges = bridges_of(gaps).filter(i => found.crossed[i])
    total_length(best_runs(gaps, bridges, budget.commands, longest)) > budget.bytes
  })

  [fewest, max(fewest - 1, 0)].map(commands => cover_until(met, gaps, commands, longest).crossed)
}

// The cheapest cover of the gaps that are due by this deadline. It merges none of the others.
fn cover_until(deadline: Int, gaps: [Gap], commands: Size, longest: Longest) -> Cover {
  claim result.crossed.size == gaps.size

  due = List.filled_by(gaps.size, i => i).filter(i => gaps[i].deadline <= deadline)
  found = cover.cheapest(due.map(i => to_cover(gaps, i)), commands, longest)
  var crossed = List.filled(gaps.size, false)
  for position, i in due { crossed[i] = found.crossed[position] }

  Cover { ..found, crossed }
}

fn to_cover(gaps: [Gap], i: Size) -> cover.Gap {
  cover.Gap { span: gaps[i].span, can_merge: i > 0 and gaps[i].file == gaps[i - 1].file }
}
