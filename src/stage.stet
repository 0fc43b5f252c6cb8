// Searches for the best way to fetch some gaps, of which only the least urgent may be deferred.
import ./layout { Cost, Layout, Share }
import ./packing { Style }
import ./plan { Budget }
import ./runs { Gap, Run, runs_of }
import ./schedule { Request }

// `crossed` says whether each gap is merged with the one before, and `shares` are by pass.
pub type Proposal { crossed: List<Bool>, shares: List<List<Share>>, cost: Cost }

pub fn Proposal.empty(pass_count: Size) -> Proposal {
  Proposal {
    crossed: [],
    shares: List.filled(pass_count, List<Share>()),
    cost: Cost { sooner_deferred: 0, deferred: 0, merged: 0, waiting: [] },
  }
}

pub fn Proposal.gap_count(self) -> Size { @crossed.size }

pub fn Proposal.fetches_all(self) -> Bool { @cost.deferred == 0 }

// Returns whether the other was better.
fn Proposal.keep_better(edit self, take other: Proposal) -> ignorable Bool {
  if other.cost >= @cost { return false }
  self = other
  true
}

// The gaps are in order of urgency.
pub type Stage { gaps: [Gap], budgets: List<Budget> }

pub fn Stage.of(gaps: [Gap], budgets: [Budget]) -> Stage {
  require gaps.size > 0

  // A pass that reaches none of the gaps is left for the next stage.
  reach = gaps[gaps.size - 1].reach
  Stage {
    gaps,
    budgets: List.filled_by(budgets.size, pass => {
      if pass < reach { budgets[pass] } else { Budget { commands: 0, bytes: 0 } }
    }),
  }
}

pub fn Stage.requests(self, proposal: Proposal) -> List<Request> {
  Layout.of(@gaps, runs_of(@gaps, proposal.crossed), @budgets, proposal.shares).requests(@gaps)
}

// `fitted` fetches all of the first gaps. Keeping its shares, and leaving the other gaps to the
// layout, still does. So the best proposal never defers any of those first gaps.
pub fn Stage.best_proposal(self, take fitted: Proposal) -> Proposal {
  crossed = fitted.crossed + List.filled(@gaps.size - fitted.gap_count(), false)
  var best = @judged(crossed, _ => fitted.shares)
  if best.fetches_all() { return best }

  // These are the planner's three orders, for the same reasons. The third is only for getting more
  // of one urgency's gaps, and not for fitting several in full.
  by_width = @bridges_by_width().filter(i => not crossed[i])
  by_waste = by_width.sorted_by(i => {
    F64(@gaps[i].bridge_width()) / F64(@gaps[i - 1].span.length() + @gaps[i].span.length())
  })

  sooner_first = by_width.sorted_by(i => i >= fitted.gap_count())
  adds_several = @gaps[fitted.gap_count()].urgency < @gaps[@gaps.size - 1].urgency
  for bridges in [by_width, by_waste, sooner_first][..if adds_several { 2 } else { 3 }] {
    best.keep_better(@merged_to_fit(crossed, @affordable(crossed, bridges)))
    if best.fetches_all() { break }
  }

  for style in Style.all { best.keep_better(@packed(copy best.crossed, style)) }

  best
}

fn Stage.bridges_by_width(self) -> List<Int> {
  var bridges = List.filled_by(@gaps.size, i => i).filter(i => @gaps[i].bridge is not none)
  bridges.sort_by_int(i => @gaps[i].bridge_width())
  bridges
}

// Whether all the gaps would fit if the passes could pool their budgets. If not, they can't fit.
pub fn Stage.might_fit(self) -> Bool {
  bridges = @bridges_by_width()
  merges = @gaps.size - packing.usable_commands(@budgets, @gaps.size)
  merges <= bridges.size
    and @gaps.sum(gap => gap.span.length()) + bridges[..merges].sum(i => @gaps[i].bridge_width())
      <= @budgets.sum(budget => usable_bytes(budget))
}

fn usable_bytes(budget: Budget) -> i128 {
  if budget.commands == 0 { 0 } else { budget.bytes }
}

// Leaves out the bridges that would take a file past the bytes of the passes that reach it. The
// least urgent gaps needn't all be fetched, so they keep theirs.
fn Stage.affordable(self, crossed: [Bool], bridges: [Int]) -> List<Int> {
  // For each pass, what the passes so far have left after the runs that no later one reaches.
  var spare = @budgets.map(budget => usable_bytes(budget))
  for run in runs_of(@gaps, crossed) { spare[run.reach - 1] -= run.length }
  for pass in 1..spare.size { spare[pass] += spare[pass - 1] }

  var kept = List<Int>()
  last_pass = @gaps[@gaps.size - 1].reach - 1
  for i in bridges {
    width = @gaps[i].bridge_width()
    edit affected = spare[@gaps[i].reach - 1..last_pass]
    if affected.any(bytes => bytes < width) { continue }
    for edit bytes in affected { bytes -= width }
    kept.push(i)
  }

  kept
}

// Searches for how many of these bridges to cross, from the first. It starts where each run would
// have a command, and takes shorter and shorter steps to whichever side is better.
fn Stage.merged_to_fit(self, crossed: [Bool], bridges: [Int]) -> Proposal {
  run_count = crossed.count(is_crossed => not is_crossed)
  var count = min(run_count - packing.usable_commands(@budgets, run_count), bridges.size)
  var best = @packed(crossing(crossed, bridges[..count]), :cut)

  // If everything can fit, a few more merges usually make up for the runs that are cut.
  var step = if @might_fit() { 1 } else { bridges.size }
  while step < bridges.size - count and not best.fetches_all() {
    if best.keep_better(@packed(crossing(crossed, bridges[..count + step]), :cut)) { count += step }
    step *= 4
  }

  // Among thousands of gaps, the shortest steps would take half the time and gain very little.
  if not best.fetches_all() { step = bridges.size }
  while step > @gaps.size / 512 {
    for other in [count - step, count + step] {
      if 0 <= other <= bridges.size
          and best.keep_better(@packed(crossing(crossed, bridges[..other]), :cut)) {
        count = other
        break
      }

      if best.fetches_all() { break }
    }

    step = if step == 1 { 0 } else { step.ceil_div(2) }
  }

  best
}

fn crossing(crossed: [Bool], bridges: [Int]) -> List<Bool> {
  var more = copy crossed
  for i in bridges { more[i] = true }

  more
}

fn Stage.packed(self, crossed: [Bool], style: Style) -> Proposal {
  @judged(crossed, runs => packing.pack(runs, @budgets, style))
}

fn Stage.judged(self, crossed: [Bool], share_out: fn([Run]) -> List<List<Share>>) -> Proposal {
  runs = runs_of(@gaps, crossed)
  shares = share_out(runs)
  Proposal { crossed, shares, cost: Layout.of(@gaps, runs, @budgets, shares).cost(@gaps) }
}
