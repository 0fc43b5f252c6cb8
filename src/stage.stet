// Searches for the best way to fetch some gaps, of which only the least urgent may be deferred.
import ./layout { Cost, Layout, Share }
import ./packing { Style }
import ./plan { Budget }
import ./runs { Gap, Run, runs_of }
import ./schedule { Request }

// `crossed` says whether each gap is merged with the one before, and `shares` are by pass.
pub type Proposal { crossed: List<Bool>, shares: List<List<Share>>, cost: Cost }

pub fn Proposal.empty(pass_count: Size) -> Proposal {
  Proposal {
    crossed: [],
    shares: List.filled(pass_count, List<Share>()),
    cost: Cost { sooner_deferred: 0, deferred: 0, merged: 0, waiting: [] },
  }
}

pub fn Proposal.gap_count(self) -> Size { @crossed.size }

pub fn Proposal.fetches_all(self) -> Bool { @cost.deferred == 0 }

// Returns whether the other was better.
fn Proposal.keep_better(edit self, take other: Proposal) -> ignorable Bool {
  if other.cost >= @cost { return false }
  self = other
  true
}

// The gaps are in order of urgency.
pub type Stage { gaps: [Gap], budgets: List<Budget> }

pub fn Stage.of(gaps: [Gap], budgets: [Budget]) -> Stage {
  require gaps.size > 0

  // A pass that reaches none of the gaps is left for the next stage.
  reach = gaps[gaps.size - 1].reach
  Stage {
    gaps,
    budgets: List.filled_by(budgets.size, pass => {
      if pass < reach { budgets[pass] } else { Budget { commands: 0, bytes: 0 } }
    }),
  }
}

pub fn Stage.requests(self, proposal: Proposal) -> List<Request> {
  Layout.of(@gaps, runs_of(@gaps, proposal.crossed), @budgets, proposal.shares).requests(@gaps)
}

// `fitted` fetches all of the first gaps. Keeping its shares, and leaving the other gaps to the
// layout, still does. So the best proposal never defers any of those first gaps.
pub fn Stage.best_proposal(self, take fitted: Proposal) -> Proposal {
  crossed = fitted.crossed + List.filled(@gaps.size - fitted.gap_count(), false)
  var best = @judged(crossed, _ => fitted.shares)
  if best.fetches_all() { return best }

  for style in Style.all { best.keep_better(@packed(crossed, style)) }

  best
}

fn Stage.packed(self, crossed: [Bool], style: Style) -> Proposal {
  @judged(crossed, runs => packing.pack(runs, @budgets, style))
}

fn Stage.judged(self, crossed: [Bool], share_out: fn([Run]) -> List<List<Share>>) -> Proposal {
  runs = runs_of(@gaps, crossed)
  shares = share_out(runs)
  Proposal { crossed, shares, cost: Layout.of(@gaps, runs, @budgets, shares).cost(@gaps) }
}
