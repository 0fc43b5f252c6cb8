// Searches for the best way to fetch some gaps, of which only the least urgent may be deferred.
import /src/ranges { Offset }
import /src/resend/budget { Budget }
import /src/resend/cover
import /src/resend/division { commands_for }
import /src/resend/gaps { Gap, bridge_width, bridges_by_width, merges_needed, put_first, waste }
import /src/resend/sizes { Longest }
import ./layout { Cost, Layout, Share }
import ./packing { Style }
import ./pricing
import ./runs { ScheduleRun, runs_in_place, runs_of }
import ./schedule { Request }

// `crossed` says whether each gap is merged with the one before, and `shares` are by pass.
pub type Proposal { crossed: List<Bool>, shares: List<List<Share>>, cost: Cost }

pub fn Proposal.empty(pass_count: Size) -> Proposal {
  Proposal {
    crossed: [],
    shares: List.filled(pass_count, List<Share>()),
    cost: Cost { sooner_deferred: 0, deferred: 0, merged: 0, waiting: [] },
  }
}

pub fn Proposal.gap_count(self) -> Size { @crossed.size }

pub fn Proposal.fetches_all(self) -> Bool { @cost.deferred == 0 }

// Returns whether the other was better.
fn Proposal.keep_better(edit self, take other: Proposal) -> ignorable Bool {
  if other.cost >= @cost { return false }
  self = other
  true
}

// Which bridges to cross first. If two orders do equally well, the earlier one is kept. Those that
// favor some gaps over others only help to fetch more of the least urgent, so they're skipped when
// several deadlines have to fit in full.
table Order   | favors_some: Bool {
  cheapest    | false  // those that fetch everything with the fewest bytes under a limit
  narrowest   | false  // the cheapest way to fetch everything, if there's no limit
  least_waste | false  // the narrowest for the size of their gaps
  sooner      | true   // those of the more urgent gaps, which frees commands for the others
  paying      | true   // those that bring in the most for what they cost
}

// These trade what a schedule saves against how long it takes. None affects its rules.
//
// With few gaps and requests, one merge can matter a lot, and there's time to try each the other
// way.
const max_gaps_to_polish = 64
const max_commands_to_polish = 512

// A cut costs a command, which matters if a pass has fewer than this. Trying it both ways doubles
// the time.
const many_commands_per_pass = 64

// The search for a number of merges stops short of steps of one in this many gaps. Among thousands,
// the shorter ones would take half the time and gain very little.
const gaps_per_shortest_step = 512

// The gaps are in order of urgency. With no merges, they'd take `wanted` commands.
pub type Stage { gaps: [Gap], budgets: List<Budget>, longest: Longest, wanted: Offset }

pub fn Stage.of(gaps: [Gap], budgets: [Budget], longest: Longest) -> Stage {
  require gaps.size > 0

  // A pass that reaches none of the gaps is left for the next stage.
  reach = gaps[gaps.size - 1].reach
  Stage {
    gaps,
    budgets: List.filled_by(budgets.size, pass => {
      if pass < reach { budgets[pass] } else { Budget { commands: 0, bytes: 0 } }
    }),
    longest,
    wanted: gaps.sum(gap => commands_for(gap.span.length(), longest)),
  }
}

fn Stage.runs(self, crossed: [Bool]) -> List<ScheduleRun> { runs_of(@gaps, crossed, @longest) }

fn Stage.usable_commands(self) -> Offset { packing.usable_commands(@budgets, @wanted) }

pub fn Stage.requests(self, proposal: Proposal) -> List<Request> {
  require proposal.cost.sooner_deferred == 0

  Layout.of(@gaps, @runs(proposal.crossed), @budgets, proposal.shares, @longest).requests(@gaps)
}

// `fitted` fetches all of the first gaps. Keeping its shares, and leaving the other gaps to the
// layout, still does. So the best proposal never defers any of those first gaps.
pub fn Stage.best_proposal(self, take fitted: Proposal) -> Proposal {
  crossed = fitted.crossed + List.filled(@gaps.size - fitted.gap_count(), false)
  var best = @judged(crossed, _ => fitted.shares)
  if best.fetches_all() { return best }

  by_width = bridges_by_width(@gaps).filter(i => not crossed[i])
  adds_several = @gaps[fitted.gap_count()].deadline < @gaps[@gaps.size - 1].deadline
  for order in Order.all {
    if order.favors_some and adds_several { continue }
    if order is :cheapest and not cover.is_limited(@gaps, @longest) { continue }
    bridges = @reordered(by_width, order, fitted.gap_count(), best.cost)
    best.keep_better(@merged_to_fit(crossed, @affordable(crossed, bridges)))
    if best.fetches_all() { break }
  }

  best
}

// Does the work that's only worth it for a stage's last proposal.
pub fn Stage.polished(self, take best: Proposal) -> Proposal {
  best.keep_better(@hastened(best.crossed))

  var is_improving =
    @gaps.size <= max_gaps_to_polish and @usable_commands() <= max_commands_to_polish
  while is_improving {
    is_improving = false
    for i in bridges_by_width(@gaps) {
      var crossed = copy best.crossed
      crossed[i] = not crossed[i]
      if best.keep_better(@hastened(crossed)) { is_improving = true }
    }
  }

  best
}

// Returns the best of every way to share out these runs, including leaving it all to the layout.
fn Stage.hastened(self, crossed: [Bool]) -> Proposal {
  var best = @judged(crossed, _ => List.filled(@budgets.size, List<Share>()))
  for style in Style.all {
    best.keep_better(@judged(crossed, runs => {
      var shares = packing.pack(runs, @budgets, style, @longest)
      packing.hasten(edit shares, runs, @budgets, @longest)
      shares
    }))
  }

  best
}

// Bridges that an order ranks equally stay in order of width.
fn Stage.reordered(
  self,
  by_width: [Size],
  order: Order,
  sooner_count: Size,
  so_far: Cost,
) -> List<Size> {
  match order {
    :cheapest => {
      crossed = cover.cheapest(@gaps, @usable_commands(), @longest).crossed
      put_first(by_width, i => crossed[i])
    }
    :narrowest => by_width
    :least_waste => by_width.sorted_by(i => waste(@gaps, i))
    :sooner => put_first(by_width, i => i < sooner_count)
    :paying => {
      // A pass with few commands can't use all its bytes, so this goes by those used so far.
      commands = packing.usable_commands(@budgets, @gaps.size)
      bytes = @gaps.sum(gap => gap.span.length()) - so_far.deferred + so_far.merged
      pays = pricing.paying_merges(@gaps, sooner_count, commands, bytes)
      put_first(by_width, i => pays[i])
    }
  }
}

// Whether all the gaps would fit if the passes could pool their budgets. If not, they can't fit.
pub fn Stage.might_fit(self) -> Bool {
  bridges = bridges_by_width(@gaps)
  merges = @wanted - @usable_commands()
  merges <= bridges.size
    and @gaps.sum(gap => gap.span.length()) + bridges[..merges].sum(i => bridge_width(@gaps, i))
      <= @budgets.sum(budget => budget.usable_bytes(@longest))
}

// Leaves out the bridges that would take a file past the bytes of the passes that reach it. The
// least urgent gaps needn't all be fetched, so they keep theirs.
fn Stage.affordable(self, crossed: [Bool], bridges: [Size]) -> List<Size> {
  // For each pass, what the passes so far have left after the runs that no later one reaches.
  var spare = @budgets.map(budget => budget.usable_bytes(@longest))
  for run in @runs(crossed) { spare[run.reach - 1] -= run.length }
  for pass in 1..spare.size { spare[pass] += spare[pass - 1] }

  var kept = List<Size>()
  last_pass = @gaps[@gaps.size - 1].reach - 1
  for i in bridges {
    width = bridge_width(@gaps, i)
    edit affected = spare[@gaps[i].reach - 1..last_pass]
    if affected.any(bytes => bytes < width) { continue }
    for edit bytes in affected { bytes -= width }
    kept.push(i)
  }

  kept
}

// Returns how many of these bridges to cross, if the passes could pool their budgets: as many as
// the commands call for, so long as the runs that get the commands fit the bytes.
fn Stage.pooled_merges(self, crossed: [Bool], bridges: [Size]) -> Int {
  wanted = @commands_with(crossed)
  commands = packing.usable_commands(@budgets, wanted)
  bytes = @budgets.sum(budget => budget.usable_bytes(@longest))

  var high: Int = merges_needed(bridges.size, wanted - commands, count => {
    @commands_with(crossing(crossed, bridges[..count])) > commands
  })

  var low = 0, middle = high
  while low < high {
    runs = @runs(crossing(crossed, bridges[..middle]))
    if @first_bytes(runs, commands) <= bytes { low = middle } else { high = middle - 1 }
    middle = (low + high + 1) / 2
  }

  low
}

fn Stage.commands_with(self, crossed: [Bool]) -> Offset {
  runs_in_place(@gaps, crossed, @longest).sum(run => commands_for(run.length, @longest))
}

// How many bytes these commands would ask for, if they went to the runs in order.
fn Stage.first_bytes(self, runs: [ScheduleRun], commands: Offset) -> Int {
  var bytes = 0, left = commands
  for run in runs {
    needed = commands_for(run.length, @longest)
    if needed > left { return bytes + left * @longest }
    bytes += run.length
    left -= needed
  }

  bytes
}

// Searches for how many of these bridges to cross, from the first. It starts from the estimate, and
// takes shorter and shorter steps to whichever side is better.
fn Stage.merged_to_fit(self, crossed: [Bool], bridges: [Size]) -> Proposal {
  var count = @pooled_merges(crossed, bridges)
  var best = @packed(crossing(crossed, bridges[..count]))

  // If everything can fit, a few more merges usually make up for the runs that are cut.
  var step = if @might_fit() { 1 } else { bridges.size }
  while step < bridges.size - count and not best.fetches_all() {
    if best.keep_better(@packed(crossing(crossed, bridges[..count + step]))) { count += step }
    step *= 4
  }

  if not best.fetches_all() { step = bridges.size }
  while step > @gaps.size / gaps_per_shortest_step {
    for other in [count - step, count + step] {
      if 0 <= other <= bridges.size
          and best.keep_better(@packed(crossing(crossed, bridges[..other]))) {
        count = other
        break
      }

      if best.fetches_all() { break }
    }

    step = if step == 1 { 0 } else { step.ceil_div(2) }
  }

  best
}

fn crossing(crossed: [Bool], bridges: [Size]) -> List<Bool> {
  var more = copy crossed
  for i in bridges { more[i] = true }

  more
}

fn Stage.packed(self, crossed: [Bool]) -> Proposal {
  var best = @judged(crossed, runs => packing.pack(runs, @budgets, :cut, @longest))
  if @usable_commands() < many_commands_per_pass * @budgets.size {
    best.keep_better(@judged(crossed, runs => packing.pack(runs, @budgets, :whole, @longest)))
  }

  best
}

fn Stage.judged(
  self,
  crossed: [Bool],
  share_out: fn([ScheduleRun]) -> List<List<Share>>,
) -> Proposal {
  runs = @runs(crossed)
  shares = share_out(runs)
  Proposal { crossed, shares, cost: Layout.of(@gaps, runs, @budgets, shares, @longest).cost(@gaps) }
}
