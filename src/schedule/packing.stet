// Proposes how to share the runs among the passes, so that few commands or bytes go unused.
import /src/ranges { Offset }
import /src/resend/budget { Budget }
import /src/resend/division { commands_for, room_left }
import /src/resend/sizes { Longest }
import ./layout { Share }
import ./runs { ScheduleRun }

// How a pass picks from the runs, if it can't take them all. Cutting a run uses the last of the
// pass's bytes, but its rest takes another command. No style is always the best.
pub type Style =
  | cut     // the shortest runs that use all of its commands and bytes
  | whole   // much the same, but leaving a few bytes if that avoids a cut
  | greedy  // the longest runs

// Returns each pass's shares. The runs are in order of urgency. The least urgent get what the
// others leave, and the others may not all fit.
pub fn pack(
  runs: [ScheduleRun],
  budgets: [Budget],
  style: Style,
  longest: Longest,
) -> List<List<Share>> {
  sooner_count = runs.partition_point(run => run.deadline < runs[runs.size - 1].deadline)
  var all = shares_of(runs, budgets, longest)
  first_last = all.partition_point(share => share.run < sooner_count)
  if all.size > runs.size {
    all[first_last..].sort_by_int(share => -runs[share.run].worth(share.length))
  }

  last = all[first_last..]

  // The sooner runs are first packed among the others, so that they leave the kind of room that
  // those need. Then they get to finish, before the others are packed again.
  var shares = List.filled(budgets.size, List<Share>())
  if sooner_count > 0 {
    count = max(usable_commands(budgets, all.size), first_last)
    unplaced = place(all[..count], runs, budgets, style, longest, edit shares)
    for edit of_pass in shares { of_pass.retain(share => share.run < sooner_count) }
    _ = place(
      unplaced.filter(share => share.run < sooner_count),
      runs,
      budgets,
      style,
      longest,
      edit shares,
    )
  }

  spare = List.filled_by(budgets.size, pass => left_after(budgets[pass], shares[pass]))
  _ = place(last[..usable_commands(spare, last.size)], runs, budgets, style, longest, edit shares)
  shares
}

// Returns a share for each request of each run, but no more full ones than the passes could take.
fn shares_of(runs: [ScheduleRun], budgets: [Budget], longest: Longest) -> List<Share> {
  var shares = List<Share>()
  shares.reserve(runs.size)
  var full_left =
    budgets.sum(budget => i128(min(budget.commands, commands_for(budget.bytes, longest))))
  for i, run in runs {
    if run.length > longest {
      full = Size(min(i128(commands_for(run.length, longest) - 1), full_left))
      full_left -= full
      shares.grow_by(full, Share { run: i, length: longest })
    }

    shares.push(Share { run: i, length: longest - room_left(run.length, longest) })
  }

  shares
}

// Brings data back sooner, by sharing out each two passes' runs again in the earlier one's favor.
pub fn hasten(
  edit shares: List<List<Share>>,
  runs: [ScheduleRun],
  budgets: [Budget],
  longest: Longest,
) {
  for early in 0..budgets.size {
    // An urgent run that gives way to one pass can free its place for a run from another, so each
    // pass gets a second turn.
    later = List.filled_by(budgets.size - early - 1, i => early + 1 + i)
    for late in later.reversed() + later {
      if left_after(budgets[early], shares[early]).bytes == 0 { break }
      if shares[late].is_empty() { continue }

      fixed = shares[early].filter(share => runs[share.run].reach <= late)
      movable = shares[early].filter(share => runs[share.run].reach > late)
      var pool = joined(movable, shares[late], longest).reversed()
      pool.sort_by_int(share => share.length)
      for style in [Style.greedy, Style.whole, Style.cut] {
        var rest = copy pool
        taken = fixed + fill(edit rest, left_after(budgets[early], fixed), style)
        if total_length(taken) > total_length(shares[early])
            and rest.size <= budgets[late].commands {
          shares[early] = taken
          shares[late] = rest
        }
      }
    }
  }
}

// How many of the `wanted` commands these budgets can provide, with at least a byte for each.
pub fn usable_commands(budgets: [Budget], wanted: Offset) -> Offset {
  Offset(min(budgets.sum(budget => i128(min(budget.commands, budget.bytes))), i128(wanted)))
}

fn left_after(budget: Budget, shares: [Share]) -> Budget {
  Budget { commands: budget.commands - shares.size, bytes: budget.bytes - total_length(shares) }
}

fn total_length(shares: [Share]) -> Int { shares.sum(share => share.length) }

// Adds to `shares`, and returns what didn't fit. It fills the last pass first, since whatever a
// pass leaves can go in any earlier one.
fn place(
  wanted: [Share],
  runs: [ScheduleRun],
  budgets: [Budget],
  style: Style,
  longest: Longest,
  edit shares: List<List<Share>>,
) -> List<Share> {
  var by_reach = List.filled(budgets.size, List<Share>()), pool = List<Share>()
  for share in reverse wanted { by_reach[runs[share.run].reach - 1].push(share) }
  for pass, budget in reverse budgets {
    if not by_reach[pass].is_empty() {
      pool.extend(by_reach[pass])
      pool.sort_by_int(share => share.length)
    }

    taken = fill(edit pool, left_after(budget, shares[pass]), style)
    shares[pass] = joined(shares[pass], taken, longest)
  }

  pool
}

// Returns both lists, with as few shares for each run as the limit allows.
fn joined(first: [Share], second: [Share], longest: Longest) -> List<Share> {
  var sorted = first + second, shares = List<Share>()
  sorted.sort_by_int(share => share.run)
  for share in sorted {
    var length = share.length
    if shares.last() is some(last) and last.run == share.run {
      moved = min(length, longest - last.length)
      shares[shares.size - 1].length += moved
      length -= moved
    }

    if length > 0 { shares.push(Share { ..share, length }) }
  }

  shares
}

// Takes one pass's shares out of the pool, which is kept in order of length.
fn fill(edit pool: List<Share>, room: Budget, style: Style) -> List<Share> {
  var taken = List<Share>(), bytes = room.bytes, rest: Share? = none
  if room.is_spent() { return taken }

  for i in picks(pool, room, style) {
    if bytes == 0 { break }
    share = pool[i]
    length = min(share.length, bytes)
    taken.push(Share { ..share, length })
    if length < share.length { rest = Share { ..share, length: share.length - length } }
    bytes -= length
    pool[i].length = 0
  }

  pool.retain(share => share.length > 0)
  if rest is some(share) {
    pool.insert(pool.partition_point(other => other.length < share.length), share)
  }

  taken
}

// Returns a position in the pool for each command, in the order in which they get the bytes.
fn picks(pool: [Share], room: Budget, style: Style) -> List<Int> {
  count = min(room.commands, pool.size)
  if style is :greedy { return List.filled_by(count, i => pool.size - 1 - i) }

  var start = 0, length = total_length(pool[..count])
  while length < room.bytes and start + count < pool.size {
    length += pool[start + count].length - pool[start].length
    start += 1
  }

  if style is :cut or start == 0 or length <= room.bytes {
    return List.filled_by(count, i => start + i)
  }

  // Add the run before these, and leave out the shortest one that makes the rest fit.
  excess = length + pool[start - 1].length - room.bytes
  left_out = start + pool[start..].partition_point(share => share.length < excess)
  List.filled_by(count + 1, i => start - 1 + i).filter(i => i != left_out)
}
