// Finds the merges that fetch every gap with the fewest bytes, when a request's length is limited.
//
// Without a limit, those cross the narrowest bridges. With one, a merge may save no command, or
// only do so along with others. But give a command a price in bytes, and one scan finds the
// cheapest runs. No others take fewer bytes with as few commands, so this searches for the right
// price.
import /src/ranges { Offset }
import ./division { commands_for }
import ./gaps { Gap, bridge_width, have_real_bridges }
import ./sizes { Longest }

// `crossed` says whether each gap is merged with the one before.
pub data Cover { crossed: List<Bool>, commands: i128, bytes: i128 }

// Whether any run of these gaps would be longer than the limit.
pub fn is_limited(gaps: [Gap], longest: Longest) -> Bool {
  var start = 0
  for gap in gaps {
    if not gap.can_merge { start = gap.span.start }
    if gap.span.end - start > longest { return true }
  }

  false
}

// If the commands are too few for any cover, this returns one that takes the fewest.
pub fn cheapest(gaps: [Gap], commands: Offset, longest: Longest) -> Cover {
  require have_real_bridges(gaps)
  claim never panics
  claim terminates
  claim result.crossed.size == gaps.size

  apart = at_price(gaps, 0, gaps.size, longest)
  if apart.commands <= commands { return apart }

  // At the price of every bridge together, any command that can be saved is.
  var low: Offset = 0, high: Offset = 0
  for i in 1..gaps.size {
    if gaps[i].can_merge {
      high = min(high + bridge_width(gaps, i), ranges.max_offset - 1)
    }
  }

  var best = at_price(gaps, high, gaps.size, longest)
  while best.commands < commands and low + 1 < high {
    // The price is usually small, so this about quadruples it until halving the range is shorter.
    middle = low + min(3 * min(low, high / 4) + 1, (high - low) / 2)
    cover = at_price(gaps, middle, gaps.size, longest)
    if cover.commands > commands {
      low = middle
    } else {
      high = middle
      best = cover
    }
  }

  // Many merges may break even at that price, so this takes just the first few.
  var too_few = 0, enough = gaps.size
  while best.commands < commands and too_few + 1 < enough {
    middle = (too_few + enough) / 2
    cover = at_price(gaps, high, middle, longest)
    if cover.commands > commands {
      too_few = middle
    } else {
      enough = middle
      best = cover
    }
  }

  best
}

// A way to cover the gaps so far. Its last run began at the gap `first`, and has `room` left in its
// last request. It costs `extra` more than the cheapest way.
data Way { first: Size, room: Offset, extra: F64 }

spec fn come_from(ways: [Way], earlier: [Way]) -> Bool {
  every way in ways {
    any other in earlier { other.first == way.first }
  }
}

// Costs are whole bytes, so this much on or off a command's price is meant only to settle ties.
// It's a power of two so that floats add it exactly.
const nudge = 0.25

// A merge that breaks even is only made among the first `eager` gaps.
fn at_price(gaps: [Gap], price: Offset, eager: Size, longest: Longest) -> Cover {
  proved require have_real_bridges(gaps)
  claim never panics
  claim terminates
  claim result.crossed.size == gaps.size

  var ways = List<Way>(), firsts = List<Size>()
  for i, gap in gaps {
    invariant every way in ways {
      way.first < i and gaps[way.first].span.start < gaps[i - 1].span.end
    }

    invariant firsts.size == i
      and every k, first in firsts { first <= k and gaps[first].span.start < gaps[k].span.end }

    if gap.can_merge and i > 0 { cross(edit ways, bridge_width(gaps, i)) } else { ways.clear() }

    ways.push(Way { first: i, room: 0, extra: 0.0 })
    nudged_price = F64(price) + if i < eager { nudge } else { -nudge }
    fetch(edit ways, gap.span.length(), nudged_price, longest)
    firsts.push(ways[0].first)
  }

  var crossed = List.filled(gaps.size, true), lengths = List<Offset>(), end = gaps.size
  while end > 0 {
    decreases end

    first = firsts[end - 1]
    crossed[first] = false
    lengths.push(gaps[end - 1].span.end - gaps[first].span.start)
    end = first
  }

  Cover {
    crossed,
    commands: lengths.sum(length => i128(commands_for(length, longest))),
    bytes: lengths.sum(length => i128(length)),
  }
}

fn cross(edit ways: List<Way>, bridge: Offset) {
  claim never panics
  claim come_from(ways, old ways)

  ways.retain(way => way.room > bridge)
  for edit way in ways {
    way.room -= bridge
    way.extra += F64(bridge)
  }
}

// Takes each way over a gap, and keeps those that may yet be the cheapest, from the cheapest now.
fn fetch(edit ways: List<Way>, length: Offset, price: F64, longest: Longest) {
  require ways.size > 0
  claim never panics
  claim ways.size > 0 and come_from(ways, old ways)

  rest = length % longest  // Its full requests cost every way the same.
  for edit way in ways {
    if rest <= way.room {
      way.room -= rest
    } else {
      way.room += longest - rest
      way.extra += price
    }
  }

  ways.sort_by(way => (way.extra, -way.room))
  least = ways[0].extra

  // More room saves at most one command, so it can't make up for an extra cost above that price. A
  // later command's price may be nudged the other way, which the added byte allows for.
  most_extra = price + 1.0
  var kept = 0
  for i in 0..ways.size {
    way = Way { ..ways[i], extra: ways[i].extra - least }
    if kept == 0 or (way.room > ways[kept - 1].room and way.extra <= most_extra) {
      ways[kept] = way
      kept += 1
    }
  }

  ways.truncate(kept)
}
