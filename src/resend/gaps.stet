// What a plan or a schedule has to fetch, and the ways to merge it that both of them try.
//
// A bridge is the data that we already have between two gaps of a file, and is named by the
// position of the gap that follows it. Crossing it requests that data again, which merges the gaps
// into one run. That costs bytes, and saves a command. If a request's length is limited, a run may
// take several commands, and a merge may save none.
import /src/ranges { Offset, Span }

// A missing range that can still be fetched. In a list, each file's gaps are together and in order.
pub data Gap {
  file: Size,  // a position in the needs
  span: Span,
  deadline: Int,    // lower is more urgent
  reach: Size,      // how many passes reach the file, from the first, where a plan has just one
  can_merge: Bool,  // whether there's a bridge from the gap before, with no sent request in it
}

// A gap that can be merged begins after the one before it ends.
pub fn have_real_bridges(gaps: [Gap]) -> Bool {
  every i in 1..gaps.size {
    not gaps[i].can_merge or gaps[i - 1].span.end < gaps[i].span.start
  }
}

pub fn bridge_width(gaps: [Gap], bridge: Size) -> Offset {
  gaps[bridge].span.start - gaps[bridge - 1].span.end
}

pub fn bridges_of(gaps: [Gap]) -> List<Size> {
  claim every i in result { 0 < i < gaps.size and gaps[i].can_merge }

  var bridges = List<Size>()
  for i in 1..gaps.size {
    if gaps[i].can_merge { bridges.push(i) }
  }

  bridges
}

// Without a limit, crossing the narrowest bridges first is the cheapest way to fetch everything.
pub fn bridges_by_width(gaps: [Gap]) -> List<Size> {
  require have_real_bridges(gaps)
  claim never panics
  claim every i in result { 0 < i < gaps.size and gaps[i].can_merge }

  var bridges = bridges_of(gaps)
  bridges.sort_by_int(i => bridge_width(gaps, i))
  bridges
}

// A bridge's width for the size of its two gaps. The narrowest bridges can spend all the bytes on a
// trail of tiny gaps, which those with the least waste don't.
pub fn waste(gaps: [Gap], bridge: Size) -> F64 {
  F64(bridge_width(gaps, bridge)) / F64(gaps[bridge - 1].span.length() + gaps[bridge].span.length())
}

// Moves some of the bridges to the front, and otherwise keeps their order.
pub inline fn put_first(bridges: [Size], is_first: fn(Size) -> Bool) -> List<Size> {
  bridges.filter(is_first) + bridges.filter(i => not is_first(i))
}

// Returns how many bridges of a list have to be crossed, from the first, to save `excess` commands,
// or all of them. `is_too_few` says whether some number of them saves less than that.
pub fn merges_needed(bridge_count: Size, excess: i128, is_too_few: fn(Size) -> Bool) -> Size {
  claim result <= bridge_count
  claim if excess <= 0 { result == 0 }

  // A merge saves at most one command, and without a limit it always does.
  if excess <= 0 { return 0 }
  if excess >= bridge_count { return bridge_count }
  least = Size(excess)
  if is_too_few(least) { bridge_count.partition_point(is_too_few) } else { least }
}
