// Gives every byte of a file a state, which says why it does or doesn't count as arrived.
import /src/ranges { Offset, Ranges, Span }
import ./survey { OnDisk, Piece, bytes_judged, has_receipt, is_in }

pub table State | has_arrived: Bool {
  received      | true
  zeros         | true   // real zeros
  hole          | false  // no receipt, and no block
  unfilled      | false  // no receipt, and zeros in an allocated block
  unlogged      | false  // no receipt, but something was written
  disputed      | false  // a receipt, but the piece isn't all on disk
  damaged       | false  // a receipt, but its checksum doesn't match
}

pub data Region { span: Span, state: State }

// Each byte of a file of this size is in exactly one region, and they're in order.
pub spec fn tile(found: [Region], size: Int) -> Bool {
  (every i in 0..found.size { found[i].span.start == end_of(found[..i]) }) and end_of(found) == size
}

pub spec fn end_of(found: [Region]) -> Int {
  if found.size == 0 { 0 } else { found[found.size - 1].span.end }
}

pub spec fn bytes_in_state(found: [Region], state: State) -> Int {
  found.sum(region => if region.state == state { region.span.end - region.span.start } else { 0 })
}

pub spec fn bytes_not_arrived(found: [Region]) -> Int {
  bytes_in_state(found, :hole)
    + bytes_in_state(found, :unfilled)
    + bytes_in_state(found, :unlogged)
    + bytes_in_state(found, :disputed)
    + bytes_in_state(found, :damaged)
}

// README.md's table of states, but for which of the allocated bytes are zeros.
pub spec fn State.is_true_of(self, at: Int, on_disk: OnDisk, pieces: [Piece]) -> Bool {
  is_believed = survey.is_believed(pieces, at)
  match self {
    :received => is_believed and on_disk.allocated.has(at)
    :zeros => is_believed
    :hole => not has_receipt(pieces, at) and not on_disk.allocated.has(at)
    :unfilled | :unlogged => not has_receipt(pieces, at) and on_disk.allocated.has(at)
    :disputed =>
      not is_believed and is_in(pieces, :disputed, at) and not is_in(pieces, :damaged, at)
    :damaged => not is_believed and is_in(pieces, :damaged, at)
  }
}

// Returns regions that cover the file, in order. `find_zeros` is given allocated stretches of the
// file, and returns the runs of zeros in each.
pub fn regions<E>(
  size: Offset,
  on_disk: OnDisk,
  pieces: [Piece],
  find_zeros: fn(Span) -> List<Span> fails E,
) -> List<Region> {
  // These hold whatever `find_zeros` returns, so zeros never decide whether a byte has arrived.
  claim if succeeds { tile(result, size) }
  claim if succeeds {
    every region in result {
      every at in region.span.start..region.span.end {
        region.state.is_true_of(at, on_disk, pieces)
      }
    }
  }

  // A map calls missing just what a plan does, and nothing has arrived without a receipt.
  claim if succeeds {
    every region in result {
      every at in region.span.start..region.span.end {
        region.state.has_arrived == not survey.missing_bytes(size, pieces).has(at)
          and if region.state.has_arrived { has_receipt(pieces, at) }
      }
    }
  }

  // So a survey's counts of missing bytes add up to the number that a plan has to deal with.
  claim if succeeds {
    bytes_not_arrived(result) == survey.missing_bytes(size, pieces).byte_count()
  }

  missing = survey.missing_bytes(size, pieces)
  arrived = Ranges.below(size).minus(missing)
  damaged = missing.intersection(bytes_judged(pieces, :damaged))
  disputed = missing.minus(damaged).intersection(bytes_judged(pieces, :disputed))
  unclaimed = missing.minus(damaged).minus(disputed)

  // These two are scanned apart, so that the empty end of a block is a stretch of its own.
  arrived_blocks = arrived.intersection(on_disk.allocated)
  unclaimed_blocks = unclaimed.intersection(on_disk.allocated)
  var runs = List<Span>()
  for stretch in arrived_blocks.spans + unclaimed_blocks.spans { runs.append(find_zeros(stretch)) }
  written = on_disk.allocated.minus(Ranges.of(runs))

  var found = List<Region>()
  add_regions(edit found, :received, arrived.intersection(written))
  add_regions(edit found, :zeros, arrived.minus(written))
  add_regions(edit found, :hole, unclaimed.minus(on_disk.allocated))
  add_regions(edit found, :unfilled, unclaimed_blocks.minus(written))
  add_regions(edit found, :unlogged, unclaimed.intersection(written))
  add_regions(edit found, :disputed, disputed)
  add_regions(edit found, :damaged, damaged)
  prove every region in found {
    every at in region.span.start..region.span.end {
      0 <= at < size and region.state.is_true_of(at, on_disk, pieces)
    }
  }

  sorted = in_order(found, size)
  proof counts_agree(sorted, missing, sorted.size)
  proof missing.all_are_below(size)
  sorted
}

proof fn counts_agree(found: [Region], missing: Ranges, count: Int) {
  require 0 <= count <= found.size, tile(found, end_of(found))
  require every region in found {
    every at in region.span.start..region.span.end {
      region.state.has_arrived == not missing.has(at)
    }
  }

  claim bytes_not_arrived(found[..count])
    == ranges.count_below(missing.spans, end_of(found[..count]))

  if count > 0 {
    counts_agree(found, missing, count - 1)
    last = found[count - 1]
    missing.counts_alike(last.span.start, last.span.end, not last.state.has_arrived)
  }
}

spec fn is_mapped(found: [Region], at: Int) -> Bool {
  any region in found { region.span.has(at) }
}

spec fn never_overlap(found: [Region]) -> Bool {
  every i in 0..found.size {
    every j in 0..found.size {
      i == j or found[i].span.end <= found[j].span.start or found[j].span.end <= found[i].span.start
    }
  }
}

fn in_order(take found: List<Region>, size: Offset) -> List<Region> {
  proved require never_overlap(found), every at in 0..size { is_mapped(found, at) }
  proved require every region in found { region.span.end <= size }
  claim is_permutation(result, found) and tile(result, size)

  found.sort_by_int(region => region.span.start)

  // The byte after a region is in some region, which can only be the next one.
  prove every i in 0..found.size { found[i].span.start == end_of(found[..i]) } by {
    prove end_of(found[..i]) == size or is_mapped(found, end_of(found[..i]))
  }

  found
}

fn add_regions(edit found: List<Region>, state: State, bytes: Ranges) {
  proved require never_overlap(found),
    every at: Int { not (is_mapped(found, at) and bytes.has(at)) }
  claim found == old found + bytes.spans.map(span => Region { span, state })
  claim never_overlap(found)
  claim every at: Int {
    is_mapped(found, at) == (is_mapped(old found, at) or bytes.has(at))
  }

  prove every region in found {
    every span in bytes.spans {
      region.span.end <= span.start or span.end <= region.span.start
    }
  } by {
    spec first = max(region.span.start, span.start)
    prove not (is_mapped(found, first) and bytes.has(first))
  }

  for span in bytes.spans { found.push(Region { span, state }) }
}
