// Gives every byte of a file a state, which says why it does or doesn't count as arrived.
import ./ranges { Offset, Ranges, Span }
import ./survey { Layout, Piece, bytes_judged }

pub table State | has_arrived: Bool {
  received      | true
  zeros         | true   // real zeros
  hole          | false  // no receipt, and no block
  unfilled      | false  // no receipt, and zeros in an allocated block
  unlogged      | false  // no receipt, but something was written
  disputed      | false  // a receipt, but the piece isn't all on disk
  damaged       | false  // a receipt, but its checksum doesn't match
}

pub data Region { span: Span, state: State }

// Returns regions that cover the file, in order. `find_zeros` is given allocated stretches of the
// file, and returns the runs of zeros in each.
pub fn regions<E>(
  size: Offset,
  layout: Layout,
  pieces: [Piece],
  find_zeros: fn(Span) -> List<Span> fails E,
) -> List<Region> {
  missing = survey.missing_bytes(size, pieces)
  arrived = Ranges.below(size).minus(missing)
  damaged = missing.intersection(bytes_judged(pieces, :damaged))
  disputed = missing.minus(damaged).intersection(bytes_judged(pieces, :disputed))
  unclaimed = missing.minus(damaged).minus(disputed)

  // These two are scanned apart, so that the empty end of a block is a stretch of its own.
  arrived_blocks = arrived.intersection(layout.allocated)
  unclaimed_blocks = unclaimed.intersection(layout.allocated)
  var runs = List<Span>()
  for stretch in arrived_blocks.spans + unclaimed_blocks.spans { runs.append(find_zeros(stretch)) }
  written = layout.allocated.minus(Ranges.of(runs))

  var found = List<Region>()
  add_regions(edit found, :received, arrived.intersection(written))
  add_regions(edit found, :zeros, arrived.minus(written))
  add_regions(edit found, :hole, unclaimed.minus(layout.allocated))
  add_regions(edit found, :unfilled, unclaimed_blocks.minus(written))
  add_regions(edit found, :unlogged, unclaimed.intersection(written))
  add_regions(edit found, :disputed, disputed)
  add_regions(edit found, :damaged, damaged)
  found.sort_by_int(region => region.span.start)
  found
}

fn add_regions(edit found: List<Region>, state: State, bytes: Ranges) {
  for span in bytes.spans { found.push(Region { span, state }) }
}
