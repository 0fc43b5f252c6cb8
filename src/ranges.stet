// Sets of byte offsets, kept as sorted runs.

// Linux files can be longer, but this is as far as the library reads.
pub const max_offset = 1 << 62

pub type Offset = Int where 0 <= it <= max_offset

// The bytes from `start` up to, but not including, `end`.
pub data Span { start: Offset, end: Offset } where start < end

pub fn Span.length(self) -> Offset { @end - @start }

pub spec fn Span.has(self, at: Int) -> Bool { @start <= at < @end }

pub spec fn covers(spans: [Span], at: Int) -> Bool {
  any span in spans { span.has(at) }
}

// The spans are in order, and there's at least one byte between any two.
pub spec fn are_apart(spans: [Span]) -> Bool {
  every j in 0..spans.size {
    every i in 0..j { spans[i].end < spans[j].start }
  }
}

// There's at least one byte between the two, whichever comes first.
pub spec fn Span.is_clear_of(self, other: Span) -> Bool { @end < other.start or other.end < @start }

// Like `are_apart`, for spans in any order.
pub spec fn never_touch(spans: [Span]) -> Bool {
  every i in 0..spans.size {
    every j in 0..spans.size { i == j or spans[i].is_clear_of(spans[j]) }
  }
}

pub type Ranges { pub readonly spans: List<Span> }
  claim are_apart(@spans)

pub spec fn Ranges.has(self, at: Int) -> Bool { covers(@spans, at) }

// Returns the first `size` bytes of a file.
pub fn Ranges.below(size: Offset) -> Ranges {
  claim every at: Int { result.has(at) == (0 <= at < size) }

  Ranges { spans: if size == 0 { [] } else { [Span { start: 0, end: size }] } }
}

// The spans may be in any order, and may overlap.
pub fn Ranges.of(spans: [Span]) -> Ranges {
  claim every at: Int { result.has(at) == covers(spans, at) }
  claim if never_touch(spans) { is_permutation(result.spans, spans) }

  sorted = spans.sorted_by(span => span.start)
  var joined = List<Span>()
  for done, span in sorted {
    invariant every run in joined {
      every later in sorted[done..] { run.start <= later.start }
    }

    invariant every at: Int { covers(joined, at) == covers(sorted[..done], at) }
    invariant if never_touch(sorted) { joined == sorted[..done] }

    if joined.last() is some(last) and span.start <= last.end {
      joined[joined.size - 1] = Span { start: last.start, end: max(last.end, span.end) }
    } else {
      joined.push(span)
    }
  }

  Ranges { spans: joined }
}

pub fn Ranges.union(self, other: Ranges) -> Ranges {
  claim every at: Int { result.has(at) == (@has(at) or other.has(at)) }

  Ranges.of(@spans + other.spans)
}

pub fn Ranges.minus(self, other: Ranges) -> Ranges {
  claim every at: Int { result.has(at) == (@has(at) and not other.has(at)) }

  @intersection(other.complement())
}

fn Ranges.complement(self) -> Ranges {
  claim every at: Int { result.has(at) == (0 <= at < max_offset and not @has(at)) }

  var between = List<Span>(), start: Offset = 0
  for done, span in @spans {
    invariant start == if done == 0 { 0 } else { @spans[done - 1].end }

    // The answer is complete up to `start`.
    invariant every at: Int { covers(between, at) == (0 <= at < start and not @has(at)) }

    if start < span.start { between.push(Span { start, end: span.start }) }
    start = span.end
  }

  if start < max_offset { between.push(Span { start, end: max_offset }) }
  Ranges { spans: between }
}

pub fn Ranges.intersection(self, other: Ranges) -> Ranges {
  claim every at: Int { result.has(at) == (@has(at) and other.has(at)) }

  var common = List<Span>(), i: Size = 0, j: Size = 0
  while i < @spans.size and j < other.spans.size {
    invariant every run in common {
      (every k in i..@spans.size { run.end < @spans[k].start })
        or (every k in j..other.spans.size { run.end < other.spans[k].start })
    }

    invariant every at: Int {
      (@has(at) and other.has(at))
        == (covers(common, at) or (covers(@spans[i..], at) and covers(other.spans[j..], at)))
    }

    ours = @spans[i]
    theirs = other.spans[j]
    start = max(ours.start, theirs.start)
    end = min(ours.end, theirs.end)
    if start < end { common.push(Span { start, end }) }
    if ours.end < theirs.end { i += 1 } else { j += 1 }
  }

  Ranges { spans: common }
}

// Whether every byte of `span` is in the set.
pub fn Ranges.contains(self, span: Span) -> Bool {
  claim result == every at in span.start..span.end { @has(at) }

  first = @spans.partition_point(run => run.end <= span.start)
  @spans.get(first) is some(run) and run.start <= span.start and span.end <= run.end
}

pub fn Ranges.byte_count(self) -> Offset {
  claim never panics
  claim result == @spans.sum(span => span.end - span.start)

  var count: Offset = 0
  for done, span in @spans {
    invariant count <= if done == 0 { 0 } else { @spans[done - 1].end }

    count += span.length()
  }

  count
}

// How many of the spans' bytes come before `end`.
pub spec fn count_below(spans: [Span], end: Int) -> Int {
  spans.sum(span => max(min(span.end, end) - span.start, 0))
}

// A stretch that's wholly in the set adds its length to the count. One that's outside adds nothing.
pub proof fn Ranges.counts_alike(self, start: Int, end: Int, is_inside: Bool) {
  require start <= end, every at in start..end { @has(at) == is_inside }
  claim count_below(@spans, end)
    == count_below(@spans, start) + if is_inside { end - start } else { 0 }
  decreases end - start

  if start < end {
    @counts_alike(start, end - 1, is_inside)
    counts_once(@spans, end - 1)
  }
}

proof fn counts_once(spans: [Span], at: Int) {
  require are_apart(spans)
  claim count_below(spans, at + 1) == count_below(spans, at) + Int(covers(spans, at))

  if spans.size > 0 { counts_once(spans[..spans.size - 1], at) }
}

pub proof fn Ranges.all_are_below(self, size: Offset) {
  require every at: Int {
    if @has(at) { at < size }
  }

  claim count_below(@spans, size) == @spans.sum(span => span.end - span.start)

  prove every span in @spans { span.end <= size } by { prove @has(span.end - 1) }
}
