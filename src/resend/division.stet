// How a range is asked for when a request's length is limited: as requests of exactly that length
// from its start, and a last one for what remains. Each of them takes a command.
import /src/ranges { Offset, Ranges, Span, covers, max_offset }
import ./sizes { Longest }

// No file is longer than this, so it divides nothing.
pub const no_limit: Longest = max_offset

pub spec fn request_count(length: Int, longest: Longest) -> Int {
  opaque

  claim if length > 0 { result > 0 }
  claim if 0 < length <= longest { result == 1 }

  length.ceil_div(longest)
}

pub spec fn commands_in(spans: [Span], longest: Longest) -> Int {
  spans.sum(span => request_count(span.end - span.start, longest))
}

pub spec fn is_request_of(request: Span, range: Span, longest: Longest) -> Bool {
  range.start <= request.start
    and (request.start - range.start) % longest == 0
    and request.end == min(request.start + longest, range.end)
}

// The byte that's this far into a range is the first of a request, or the last of a full one.
pub spec fn is_edge(position: Int, longest: Longest) -> Bool {
  opaque

  position % longest == 0 or (position + 1) % longest == 0
}

pub fn commands_for(length: Offset, longest: Longest) -> Offset {
  claim result == request_count(length, longest)

  if length <= longest { min(length, 1) } else { length.ceil_div(longest) }
}

pub fn divide(range: Span, longest: Longest) -> List<Span> {
  claim result.size == request_count(range.end - range.start, longest)
  claim result.sum(request => request.end - request.start) == range.end - range.start
  claim every request in result { is_request_of(request, range, longest) }
  claim every at: Int { covers(result, at) == range.has(at) }
  claim are_in_order(result)

  var requests = List<Span>(), start = range.start
  while start < range.end {
    invariant start == min(range.start + requests.size * longest, range.end)
    decreases range.end - start

    end = start + min(longest, range.end - start)
    requests.push(Span { start, end })
    start = end
  }

  requests
}

pub fn divide_all(set: Ranges, longest: Longest) -> List<Span> {
  claim result.size == commands_in(set.spans, longest)
  claim result.sum(span => span.end - span.start) == set.spans.sum(span => span.end - span.start)
  claim every request in result {
    any range in set.spans { is_request_of(request, range, longest) }
  }

  claim every at: Int { covers(result, at) == set.has(at) }
  claim are_in_order(result)

  var requests = List<Span>()
  for done, range in set.spans {
    invariant every request in requests {
      any earlier in set.spans[..done] { is_request_of(request, earlier, longest) }
    }

    requests.append(divide(range, longest))
  }

  requests
}

// They may touch, but they don't overlap.
pub spec fn are_in_order(requests: [Span]) -> Bool {
  every j in 0..requests.size {
    every i in 0..j { requests[i].end <= requests[j].start }
  }
}

// Whether a range of this length can go on over `bridge` bytes that we have. Its last request needs
// room for them and a missing byte, or a request would begin or end among them.
pub fn can_cross(length: Offset, bridge: Offset, longest: Longest) -> Bool {
  claim if result {
    every position in length..length + bridge { not is_edge(position, longest) }
  }

  bridge < room_left(length, longest)
}

// How many more bytes a range of this length can take without another command.
pub fn room_left(length: Offset, longest: Longest) -> Offset {
  claim result < longest and length + result == request_count(length, longest) * longest

  if length == 0 { return 0 }
  if length <= longest { longest - length } else { (-length).floor_mod(longest) }
}

// Estimates how many missing bytes `part` of a range has, as if they were spread evenly.
pub fn worth(part: Offset, length: Offset, missing: Offset) -> Offset {
  if part >= length { missing } else { missing.mul_div(part, length, :down) else never }
}

pub proof fn shorter_takes_no_more(short: Int, long: Int, longest: Longest) {
  require short <= long
  claim request_count(short, longest) <= request_count(long, longest)
}

// A range that has only some of its commands ends with a full request.
pub proof fn cut_is_full(length: Int, commands: Int, longest: Longest) {
  require 0 < commands < request_count(length, longest)
  claim 0 < commands * longest < length
  claim request_count(commands * longest, longest) == commands
  claim is_edge(commands * longest - 1, longest)
}

pub proof fn ends_are_edges(request: Span, range: Span, longest: Longest) {
  require is_request_of(request, range, longest)
  claim is_edge(request.start - range.start, longest)
  claim request.end == range.end or is_edge(request.end - 1 - range.start, longest)
}
