// How a range is asked for when a request's length is limited: as requests of exactly that length
// from its start, and a last one for what remains. Each of them takes a command.
import ./ranges { Offset, Span, max_offset }

// The most bytes that one request may ask for.
pub type Longest = Int where 1 <= it <= max_offset

// No file is longer than this, so it divides nothing.
pub const no_limit: Longest = max_offset

pub fn commands_for(length: Offset, longest: Longest) -> Offset {
  claim result == length.ceil_div(longest)

  if length <= longest { min(length, 1) } else { length.ceil_div(longest) }
}

pub spec fn commands_in(ranges: [Span], longest: Longest) -> Int {
  ranges.sum(range => commands_for(range.length(), longest))
}

pub fn divide(range: Span, longest: Longest) -> List<Span> {
  claim result.size == commands_for(range.length(), longest)
  claim every i, request in result {
    request.start == range.start + i * longest
      and request.end == min(request.start + longest, range.end)
  }

  List.filled_by(commands_for(range.length(), longest), i => {
    start = range.start + i * longest
    Span { start, end: start + min(longest, range.end - start) }
  })
}
