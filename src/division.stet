// How a range is asked for when a request's length is limited: as requests of exactly that length
// from its start, and a last one for what remains. Each of them takes a command.
import ./ranges { Offset, Span, max_offset }

// The most bytes that one request may ask for.
pub type Longest = Int where 1 <= it <= max_offset

// No file is longer than this, so it divides nothing.
pub const no_limit: Longest = max_offset

pub fn commands_for(length: Offset, longest: Longest) -> Offset {
  claim result == length.ceil_div(longest)

  if length <= longest { min(length, 1) } else { length.ceil_div(longest) }
}

pub spec fn commands_in(ranges: [Span], longest: Longest) -> Int {
  ranges.sum(range => commands_for(range.length(), longest))
}

pub fn divide(range: Span, longest: Longest) -> List<Span> {
  claim result.size == commands_for(range.length(), longest)
  claim every i, request in result {
    request.start == range.start + i * longest
      and request.end == min(request.start + longest, range.end)
  }

  List.filled_by(commands_for(range.length(), longest), i => {
    start = range.start + i * longest
    Span { start, end: start + min(longest, range.end - start) }
  })
}

// Whether a range of this length can go on over `bridge` bytes that we have. Its last request needs
// room for them and a missing byte, or a request would begin or end among them.
pub fn can_cross(length: Offset, bridge: Offset, longest: Longest) -> Bool {
  bridge < room_left(length, longest)
}

// How many more bytes a range of this length can take without another command.
pub fn room_left(length: Offset, longest: Longest) -> Offset {
  if length == 0 { return 0 }
  if length <= longest { longest - length } else { (-length).floor_mod(longest) }
}

// Estimates how many missing bytes `part` of a range has, as if they were spread evenly.
pub fn worth(part: Offset, length: Offset, missing: Offset) -> Int {
  if part >= length { missing } else { missing.mul_div(part, length, :down) else never }
}
