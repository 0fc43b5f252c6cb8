// Small values for generated tests, and the plain forms that tests compare them in.
import ./ranges { Offset, Ranges, Span }

// Generated spans all end below this, so that they often touch and overlap.
pub const world_size = 48

pub data SmallSpan { start: SmallOffset, length: SmallLength }
pub type SmallOffset = Int where 0 <= it < 40
pub type SmallLength = Int where 1 <= it <= 8

pub fn SmallSpan.span(self) -> Span { Span { start: @start, end: @start + @length } }

pub fn span(start: Offset, end: Offset) -> Span { Span { start, end } }

pub fn ranges_of(pairs: [(Offset, Offset)]) -> Ranges {
  Ranges.of(pairs.map(((start, end)) => span(start, end)))
}

pub fn is_covered(spans: [Span], at: Int) -> Bool { spans.any(each => each.start <= at < each.end) }
