// Small values for generated tests, and the plain forms in which tests compare results.
import ./ranges { Offset, Ranges, Span }
import ./resend/budget { Budget }
import ./resend/gaps { Gap }
import ./resend/needs { Need }
import ./schedule/passes { Pass }

// Generated spans all end below this, so that they often touch and overlap.
pub const world_size = 48

pub data SmallSpan { start: SmallOffset, length: SmallLength }
pub type SmallOffset = Int where 0 <= it < 40
pub type SmallLength = Int where 1 <= it <= 8

pub fn SmallSpan.span(self) -> Span { Span { start: @start, end: @start + @length } }

pub fn span(start: Offset, end: Offset) -> Span { Span { start, end } }

pub fn ranges_of(pairs: [(Offset, Offset)]) -> Ranges {
  Ranges.of(pairs.map(((start, end)) => span(start, end)))
}

pub fn is_covered(spans: [Span], at: Int) -> Bool { spans.any(each => each.start <= at < each.end) }

pub fn at_hour(hour: Int) -> Moment { Moment.epoch() + 1h * hour }

pub fn need(hour: Int?, gaps: [(Offset, Offset)]) -> Need {
  size = gaps.map(((_, end)) => end).max() else 0
  Need {
    file: "f",
    size,
    missing: ranges_of(gaps),
    overwritten_at: hour.map(each => at_hour(each)),
  }
}

// The gaps of one file, which can all be merged.
pub fn gaps_at(pairs: [(Offset, Offset)]) -> List<Gap> {
  List.filled_by(pairs.size, i => {
    (start, end) = pairs[i]
    Gap { file: 0, span: span(start, end), deadline: 0, reach: 1, can_merge: i > 0 }
  })
}

pub fn pass(hour: Int, commands: Size, bytes: Offset) -> Pass {
  Pass { name: "p{hour}", at: at_hour(hour), budget: Budget { commands, bytes } }
}

// Returns the message with which a parser refuses this text, or "accepted".
pub fn refusal<T, E: Shown>(parse: fn(Str) -> T fails E, text: Str) -> Text {
  _ = parse(text) catch e { return "{e}" }
  "accepted"
}
