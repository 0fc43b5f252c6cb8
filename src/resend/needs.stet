// What each file lacks and how soon it has to come, which is all that a survey passes on to a plan
// or a schedule.
import /src/ranges { Offset, Ranges }

pub data Need { file: Text, size: Offset, missing: Ranges, overwritten_at: Moment? }
  where missing.spans.all(span => span.end <= size)

pub fn Need.is_overwritten(self, at: Moment) -> Bool {
  @overwritten_at is some(moment) and moment <= at
}

pub spec fn Need.is_overwritten_before(self, other: Need) -> Bool {
  @overwritten_at is some(ours) and if other.overwritten_at is some(theirs) { ours < theirs }
}

// The lower this is, the more urgent the file.
pub fn Need.deadline(self) -> Int {
  if @overwritten_at is some(moment) { moment.micros() } else { Int.max_value() }
}

// Why missing bytes are deferred. A plan has one resend, so nothing in it is `lost`.
pub type Reason =
  | budget       // a pass after the final one might still fetch it
  | lost         // it will be gone by the time of the final pass
  | overwritten  // no pass reaches it
