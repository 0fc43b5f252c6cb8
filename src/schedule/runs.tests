import /src/resend/needs { Need }
import /src/samples { need, pass, span }
import ./schedule { Request }

// The passes are at hours 0, 10 and 20.
fn gaps_for(needs: [Need], sent: [Span]) -> List<Gap> {
  requests = sent.map(span => Request { pass: 0, file: 0, span, is_sent: true })
  unsent_gaps(Schedule.of(needs, [pass(0, 9, 99), pass(10, 9, 99), pass(20, 9, 99)], requests))
}

test "files that the same passes reach are equal, unless the final pass does" {
  hours: List<Int?> = [none, 22, 21, 20, 11, 10, 1, 0]
  gaps = gaps_for(hours.map(hour => need(hour, [(0, 1)])), [])
  expect gaps.map(gap => gap.file) == [6, 5, 4, 3, 2, 1, 0]
  expect gaps.map(gap => gap.reach) == [1, 1, 2, 2, 3, 3, 3]
  expect gaps.map(gap => gaps.count(other => other.deadline < gap.deadline))
    == [0, 0, 2, 2, 4, 5, 6]
}

test "there's no bridge across a sent request, even if its bytes have arrived" {
  gaps = gaps_for([need(none, [(0, 10), (13, 15), (20, 21)])], [span(4, 6), span(17, 18)])
  expect gaps.map(gap => gap.span) == [span(0, 4), span(6, 10), span(13, 15), span(20, 21)]
  expect gaps.map(gap => gap.can_merge) == [false, false, true, false]
  expect bridge_width(gaps, 2) == 3
}

test "a run counts its bridges in its length, but is ranked by what it has missing" {
  gaps = gaps_for([need(none, [(0, 4), (6, 7), (9, 15)]), need(1, [(0, 1)])], [])
  runs = runs_of(gaps, [false, false, true, false], division.no_limit)
  expect runs.map(run => (run.first, run.end, run.length, run.missing))
    == [(0, 1, 1, 1), (3, 4, 6, 6), (1, 3, 7, 5)]
}
