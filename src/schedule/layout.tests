import /src/samples { need, pass }
import ./runs { unsent_gaps, runs_of }
import ./schedule { Schedule }

// Lays out one file's gaps as a single run, of which each pass is offered a share of some length.
// Returns the requests, as in "0:0-4 1:6-9", with their passes.
fn laid_out(
  spans: [(Offset, Offset)],
  budgets: [(Size, Offset)],
  lengths: [Offset],
  longest: Longest = division.no_limit,
) -> Text {
  passes = List.filled_by(budgets.size, hour => pass(hour, budgets[hour].0, budgets[hour].1))
  nothing_sent = Schedule.of([need(none, spans)], passes, [])
  gaps = unsent_gaps(nothing_sent)
  runs = runs_of(gaps, gaps.map(gap => gap.can_merge), longest)
  shares: List<List<Share>> = lengths.map(length => [Share { run: 0, length }])
  Layout.of(gaps, runs, nothing_sent.spare, shares, longest)
    .requests(gaps)
    .map(request => "{request.pass}:{request.span.start}-{request.span.end}")
    .join(" ")
}

test "a run is fetched from its start, and a request never begins or ends in a bridge" {
  expect laid_out([(0, 4), (6, 10), (20, 30)], [(1, 15), (1, 3), (1, 3)], [15, 3, 3])
    == "0:0-10 1:20-23 2:23-26"
}

test "a pass with a command and bytes to spare takes more than its share" {
  expect laid_out([(0, 30)], [(2, 20), (1, 5)], [3, 0]) == "0:0-20 1:20-25"
}

test "a spare command undoes the widest merge" {
  expect laid_out([(0, 4), (9, 10), (11, 12)], [(2, 99)], [12]) == "0:0-4 0:9-12"
}

test "each spare command undoes another merge of the same range" {
  spans: List<(Offset, Offset)> = [(0, 1), (9, 10), (11, 12), (16, 17), (19, 20)]
  expect laid_out(spans, [(3, 99)], [20]) == "0:0-1 0:9-12 0:16-20"
  expect laid_out(spans, [(4, 99)], [20]) == "0:0-1 0:9-12 0:16-17 0:19-20"
}

test "gaps don't stay merged while a later pass is idle" {
  spans: List<(Offset, Offset)> = [(0, 4), (6, 10), (12, 16)]
  expect laid_out(spans, [(1, 99), (9, 99)], [16, 0]) == "0:0-4 1:6-10 1:12-16"
  expect laid_out(spans, [(1, 99), (1, 99)], [16, 0]) == "0:0-10 1:12-16"
  expect laid_out(spans, [(1, 99), (9, 1), (9, 2)], [16, 0, 0]) == "0:0-13 1:13-14 2:14-16"
  expect laid_out(spans, [(1, 14), (2, 99)], [14, 2]) == "0:0-4 1:6-10 1:12-16"
}

test "under a limit, a pass fetches no more than its commands can ask for" {
  expect laid_out([(0, 99)], [(2, 99), (3, 25), (1, 99)], [10, 4, 0], 10)
    == "0:0-20 1:20-45 2:45-55"
}

test "a bridge isn't crossed where a request would begin or end in it" {
  expect laid_out([(0, 6), (7, 9), (11, 14), (15, 18)], [(2, 99)], [10], 10) == "0:0-9 0:11-18"
}

test "undoing a merge divides the rest from its own start" {
  spans: List<(Offset, Offset)> = [(0, 1), (5, 14), (16, 18)]
  expect laid_out(spans, [(2, 99)], [10], 10) == "0:0-18"
  expect laid_out(spans, [(3, 99)], [10], 10) == "0:0-1 0:5-14 0:16-18"
}

test "an idle pass takes only what a merged gap's own pass has no command for" {
  expect laid_out([(0, 2), (3, 16)], [(2, 99), (9, 99)], [10, 0], 10) == "0:0-2 0:3-13 1:13-16"
  expect laid_out([(0, 2), (3, 16)], [(2, 99), (9, 2)], [10, 0], 10) == "0:0-14 1:14-16"
  expect laid_out([(0, 6), (7, 13)], [(2, 99), (9, 99)], [10, 0], 10) == "0:0-6 0:7-13"
}
