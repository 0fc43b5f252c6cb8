import random
import /src/samples { SmallSpan, at_hour, is_covered, need, span, world_size }

// Returns each file's requests, as in "0-4 6-9 | 2-3". The resend is always at hour 0.
fn requests(
  needs: [Need],
  commands: Size,
  bytes: Offset,
  longest: Longest = division.no_limit,
) -> Text {
  plan = make_plan(needs, Budget { commands, bytes }, at_hour(0), longest)
  plan.files.map(file => file.requests.map(each => "{each.start}-{each.end}").join(" ")).join(" | ")
}

test "with enough of both budgets, each gap is a request" {
  expect requests([need(1, [(0, 4), (5, 9)]), need(none, [(2, 3)])], 3, 9) == "0-4 5-9 | 2-3"
  expect requests([], 3, 9) == ""
}

test "with none of either budget, nothing is requested" {
  expect requests([need(1, [(0, 4)])], 0, 9) == "" and requests([need(1, [(0, 4)])], 9, 0) == ""
}

test "the soonest overwrite comes first, and no overwrite comes last" {
  needs = [need(none, [(0, 90)]), need(70_000_000, [(0, 50)]), need(1, [(0, 1)])]
  expect requests(needs, 1, 999) == " |  | 0-1"
  expect requests(needs, 2, 999) == " | 0-50 | 0-1"
  expect requests(needs, 3, 60) == "0-9 | 0-50 | 0-1"
}

test "between equal deadlines, the larger gap comes first, and then the earlier file" {
  expect requests([need(1, [(0, 4)]), need(1, [(0, 5)]), need(1, [(0, 5)])], 1, 99) == " | 0-5 | "
}

test "nothing is spent on data that's overwritten by the time of the resend" {
  expect requests([need(each(-1, 0), [(0, 4)]), need(9, [(0, 4)])], 9, 99) == " | 0-4"
}

test "the largest file and budgets" {
  most = ranges.max_offset
  expect requests([need(1, [(0, most)])], 1 << 56, most) == "0-{most}"
}

test "missing bytes that add up to more than an Int holds" {
  most = ranges.max_offset
  large = need(1, [(0, 1), (2, most)])
  expect requests([large, large, large], 3, most) == "2-{most} | 2-4 | "
}

test "the nearest gaps are merged, and only when commands are short" {
  needs = [need(1, [(0, 2), (5, 7), (8, 10), (30, 32)])]
  expect requests(needs, 4, 999) == "0-2 5-7 8-10 30-32"
  expect requests(needs, 3, 999) == "0-2 5-10 30-32"
  expect requests(needs, 2, 999) == "0-10 30-32"
  expect requests(needs, 1, 32) == "0-32"
  expect requests(needs, 1, 31) == "0-31"
  expect requests(needs, 1, 30) == "0-10"
}

test "nothing is merged if the bytes would run out first" {
  expect requests([need(1, [(0, 4), (5, 9), (10, 14)])], 2, 7) == "0-4 5-8"
}

test "a cluster of small gaps can beat one larger gap" {
  needs = [need(1, [(0, 5)]), need(1, [(0, 3), (4, 7), (8, 11)])]
  expect requests(needs, 1, 99) == " | 0-11"
}

test "the bytes go to long bursts, and not to a trail of tiny gaps" {
  trail = need(1, List.filled_by(1000, i => (10 * i, 10 * i + 1)))
  bursts = need(1, List.filled_by(50, i => (120 * i, 120 * i + 100)))
  expect requests([trail, bursts], 1, 1180) == " | 0-1180"
}

test "urgent gaps are merged to free a command for part of a later file" {
  needs = [need(1, [(0, 4), (6, 10)]), need(2, [(0, 1000)])]
  expect requests(needs, 2, 100) == "0-10 | 0-90"
  expect requests(needs, 2, 10) == "0-4 6-10 | "
}

test "a command that urgent gaps free isn't wasted on a merge in a later file" {
  urgent = need(1, [(0, 1), (1000, 1001)])
  expect requests([urgent, need(2, [(0, 1), (900, 9900)])], 2, 1501) == "0-1001 | 900-1400"

  trail = need(2, List.filled_by(1000, i => (10 * i, 10 * i + 1)))
  expect requests([urgent, trail, need(2, [(0, 900)])], 2, 1501) == "0-1001 |  | 0-500"
}

test "urgent data isn't given up to free a command" {
  expect requests([need(1, [(0, 1), (500, 501)]), need(2, [(0, 99)])], 2, 200) == "0-1 500-501 | "
}

test "a divided gap takes a command for each request, and is fetched from its start" {
  needs = [need(1, [(30, 280)]), need(2, [(0, 5)])]
  expect requests(needs, 4, 999, longest: 100) == "30-130 130-230 230-280 | 0-5"
  expect requests(needs, 3, 999, longest: 100) == "30-130 130-230 230-280 | "
  expect requests(needs, 2, 999, longest: 100) == "30-130 130-230 | "
  expect requests(needs, 9, 120, longest: 100) == "30-130 130-150 | "
}

test "a gap's short last request gives way to a fuller one that's as urgent" {
  expect requests([need(1, [(0, 101)]), need(1, [(0, 90)])], 2, 999, longest: 100) == "0-100 | 0-90"
}

test "the bytes between merged gaps count toward the limit" {
  needs = [need(1, [(0, 4), (14, 24)])]
  expect requests(needs, 1, 999, longest: 24) == "0-24"
  expect requests(needs, 1, 999, longest: 23) == "0-23"
  expect requests(needs, 2, 999, longest: 23) == "0-4 14-24"
  expect requests(needs, 1, 999, longest: 14) == "14-24"
}

test "merged gaps are divided as one range, but never where we have the bytes" {
  expect requests([need(1, [(0, 6), (7, 13), (14, 20)])], 2, 99, longest: 10) == "0-10 10-20"
  expect requests([need(1, [(0, 4), (5, 9), (12, 15), (16, 20)])], 2, 99, longest: 10)
    == "0-9 12-20"
}

test "a merge that saves no command isn't made" {
  needs = [need(1, [(0, 6), (7, 13)]), need(1, [(0, 1), (5, 6)])]
  expect requests(needs, 3, each(18, 99), longest: 10) == "0-6 7-13 | 0-6"
}

test "a merge that would push better bytes out of a request isn't made" {
  expect requests([need(1, [(0, 1), (9, 19)])], 1, 99, longest: 10) == "9-19"
}

test "the work doesn't grow with the requests that a deferred gap would take" {
  most = ranges.max_offset
  large = need(1, [(0, 1), (2, most)])
  expect requests([large, large, large], 2, most, longest: 1) == "2-3 3-4 |  | "
  expect requests([large, large, large], 1 << 56, 2, longest: 1) == "2-3 3-4 |  | "
}

table Deadline | hour: Int? {
  soon         | 1
  later        | 2
  unscheduled  | none
  past         | 0
}

data SmallFile { deadline: Deadline, gaps: List<SmallSpan> }
data SmallBudget { commands: SmallCount, bytes: SmallBytes }
type SmallLimit = Int where 1 <= it <= 24
type SmallCount = Int where 0 <= it <= 8
type SmallBytes = Int where 0 <= it <= 120

fn small_plan(files: [SmallFile], budget: SmallBudget, longest: Longest) -> Plan {
  needs =
    files.map(file => need(file.deadline.hour, file.gaps.map(gap => (gap.start, gap.span().end))))
  make_plan(needs, Budget { commands: budget.commands, bytes: budget.bytes }, at_hour(0), longest)
}

test "a plan keeps every rule, counted byte by byte" (
  files: List<SmallFile>,
  budget: SmallBudget,
  limit: SmallLimit,
) {
  longest = each(Longest(limit), division.no_limit)
  plan = small_plan(files, budget, longest)
  var has_merged = false, commands = 0, bytes = 0, requested = List<Int>(), waiting = List<Int>()
  for i, file in plan.files {
    gaps = files[i].gaps.map(gap => gap.span())
    for at in 0..world_size {
      times = file.requests.count(request => is_covered([request], at))
      expect times <= 1
      expect is_covered(file.deferred.spans, at) == (is_covered(gaps, at) and times == 0)
      bytes += times
    }

    // A request never begins or ends with bytes that we have.
    for request in file.requests {
      expect is_covered(gaps, request.start) and is_covered(gaps, request.end - 1)
      commands += 1
      has_merged = has_merged or not file.need.missing.contains(request)

      // It's within the limit, and only shorter if it's the last of its range.
      expect request.length() <= longest
      expect request.length() == longest or not is_covered(file.requests, request.end)
    }

    if files[i].deadline is :past {
      expect file.requests.is_empty()
      continue
    }

    if not file.requests.is_empty() { requested.push(Int(files[i].deadline)) }
    if not file.deferred.spans.is_empty() { waiting.push(Int(files[i].deadline)) }
  }

  expect commands <= budget.commands and bytes <= budget.bytes
  expect waiting.all(deferred => requested.all(sent => sent <= deferred))
  expect (waiting.is_empty() and not has_merged)
    or commands == budget.commands
    or bytes == budget.bytes
}

// Tries every way to split the gaps into ranges. Returns the fewest bytes that cover them all, or
// none if there aren't enough commands.
fn cheapest_cover(gaps: [(Int, Span)], commands: Int, longest: Int) -> Int? {
  (file, first) = gaps.first() else return 0

  var costs = List<Int>()
  for i, (other_file, last) in gaps {
    if other_file != file { break }
    left = commands - (last.end - first.start).ceil_div(longest)
    if left >= 0 and cheapest_cover(gaps[i + 1..], left, longest) is some(rest) {
      costs.push(last.end - first.start + rest)
    }
  }

  costs.min()
}

test "if any plan could save all that's due by a deadline, this one does" (
  files: [SmallFile; 3],
  budget: SmallBudget,
  limit: SmallLimit,
) {
  longest = each(Longest(limit), division.no_limit)
  plan = small_plan(files, budget, longest)
  for deadline in [Deadline.soon, Deadline.later, Deadline.unscheduled] {
    var gaps = List<(Int, Span)>(), is_saved = true, bytes = 0
    for i, file in plan.files {
      if Int(files[i].deadline) > Int(deadline) { continue }
      for gap in file.need.missing.spans { gaps.push((i, gap)) }
      is_saved = is_saved and file.deferred.spans.is_empty()
      bytes += file.requested.byte_count()
    }

    cheapest = cheapest_cover(gaps, budget.commands, longest)
    expect is_saved == (cheapest is some(cost) and cost <= budget.bytes)

    // A plan that saves everything does so with the fewest bytes.
    if is_saved and deadline is :unscheduled { expect cheapest == bytes }
  }
}

// Lengths are powers of two, so that one gap or bridge can dwarf the others.
type Power = Int where 0 <= it <= 7
data Stride { bridge: Power, gap: Power }
data UnevenFile { deadline: Deadline, strides: [Stride?; 3] }
type UnevenBytes = Int where 0 <= it <= 600
type UnevenLimit = Int where 1 <= it <= 200

fn UnevenFile.need(self) -> Need {
  var gaps = List<(Offset, Offset)>(), end = 0
  for stride in @strides.filter_map(each => each) {
    start = end + (1 << stride.bridge)
    end = start + (1 << stride.gap)
    gaps.push((start, end))
  }

  need(@deadline.hour, gaps)
}

// The most that a plan can fetch of the `due` gaps, without merging them, after all the
// `sooner`.
fn most_without_merging(due: [Span], sooner: [(Int, Span)], budget: Budget, longest: Int) -> Int {
  var lengths = List<Int>()
  for gap in due {
    for start in gap.start..gap.end by longest { lengths.push(min(gap.end - start, longest)) }
  }

  lengths.sort_by(length => -length)
  var most = 0
  for spare in 0..=budget.commands {
    cost = cheapest_cover(sooner, budget.commands - spare, longest) else continue
    most = max(most, min(lengths.first_items(spare).sum(), budget.bytes - cost))
  }

  most
}

test "merging a deadline's gaps never fetches less of its data than leaving them apart would" (
  files: [UnevenFile; 4],
  commands: SmallCount,
  bytes: UnevenBytes,
  limit: UnevenLimit,
) {
  longest = each(Longest(limit), division.no_limit)
  plan = make_plan(files.map(file => file.need()), Budget { commands, bytes }, at_hour(0), longest)
  var sooner = List<(Int, Span)>()
  for deadline in [Deadline.soon, Deadline.later, Deadline.unscheduled] {
    var due = List<(Int, Span)>(), fetched = 0
    for i, file in plan.files {
      if files[i].deadline != deadline { continue }
      for gap in file.need.missing.spans { due.push((i, gap)) }
      fetched += file.need.missing.byte_count() - file.deferred.byte_count()
    }

    expect fetched >= most_without_merging(due.map(((_, gap)) => gap), sooner, plan.budget, longest)
    sooner.append(due)
  }
}

// Few deadlines and lengths make for many ties.
test "leaving out runs that can't get a command changes no choice" (seed: u32, commands: u8) {
  var rng = random.new(seed)
  (hours, most) = (1 + rng.below(4), 1 + rng.below(40))
  needs = List.filled_by(100, _ => {
    spans: List<(Offset, Offset)> = List.filled_by(20, i => (50 * i, 50 * i + 1 + rng.below(most)))
    need(1 + rng.below(hours), spans)
  })

  gaps = gaps_aboard(needs, at_hour(0))
  longest = 1 + rng.below(120)
  bridges = bridges_of(gaps).filter(_ => rng.below(4) == 0)
  expect best_runs(gaps, bridges, commands, longest)
    == best_parts(merged(gaps, bridges, longest), gaps, commands, longest)
}
