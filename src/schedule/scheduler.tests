import random
import /src/ranges { Offset, Ranges }
import /src/resend/needs { Need }
import /src/samples { SmallSpan, is_covered, need, pass, world_size }
import ./passes { Pass }

// The passes are ten hours apart, from hour 0.
fn nothing_sent(needs: [Need], budgets: [(Size, Offset)]) -> Schedule {
  passes = List.filled_by(budgets.size, i => pass(10 * i, budgets[i].0, budgets[i].1))
  Schedule.of(needs, passes, [])
}

// Returns each pass's requests, as in "a0-4 b6-9 | a5-8", where a is the first file.
fn requests(
  needs: [Need],
  budgets: [(Size, Offset)],
  longest: Longest = division.no_limit,
) -> Text {
  chosen = make_schedule(nothing_sent(needs, budgets), longest).requests
  List
    .filled_by(budgets.size, pass => {
      chosen
        .filter(request => request.pass == pass)
        .map(each => "{Char(u8('a' + each.file))}{each.span.start}-{each.span.end}")
        .join(" ")
    })
    .join(" | ")
}

test "with enough of both budgets, each gap is a request in the first pass" {
  expect requests([need(1, [(0, 4), (5, 9)]), need(none, [(2, 3)])], [(3, 9), (3, 9)])
    == "a0-4 a5-9 b2-3 | "
  expect requests([], [(3, 9), (3, 9)]) == " | "
}

test "a pass that leaves urgent data behind takes nothing less urgent" {
  needs = [need(none, [(0, 50)]), need(1, [(0, 1), (90, 91)]), need(0, [(0, 9)])]
  expect requests(needs, [(1, 60), (1, 40)]) == "b0-1 | a0-40"
}

test "small urgent gaps are spread out, so that a large one can use every pass's bytes" {
  needs = [need(30, [(0, 1), (900, 902)]), need(none, [(0, 500)])]
  expect requests(needs, [(2, 100), (2, 100)]) == "a0-1 b0-99 | a900-902 b99-197"
}

test "large gaps go where the bytes are, and small ones where the commands are" {
  needs = [need(none, [(0, 90)]), need(none, [(0, 4)]), need(none, [(0, 5)])]
  expect requests(needs, [(2, 9), (1, 90)]) == "b0-4 c0-5 | a0-90"
}

test "of the files that the final pass reaches, those that fit are the most urgent" {
  needs = List.filled_by(9, i => need(30 - i, [(0, 2)]))
  expect requests(needs, [(9, 6), (9, 5)]) == "i0-2 h0-2 g0-2 | f0-2 e0-2 d0-1"
}

test "the nearest gaps are merged, and only as many as the commands call for" {
  needs = [need(none, [(0, 2), (5, 7), (8, 10), (30, 33)])]
  expect requests(needs, [(2, 99), (1, 99)]) == "a5-10 a30-33 | a0-2"
  expect requests(needs, [(1, 99), (1, 3)]) == "a0-10 | a30-33"
}

test "an urgent file is merged if only its own passes are short of commands" {
  needs = [need(1, [(0, 1), (50, 51)]), need(none, [(0, 1), (2, 3)])]
  expect requests(needs, [(1, 99), (9, 99)]) == "a0-51 | b0-1 b2-3"
}

test "an urgent file isn't merged past the bytes of its own passes" {
  needs = [need(1, [(0, 4), (5, 9)]), need(none, [(0, 1), (30, 31), (60, 61)])]
  expect requests(needs, [(2, 8), (1, 99)]) == "a0-4 a5-9 | b0-61"
}

test "if everything fits, the most bytes come first, though urgent ones still come in time" {
  needs = [need(11, [(0, 1)]), need(none, [(0, 5)]), need(none, [(0, 9)])]
  expect requests(needs, [(1, 99), (1, 99), (1, 99)]) == "c0-9 | a0-1 | b0-5"
}

test "among a few gaps, a wide merge is found if it suits the passes better than a narrow one" {
  needs = [need(none, [(3, 6), (14, 17)]), need(none, [(1, 2), (7, 16)])]
  expect requests(needs, [(1, 40), (1, 10)]) == "a3-17 | b7-16"
}

test "under a limit, a gap takes commands from as many passes as it needs" {
  needs = [need(none, [(0, 45)])]
  expect requests(needs, [(2, 99), (9, 99)], longest: 10) == "a0-10 a10-20 | a20-30 a30-40 a40-45"
  expect requests(needs, [(2, 15), (2, 99)], longest: 10) == "a0-10 a10-15 | a15-25 a25-35"
}

test "a gap's short last request gives way to a fuller one that's as urgent" {
  needs = [need(none, [(0, 21)]), need(none, [(0, 8)])]
  expect requests(needs, [(2, 99), (1, 99)], longest: 10) == "a0-10 a10-20 | b0-8"
}

test "under a limit, only the merges that save a command are made" {
  needs = [need(none, [(0, 3), (6, 9), (10, 13), (16, 19)])]
  expect requests(needs, [(1, 99), (1, 99)], longest: 9) == "a10-19 | a0-9"
}

test "among many gaps too, a narrow bridge isn't crossed if that saves no command" {
  useless = List.filled(20, need(none, [(0, 6), (7, 13)]))
  useful = List.filled(20, need(none, [(0, 1), (5, 6)]))
  chosen = make_schedule(nothing_sent(useless + useful, [(30, 999), (30, 999)]), 10)
  expect chosen.requests.map(request => request.span.length()) == List.filled(60, Offset(6))
}

// Most gaps are small, and one in 32 is 60 times as large. The gaps are 2,000 bytes apart on
// average.
fn scattered_needs(hour: fn(Int) -> Int) -> List<Need> {
  var rng = random.new(1)
  List.filled_by(60, file => {
    var gaps = List<(Offset, Offset)>(), end = 0
    for _ in 0..25 {
      start = end + 1 + rng.below(1 + rng.below(8000))
      end = start + 1 + rng.below(if rng.below(32) == 0 { 12_000 } else { 200 })
      gaps.push((start, end))
    }

    need(hour(file), gaps)
  })
}

fn newly_saved(sent: Schedule, chosen: Schedule) -> Int {
  sent.deferred.sum(each => each.byte_count()) - chosen.deferred.sum(each => each.byte_count())
}

fn bytes_saved(
  needs: [Need],
  budgets: [(Size, Offset)],
  longest: Longest = division.no_limit,
) -> Int {
  sent = nothing_sent(needs, budgets)
  newly_saved(sent, make_schedule(sent, longest))
}

test "merging doesn't fetch less than a command for each of the largest gaps would" {
  needs = scattered_needs(_ => 100)
  lengths = needs.flat_map(need => need.missing.spans.map(span => span.length())).sorted()
  largest = lengths.last_items(900).sum()
  expect bytes_saved(needs, List.filled(6, (Size(150), Offset(largest / 5)))) >= largest
}

// Plans before each pass, and takes every request to arrive. So that nothing is merged across a
// sent request, each stretch of a file between them is planned as a file of its own.
fn bytes_saved_by_plans(sent: Schedule, longest: Longest = division.no_limit) -> Int {
  var left = List<Need>()
  for file, need in sent.needs {
    asked = Ranges.of(sent.requests.filter(each => each.file == file).map(each => each.span))
    for stretch in Ranges.below(need.size).minus(asked).spans {
      left.push(Need { ..need, missing: need.missing.intersection(Ranges.of([stretch])) })
    }
  }

  wanted = left.sum(need => need.missing.byte_count())
  for i, pass in sent.passes {
    plan = planner.make_plan(left, sent.spare[i], pass.at, longest)
    left = plan.files.map(file => Need { ..file.need, missing: file.deferred })
  }

  wanted - left.sum(need => need.missing.byte_count())
}

test "a schedule loses far less than planning before each pass does" {
  needs = scattered_needs(file => 1 + file * 5 / 6)
  missing = needs.sum(need => need.missing.byte_count())
  budgets = List.filled(6, (Size(50), Offset(missing / 3)))
  expect 3 * (missing - bytes_saved(needs, budgets))
    < missing - bytes_saved_by_plans(nothing_sent(needs, budgets))
}

test "with very uneven passes, it saves as much as planning before each pass does" {
  needs = scattered_needs(_ => 100)
  budgets: List<(Size, Offset)> = [
    (40, 700_000),
    (2, 900_000),
    (40, 700_000),
    (2, 900_000),
    (40, 40_000),
    (2, 900_000),
  ]
  expect bytes_saved(needs, budgets) >= bytes_saved_by_plans(nothing_sent(needs, budgets))
}

// A file that lacks the first `length` bytes of every `period`, `count` times.
fn periodic(hour: Int?, length: Offset, period: Offset, count: Size) -> Need {
  need(hour, List.filled_by(count, i => (i * period, i * period + length)))
}

test "a pass isn't left to a few tiny gaps while thousands of files are lost" {
  needs = [periodic(5, 1000, 2_000_000, 50)] + List.filled(5000, need(15, [(0, 20_000_000)]))
  expect bytes_saved(needs, List.filled(3, (Size(50), Offset(20_000_000)))) >= 38_001_000
}

test "two passes aren't left to tiny gaps while a large file waits" {
  needs = List.filled(2, periodic(5, 100, 222_400, 52))
    + List.filled(8, periodic(15, 100, 18_200, 74))
    + [need(none, [(0, 100_000_000)])]
  expect bytes_saved(needs, List.filled(2, (Size(104), Offset(8_000_000)))) >= 5_911_700
}

test "under a limit, a first pass that could fetch everything does" {
  needs = List.filled(3, periodic(5, 1, 65_051, 33)) + List.filled(9, periodic(none, 589, 590, 106))
  expect bytes_saved(needs, [(66, 62_922_662), (1508, 9)], longest: 65_535) == 562_005
}

test "with two commands a pass, none is spent on the rest of a needless cut" {
  needs = scattered_needs(file => 100 + file)[..12]
  missing = needs.sum(need => need.missing.byte_count())

  // Each pass has the bytes for two whole files, if the largest goes with the smallest.
  sizes = needs.map(need => need.size).sorted()
  bytes = List.filled_by(6, i => sizes[i] + sizes[11 - i]).max() else 0
  expect bytes_saved(needs, List.filled(6, (Size(2), Offset(bytes)))) == missing
}

test "the largest file and budgets" {
  most = ranges.max_offset
  expect requests([need(none, [(0, most)])], [(1 << 56, most - 1), (1 << 56, most), (1, most)])
    == "a0-{most - 1} | a{most - 1}-{most} | "
  expect requests([need(none, [(0, most)])], [(1 << 56, 2), (1, most)], longest: 1)
    == "a0-1 a1-2 | a2-3"
}

// A file is overwritten at five times this hour, which is a pass's own time or between two.
type HalfTurn = Int where 0 <= it <= 9
type SmallCount = Int where 0 <= it <= 4
type SmallBytes = Int where 0 <= it <= 40
type SmallLimit = Int where 1 <= it <= 16
type Position = Int where 0 <= it <= 3
data SmallFile { overwrite: HalfTurn?, gaps: [SmallSpan?; 6] }
data SmallPass { commands: SmallCount, bytes: SmallBytes }
data SmallSent { pass: Position, file: Position, span: SmallSpan }

data World {
  files: [SmallFile; 4],
  first: SmallPass,
  later: [SmallPass?; 3],
  sent: [SmallSent?; 3],
}

fn SmallFile.need(self) -> Need {
  gaps = @gaps.filter_map(each => each).map(gap => (Offset(gap.start), gap.span().end))
  Need { ..need(@overwrite.map(turn => 5 * turn), gaps), size: world_size }
}

// Of the sent requests, this keeps those that would be accepted.
fn World.sent_schedule(self) -> Schedule {
  passes = [@first] + @later.filter_map(each => each)
  var sent = nothing_sent(
    @files.map(file => file.need()),
    passes.map(each => (Size(each.commands), Offset(each.bytes))),
  )
  for row in @sent.filter_map(each => each).filter(each => each.pass < passes.size) {
    request = Request { pass: row.pass, file: row.file, span: row.span.span(), is_sent: true }
    sent = Schedule.of(sent.needs, sent.passes, sent.requests + [request]) catch _ { continue }
  }

  sent
}

fn is_reached(need: Need, pass: Pass) -> Bool {
  not (need.overwritten_at is some(moment) and moment <= pass.at)
}

fn is_more_urgent(one: Need, other: Need, passes: [Pass]) -> Bool {
  ours = passes.count(pass => is_reached(one, pass))
  theirs = passes.count(pass => is_reached(other, pass))
  if ours < passes.size or theirs < passes.size { return ours < theirs }
  one.overwritten_at is some(moment) and (other.overwritten_at else moment + 1h) > moment
}

// Checks each of a schedule's rules in README.md and NOTES.md, a byte at a time.
fn check_rules(sent: Schedule, chosen: Schedule, longest: Longest) {
  needs = sent.needs
  passes = sent.passes
  expect chosen.requests.filter(request => request.is_sent) == sent.requests

  var idle = List<Pass>()
  for i, pass in passes {
    lengths = chosen.requests.filter(each => each.pass == i).map(each => each.span.length())
    expect lengths.size <= pass.budget.commands and lengths.sum() <= pass.budget.bytes
    if lengths.size < pass.budget.commands and lengths.sum() < pass.budget.bytes { idle.push(pass) }
  }

  for file, need in needs {
    own = chosen.requests.filter(request => request.file == file)
    is_missing = List.filled_by(need.size, at => is_covered(need.missing.spans, at))
    var latest_pass = 0
    for at in 0..need.size {
      asking = own.filter(request => is_covered([request.span], at))
      expect asking.size <= 1
      expect is_covered(chosen.deferred[file].spans, at) == (is_missing[at] and asking.is_empty())

      // A gap is fetched from its start. What's deferred counts as coming after every pass.
      if not is_missing[at] or asking.any(request => request.is_sent) {
        latest_pass = 0
      } else {
        fetched_in = asking.first()?.pass else passes.size
        expect fetched_in >= latest_pass
        latest_pass = fetched_in
      }
    }

    var is_short = not chosen.deferred[file].spans.is_empty()
    for request in own.filter(each => not each.is_sent) {
      expect is_reached(need, passes[request.pass])
      expect is_missing[request.span.start] and is_missing[request.span.end - 1]

      // It's within the limit, and only shorter if it's the last of its pass's part.
      expect request.span.length() <= longest
      expect request.span.length() == longest or not own.any(next => {
        not next.is_sent and next.pass == request.pass and next.span.start == request.span.end
      })

      is_short = is_short or is_missing[request.span.start..request.span.end].has(false)
      for other, urgent in needs {
        if is_more_urgent(urgent, need, passes) and is_reached(urgent, passes[request.pass]) {
          expect chosen.deferred[other].spans.is_empty()
        }
      }
    }

    expect not (is_short and idle.any(pass => is_reached(need, pass)))
  }

  expect newly_saved(sent, chosen) >= bytes_saved_by_plans(sent, longest)
}

test "a schedule keeps every rule, counted byte by byte" (world: World, limit: SmallLimit) {
  longest = each(Longest(limit), division.no_limit)
  sent = world.sent_schedule()
  check_rules(sent, make_schedule(sent, longest), longest)
}

// A number from 1 to 2^bits, which is as likely to have few digits as many.
fn any_scale(edit rng: random.Rng, bits: Int) -> Offset {
  1 + rng.below(1 << (1 + rng.below(bits)))
}

// Each file has gaps of its own scale, and the passes are uneven and mostly short of something.
// That's where the search does worst, which few of the worlds above come near.
fn uneven_world(edit rng: random.Rng, bits: Int) -> Schedule {
  pass_count = 2 + rng.below(5)
  needs = List.filled_by(1 + rng.below(8), _ => {
    (widest, largest) = (any_scale(edit rng, bits), any_scale(edit rng, bits))
    var gaps = List<(Offset, Offset)>(), end = 0
    for _ in 0..any_scale(edit rng, bits / 2) {
      start = end + 1 + rng.below(widest)
      end = start + 1 + rng.below(largest)
      gaps.push((start, end))
    }

    need(5 * rng.below(4 * pass_count), gaps)
  })

  budgets = List.filled_by(
    pass_count,
    _ => (Size(any_scale(edit rng, bits / 2) - 1), any_scale(edit rng, bits + 4)),
  )
  var sent = nothing_sent(needs, budgets)
  for _ in 0..rng.below(4) {
    (pass, file) = (rng.below(pass_count), rng.below(needs.size))
    start = rng.below(needs[file].size)
    span = samples.span(start, start + any_scale(edit rng, bits))
    request = Request { pass, file, span, is_sent: true }
    sent = Schedule.of(sent.needs, sent.passes, sent.requests + [request]) catch _ { continue }
  }

  sent
}

test "however uneven the gaps and the passes, a schedule saves as much as plans would" (seed: u32) {
  set_time_limit(120s)
  var rng = random.new(seed)
  for _ in 0..10 {
    sent = uneven_world(edit rng, 12)
    for longest in [any_scale(edit rng, 16), division.no_limit] {
      expect newly_saved(sent, make_schedule(sent, longest)) >= bytes_saved_by_plans(sent, longest)
    }
  }
}

// The search usually wins, so this lays out the plans whether or not a schedule would follow them.
test "a schedule that follows the plans keeps every rule, and saves as much" (seed: u32) {
  set_time_limit(120s)
  var rng = random.new(seed)
  for _ in 0..10 {
    sent = uneven_world(edit rng, 6)
    gaps = unsent_gaps(sent)
    for longest in [any_scale(edit rng, 7), division.no_limit] {
      deferred = sent.deferred_bytes() - bytes_saved_by_plans(sent, longest)
      expect Plans.beating(deferred, sent, gaps, longest) is none
      plans = Plans.beating(deferred + 1, sent, gaps, longest) else panic("gave up too soon")
      expect plans.deferred == deferred
      check_rules(sent, with_ranges(sent, plans.laid_out(sent, gaps, longest), longest), longest)
    }
  }
}

test "one pass with nothing sent chooses as a plan does" (
  files: [SmallFile; 4],
  only: SmallPass,
  limit: SmallLimit,
) {
  longest = each(Longest(limit), division.no_limit)
  sent = nothing_sent(files.map(file => file.need()), [(only.commands, only.bytes)])
  chosen = make_schedule(sent, longest).requests
  plan = planner.make_plan(sent.needs, sent.passes[0].budget, sent.passes[0].at, longest)
  for i, file in plan.files {
    expect chosen.filter(each => each.file == i).map(each => each.span) == file.requests
  }
}
