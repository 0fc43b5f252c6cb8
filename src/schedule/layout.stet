// Turns a proposal for sharing the runs among the passes into requests.
//
// The passes are filled in time order, and each run is fetched from its start. Whatever was
// proposed, a pass only has both commands and bytes to spare if nothing that it reaches is left.
// The requests aren't divided yet, but each counts for the commands that it will take.
import /src/ranges { Offset, Span }
import /src/resend/budget { Budget }
import /src/resend/division { commands_for, room_left }
import /src/resend/gaps { Gap, bridge_width }
import /src/resend/sizes { Longest }
import ./runs { ScheduleRun }
import ./schedule { Request }

// Some bytes of a run, bridges included, that one pass is to fetch. It takes the commands
// that a range of that length would.
pub data Share { run: Size, length: Offset }

// The bytes of a gap that one pass fetches.
data Part {
  gap: Size,
  pass: Size,
  length: Offset = 0,
  is_merged: Bool = false,  // whether it continues the range of the part before
  room: Offset = 0,         // how many of its bytes can go in a request that began before it
  next: Size? = none,       // the part that was merged after it
}

// How many of its range's requests begin in this part.
fn Part.commands(self, longest: Longest) -> Offset {
  commands_for(max(@length - @room, 0), longest)
}

// How many more bytes its last request can take. Without a limit, a request never fills up.
fn Part.room_after(self, longest: Longest) -> Offset {
  if longest == division.no_limit { return division.no_limit }
  if @length <= @room { @room - @length } else { room_left(@length - @room, longest) }
}

// Merges it with the range before, if that has room for the bridge and a missing byte.
fn Part.follow(edit self, room_before: Offset, bridge: Offset) {
  @is_merged = bridge < room_before
  @room = max(room_before - bridge, 0)
}

fn Part.begin_range(edit self) {
  @is_merged = false
  @room = 0
}

// Gives a new part as many of these bytes as the spare commands can ask for, and pays for them.
fn Part.fill(edit self, wanted: Offset, edit spare: Budget, longest: Longest) {
  @length = wanted
  if @commands(longest) > spare.commands { @length = @room + spare.commands * longest }
  spare.commands -= @commands(longest)
  spare.bytes -= @length
}

// The width of each bridge that a pass crosses, and the part that follows it.
type Merges = Heap<(Offset, Size)>

// `gap` is the run's first that isn't fetched in full, and `part` is the latest part of that gap.
data Progress { gap: Size, part: Size? }

pub type Layout {
  left: List<Offset>,   // how much of each gap's end is deferred
  spare: List<Budget>,  // for each pass
  longest: Longest,
  parts: List<Part>,
  progress: List<Progress>,  // for each run
}

// The most urgent runs come first. `shares` has a list for each pass, within its budget.
pub fn Layout.of(
  gaps: [Gap],
  runs: [ScheduleRun],
  budgets: [Budget],
  shares: [List<Share>],
  longest: Longest,
) -> Layout {
  var layout = Layout {
    left: gaps.map(gap => gap.span.length()),
    spare: budgets,
    longest,
    parts: [],
    progress: runs.map(run => Progress { gap: run.first, part: none }),
  }

  var next = 0
  for pass in 0..budgets.size {
    var merges = Merges()
    for share in shares[pass] { layout.fetch(gaps, runs, share, pass, edit merges) }

    // A spare command fetches the most urgent run that's left, or else undoes the widest merge.
    while layout.spare[pass].commands > 0 {
      while runs.get(next) is some(run)
          and (run.reach <= pass or layout.progress[next].gap == run.end) {
        next += 1
      }

      bytes = layout.spare[pass].bytes
      if bytes > 0 and next < runs.size {
        layout.fetch(gaps, runs, Share { run: next, length: bytes }, pass, edit merges)
      } else {
        (_, part) = merges.pop((a, b) => a > b) else break
        layout.undo_merge(gaps, part)
      }
    }
  }

  layout
}

// Requests the next bytes of the run, up to the last missing one that the share has room for.
fn Layout.fetch(
  edit self,
  gaps: [Gap],
  runs: [ScheduleRun],
  share: Share,
  pass: Size,
  edit merges: Merges,
) {
  first = @progress[share.run].gap
  var bytes = share.length, latest = @open_part(share.run, pass)
  for gap in first..runs[share.run].end {
    bridge = if gap == first { 0 } else { bridge_width(gaps, gap) }
    if bytes <= bridge { break }

    var part = Part { gap, pass }
    if latest is some(at) { part.follow(@parts[at].room_after(@longest), bridge) }
    part.fill(min(@left[gap], bytes - bridge), edit @spare[pass], @longest)
    if part.length == 0 { break }

    bytes -= bridge + part.length
    latest = @add(part, latest, bridge, edit merges)
    if @left[gap] > 0 {
      @progress[share.run].part = latest
      break
    }

    @progress[share.run] = Progress { gap: gap + 1, part: none }
  }
}

// Returns the part in which this pass left off, if that was partway through a gap of the run.
fn Layout.open_part(self, run: Size, pass: Size) -> Size? {
  at = try @progress[run].part
  if @parts[at].pass == pass { at } else { none }
}

// Records a part that comes after the latest, and returns where its bytes went. A pass has only one
// part for each gap.
fn Layout.add(edit self, part: Part, latest: Size?, bridge: Offset, edit merges: Merges) -> Size {
  @left[part.gap] -= part.length
  if latest is some(at) {
    if @parts[at].gap == part.gap {
      @parts[at].length += part.length
      return at
    }

    if part.is_merged {
      @spare[part.pass].bytes -= bridge
      @parts[at].next = @parts.size
      merges.push((bridge, @parts.size), (a, b) => a > b)
    }
  }

  @parts.push(part)
  @parts.size - 1
}

// Begins a new range at this part, if it's still merged, which takes at most one more command. That
// range is divided from its own start, so a later bridge may no longer fall inside a request.
fn Layout.undo_merge(edit self, gaps: [Gap], first: Size) {
  edit spare = @spare[@parts[first].pass]
  var next: Size? = first, room: Offset = 0, commands = 0
  while next is some(at) and @parts[at].is_merged {
    edit part = @parts[at]
    before = copy part
    bridge = bridge_width(gaps, part.gap)
    part.follow(room, bridge)
    if part.room == before.room { break }  // From here on, the range is divided as it was.

    commands += part.commands(@longest) - before.commands(@longest)
    if not part.is_merged { spare.bytes += bridge }
    room = part.room_after(@longest)
    next = part.next
  }

  spare.commands -= commands
}

// Lower is better. The fields are compared in order.
pub data Cost {
  sooner_deferred: Int,  // the bytes deferred of all but the least urgent gaps
  deferred: Int,
  merged: Int,         // the bytes of bridges, which are sent though we have them
  waiting: List<Int>,  // for each pass, the bytes that only come after it
}

pub Cost is Ordered

pub fn Layout.cost(self, gaps: [Gap]) -> Cost {
  var fetched = List.filled(@spare.size, 0), merged = 0
  for part in @parts {
    fetched[part.pass] += part.length
    if part.is_merged { merged += bridge_width(gaps, part.gap) }
  }

  sooner_count = gaps.partition_point(gap => gap.deadline < gaps[gaps.size - 1].deadline)
  Cost {
    sooner_deferred: @left[..sooner_count].sum(),
    deferred: @left.sum(),
    merged,
    waiting: List.filled_by(fetched.size, pass => fetched[pass + 1..].sum()),
  }
}

pub fn Layout.requests(self, gaps: [Gap]) -> List<Request> {
  var by_gap = List.filled(gaps.size, List<Part>()), spare = copy @spare
  for part in @parts { by_gap[part.gap].push(part) }
  for i, gap in reverse gaps { unmerge(gap, edit by_gap[i], edit spare, @longest) }

  var requests = List<Request>()
  for i, gap in gaps {
    var start = gap.span.start
    for part in by_gap[i] {
      span = Span { start, end: start + part.length }
      if part.is_merged {
        requests[requests.size - 1].span.end = span.end
      } else {
        requests.push(Request { pass: part.pass, file: gap.file, span, is_sent: false })
      }

      start = span.end
    }
  }

  requests
}

// A gap may only stay merged if every pass that reaches it is spent, so this moves its merged part
// to those that aren't. They're all later than that part's own pass, which has no command to spare.
// The gaps after this one have had their turn, so the part is the end of its range.
fn unmerge(gap: Gap, edit parts: List<Part>, edit spare: List<Budget>, longest: Longest) {
  for pass in 0..gap.reach {
    if not (parts.first() is some(first) and first.is_merged) { return }
    if spare[pass].is_spent() { continue }

    merged = parts[0]
    if merged.commands(longest) == commands_for(merged.length, longest) {
      parts[0].begin_range()  // The merge saves no command.
      return
    }

    // Its own pass has the commands for all but what would be its last request.
    excess = longest - room_left(merged.length, longest)
    length = min(excess, spare[pass].bytes)
    at = parts.partition_point(part => part.pass < pass)
    if not (parts.get(at) is some(part) and part.pass == pass) {
      parts.insert(at, Part { gap: merged.gap, pass })
    }

    before = parts[at].commands(longest)
    parts[at].length += length
    spare[pass].commands -= parts[at].commands(longest) - before
    spare[pass].bytes -= length
    parts[0].length -= length
    if length == excess { parts[0].begin_range() }
    if parts[0].length == 0 { _ = parts.remove(0) }
  }
}
