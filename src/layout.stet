// Turns a proposal for sharing the runs among the passes into requests.
//
// The passes are filled in time order, and each run is fetched from its start. Whatever was
// proposed, a pass only has both commands and bytes to spare if nothing that it reaches is left.
// The requests aren't divided yet, but each counts for the commands that it will take.
import ./division { Longest, can_cross, commands_for, room_left }
import ./gaps { Gap, bridge_width }
import ./plan { Budget }
import ./ranges { Offset, Span }
import ./runs { ScheduleRun }
import ./schedule { Request }

// Some bytes of a run, bridges included, that one pass is to fetch. It takes the commands
// that a range of that length would.
pub data Share { run: Size, length: Offset }

// The bytes of a gap that one pass fetches. If it's merged, it continues the gap before's range.
data Part {
  gap: Size,
  pass: Size,
  length: Offset,
  lead: Offset,    // how many bytes of its range come before it, if it's merged
  next: Size = 0,  // the part that was merged after it, or 0, since the first part is never merged
}

fn Part.is_merged(self) -> Bool { @lead > 0 }

// How many of its range's requests begin in this part.
fn Part.commands(self, longest: Longest) -> Int {
  commands_for(@lead + @length, longest) - commands_for(@lead, longest)
}

// `gap` is the run's first that isn't fetched in full, and `part` is the latest part of that gap.
data Progress { gap: Size, part: Size? }

pub type Layout {
  left: List<Offset>,   // how much of each gap's end is deferred
  spare: List<Budget>,  // for each pass
  longest: Longest,
  parts: List<Part>,
  progress: List<Progress>,  // for each run
}

// The most urgent runs come first. `shares` has a list for each pass, within its budget.
pub fn Layout.of(
  gaps: [Gap],
  runs: [ScheduleRun],
  budgets: [Budget],
  shares: [List<Share>],
  longest: Longest,
) -> Layout {
  var layout = Layout {
    left: gaps.map(gap => gap.span.length()),
    spare: budgets,
    longest,
    parts: [],
    progress: runs.map(run => Progress { gap: run.first, part: none }),
  }

  var next = 0
  for pass in 0..budgets.size {
    // The width of each bridge that this pass crosses, and the part that follows it.
    var merges = Heap<(Offset, Size)>()
    for share in shares[pass] { layout.fetch(gaps, runs, share, pass, edit merges) }

    // A spare command fetches the most urgent run that's left, or else undoes the widest merge.
    while layout.spare[pass].commands > 0 {
      while runs.get(next) is some(run)
          and (run.reach <= pass or layout.progress[next].gap == run.end) {
        next += 1
      }

      bytes = layout.spare[pass].bytes
      if bytes > 0 and next < runs.size {
        layout.fetch(gaps, runs, Share { run: next, length: bytes }, pass, edit merges)
      } else {
        (_, part) = merges.pop((a, b) => a > b) else break
        if layout.parts[part].is_merged() { layout.undo_merge(gaps, part) }
      }
    }
  }

  layout
}

// Requests the next bytes of the run, up to the last missing one that the share has room for.
fn Layout.fetch(
  edit self,
  gaps: [Gap],
  runs: [ScheduleRun],
  share: Share,
  pass: Size,
  edit merges: Heap<(Offset, Size)>,
) {
  edit progress = @progress[share.run]
  edit spare = @spare[pass]
  var room = share.length, latest: Size = 0, range_length: Offset = 0
  if progress.part is some(part) and @parts[part].pass == pass {
    latest = part
    range_length = @parts[part].lead + @parts[part].length
  }

  first = progress.gap
  for gap in first..runs[share.run].end {
    bridge = if gap == first { 0 } else { bridge_width(gaps, gap) }
    if room <= bridge { break }

    // The bytes go on the end of the latest part's range if they can, and otherwise begin one.
    continues = gap == first or can_cross(range_length, bridge, @longest)
    lead = if continues { range_length + bridge } else { 0 }
    var length = min(@left[gap], room - bridge)
    var commands = commands_for(lead + length, @longest) - commands_for(lead, @longest)
    if commands > spare.commands {
      commands = spare.commands
      length = room_left(lead, @longest) + commands * @longest
      if length == 0 { break }
    }

    room -= bridge + length
    spare.commands -= commands
    spare.bytes -= if continues { bridge + length } else { length }
    @left[gap] -= length
    range_length = lead + length

    if lead > 0 and gap == first {
      @parts[latest].length += length
    } else {
      if lead > 0 {
        @parts[latest].next = @parts.size
        merges.push((bridge, @parts.size), (a, b) => a > b)
      }

      latest = @parts.size
      @parts.push(Part { gap, pass, length, lead })
    }

    if @left[gap] > 0 {
      progress.part = latest
      break
    }

    progress = Progress { gap: gap + 1, part: none }
  }
}

// Begins a new range at this merged part, which takes at most one more command. That range is
// divided from its own start, so a later bridge may no longer fall inside a request.
fn Layout.undo_merge(edit self, gaps: [Gap], first: Size) {
  var at = first, range_length: Offset = 0, commands = 0
  pass = @parts[first].pass
  loop {
    edit part = @parts[at]
    bridge = bridge_width(gaps, part.gap)
    commands -= part.commands(@longest)
    part.lead = if can_cross(range_length, bridge, @longest) { range_length + bridge } else { 0 }
    commands += part.commands(@longest)
    if not part.is_merged() { @spare[pass].bytes += bridge }
    range_length = part.lead + part.length

    // Without a limit, it doesn't matter that the later parts' leads are too long.
    at = part.next
    if @longest == division.no_limit or not @parts[at].is_merged() { break }
  }

  @spare[pass].commands -= commands
}

// Lower is better. The fields are compared in order.
pub data Cost {
  sooner_deferred: Int,  // the bytes deferred of all but the least urgent gaps
  deferred: Int,
  merged: Int,         // the bytes of bridges, which are sent though we have them
  waiting: List<Int>,  // for each pass, the bytes that only come after it
}

pub Cost is Ordered

pub fn Layout.cost(self, gaps: [Gap]) -> Cost {
  var fetched = List.filled(@spare.size, 0), merged = 0
  for part in @parts {
    fetched[part.pass] += part.length
    if part.is_merged() { merged += bridge_width(gaps, part.gap) }
  }

  sooner_count = gaps.partition_point(gap => gap.deadline < gaps[gaps.size - 1].deadline)
  Cost {
    sooner_deferred: @left[..sooner_count].sum(),
    deferred: @left.sum(),
    merged,
    waiting: List.filled_by(fetched.size, pass => fetched[pass + 1..].sum()),
  }
}

pub fn Layout.requests(self, gaps: [Gap]) -> List<Request> {
  var by_gap = List.filled(gaps.size, List<Part>()), spare = copy @spare
  for part in @parts { by_gap[part.gap].push(part) }
  for i, gap in reverse gaps { unmerge(gap, edit by_gap[i], edit spare, @longest) }

  var requests = List<Request>()
  for i, gap in gaps {
    var start = gap.span.start
    for part in by_gap[i] {
      span = Span { start, end: start + part.length }
      if part.is_merged() {
        requests[requests.size - 1].span.end = span.end
      } else {
        requests.push(Request { pass: part.pass, file: gap.file, span, is_sent: false })
      }

      start = span.end
    }
  }

  requests
}

// A gap may only stay merged if every pass that reaches it is spent, so this moves its merged part
// to those that aren't. They're all later than that part's own pass, which has no command to spare.
// The gaps after this one have had their turn, so the part is the end of its range.
fn unmerge(gap: Gap, edit parts: List<Part>, edit spare: List<Budget>, longest: Longest) {
  for pass in 0..gap.reach {
    if not (parts.first() is some(first) and first.is_merged()) { return }
    if spare[pass].is_spent() { continue }

    merged = parts[0]
    if merged.commands(longest) == commands_for(merged.length, longest) {
      parts[0].lead = 0  // The merge saves no command.
      return
    }

    // Its own pass has the commands for all but what would be its last request.
    excess = longest - room_left(merged.length, longest)
    length = min(excess, spare[pass].bytes)
    at = parts.partition_point(part => part.pass < pass)
    if not (parts.get(at) is some(part) and part.pass == pass) {
      parts.insert(at, Part { ..merged, pass, length: 0, lead: 0 })
    }

    before = parts[at].commands(longest)
    parts[at].length += length
    spare[pass].commands -= parts[at].commands(longest) - before
    spare[pass].bytes -= length
    parts[0].length -= length
    if length == excess { parts[0].lead = 0 }
    if parts[0].length == 0 { _ = parts.remove(0) }
  }
}
