// Turns a proposal for sharing the runs among the passes into requests.
//
// The passes are filled in time order, and each run is fetched from its start. Whatever was
// proposed, a pass only has both commands and bytes to spare if nothing that it reaches is left.
import ./plan { Budget }
import ./ranges { Offset, Span }
import ./runs { Gap, Run }
import ./schedule { Request }

// Some bytes of a run, bridges included, that one command is to fetch.
pub data Share { run: Size, length: Offset }

// The bytes of a gap that one pass fetches. If it's merged, it continues the gap before's request.
data Part { gap: Size, pass: Size, length: Offset, is_merged: Bool }

// `gap` is the run's first that isn't fetched in full, and `part` is the latest part of that gap.
data Progress { gap: Size, part: Size? }

pub type Layout {
  left: List<Offset>,   // how much of each gap's end is deferred
  spare: List<Budget>,  // for each pass
  parts: List<Part>,
  progress: List<Progress>,  // for each run
}

// The most urgent runs come first. `shares` has a list for each pass, within its budget.
pub fn Layout.of(gaps: [Gap], runs: [Run], budgets: [Budget], shares: [List<Share>]) -> Layout {
  var layout = Layout {
    left: gaps.map(gap => gap.span.length()),
    spare: budgets,
    parts: [],
    progress: runs.map(run => Progress { gap: run.first, part: none }),
  }

  var next = 0
  for pass in 0..budgets.size {
    // The width of each bridge that this pass crosses, and the part that follows it.
    var merges = Heap<(Offset, Size)>()
    for share in shares[pass] { layout.fetch(gaps, runs, share, pass, edit merges) }

    // A spare command fetches the most urgent run that's left, or else undoes the widest merge.
    while layout.spare[pass].commands > 0 {
      while runs.get(next) is some(run)
          and (run.reach <= pass or layout.progress[next].gap == run.end) {
        next += 1
      }

      bytes = layout.spare[pass].bytes
      if bytes > 0 and next < runs.size {
        layout.fetch(gaps, runs, Share { run: next, length: bytes }, pass, edit merges)
      } else {
        (width, part) = merges.pop((a, b) => a > b) else break
        layout.parts[part].is_merged = false
        layout.spare[pass].commands -= 1
        layout.spare[pass].bytes += width
      }
    }
  }

  layout
}

// Requests the next bytes of the run, up to the last missing one that the share has room for.
fn Layout.fetch(
  edit self,
  gaps: [Gap],
  runs: [Run],
  share: Share,
  pass: Size,
  edit merges: Heap<(Offset, Size)>,
) {
  edit progress = @progress[share.run]
  edit spare = @spare[pass]
  var room = share.length
  first = progress.gap
  for gap in first..runs[share.run].end {
    bridge = if gap == first { 0 } else { gaps[gap].bridge_width() }
    if room <= bridge { break }
    length = min(@left[gap], room - bridge)
    room -= bridge + length
    spare.bytes -= bridge + length
    @left[gap] -= length

    if progress.part is some(part) and @parts[part].pass == pass {
      @parts[part].length += length
    } else {
      if gap == first {
        spare.commands -= 1
      } else {
        merges.push((bridge, @parts.size), (a, b) => a > b)
      }

      progress.part = @parts.size
      @parts.push(Part { gap, pass, length, is_merged: gap > first })
    }

    if @left[gap] == 0 { progress = Progress { gap: gap + 1, part: none } }
  }
}

// Lower is better. The fields are compared in order.
pub data Cost {
  sooner_deferred: Int,  // the bytes deferred of all but the least urgent gaps
  deferred: Int,
  merged: Int,         // the bytes of bridges, which are sent though we have them
  waiting: List<Int>,  // for each pass, the bytes that only come after it
}

pub Cost is Ordered

pub fn Layout.cost(self, gaps: [Gap]) -> Cost {
  var fetched = List.filled(@spare.size, 0), merged = 0
  for part in @parts {
    fetched[part.pass] += part.length
    if part.is_merged { merged += gaps[part.gap].bridge_width() }
  }

  sooner_count = gaps.partition_point(gap => gap.urgency < gaps[gaps.size - 1].urgency)
  Cost {
    sooner_deferred: @left[..sooner_count].sum(),
    deferred: @left.sum(),
    merged,
    waiting: List.filled_by(fetched.size, pass => fetched[pass + 1..].sum()),
  }
}

pub fn Layout.requests(self, gaps: [Gap]) -> List<Request> {
  var by_gap = List.filled(gaps.size, List<Part>()), spare = copy @spare
  for part in @parts { by_gap[part.gap].push(part) }
  for i, gap in reverse gaps { unmerge(gap, edit by_gap[i], edit spare) }

  var requests = List<Request>()
  for i, gap in gaps {
    var start = gap.span.start
    for part in by_gap[i] {
      span = Span { start, end: start + part.length }
      if part.is_merged {
        requests[requests.size - 1].span.end = span.end
      } else {
        requests.push(Request { pass: part.pass, file: gap.file, span, is_sent: false })
      }

      start = span.end
    }
  }

  requests
}

// A gap may only stay merged if every pass that reaches it is spent, so this moves its merged part
// to those that aren't. They're all later than that part's own pass, which has no command to spare.
// The gaps after this one have had their turn, so the part is the end of its request.
fn unmerge(gap: Gap, edit parts: List<Part>, edit spare: List<Budget>) {
  for pass in 0..gap.reach {
    if not (parts.first() is some(first) and first.is_merged) { return }
    if spare[pass].is_spent() { continue }

    merged = parts[0]
    length = min(merged.length, spare[pass].bytes)
    at = parts.partition_point(part => part.pass < pass)
    if not (parts.get(at) is some(part) and part.pass == pass) {
      parts.insert(at, Part { ..merged, pass, length: 0, is_merged: false })
      spare[pass].commands -= 1
    }

    parts[at].length += length
    spare[pass].bytes -= length
    parts[0].length -= length
    if parts[0].length == 0 { _ = parts.remove(0) }
  }
}
