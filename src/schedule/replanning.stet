// What running `plan` before each pass would fetch if every request arrived, and a schedule that
// fetches at least as much.
//
// Those plans aren't a schedule as they stand. One may ask again for bytes that an earlier one
// fetched, or merge gaps while a later pass is idle. So their ranges only serve as shares for a
// layout, which keeps a schedule's rules and never gets less far along a run than they do.
import /src/plan/planner
import /src/ranges { Offset, Ranges, Span }
import /src/resend/division
import /src/resend/gaps { Gap }
import /src/resend/needs { Need }
import /src/resend/sizes { Longest }
import ./layout { Layout, Share }
import ./runs { runs_of }
import ./schedule { Request, Schedule }

// A range of one pass's plan, which begins in this gap.
data Planned { pass: Size, gap: Size, span: Span }

// `deferred` is how many missing bytes no plan or sent request asks for.
pub type Plans { planned: List<Planned>, pub readonly deferred: Int }

// The gaps from `first` up to `end`: those of one file that no sent request comes between.
data Stretch { first: Size, end: Size }

// In the manifest's order, by which a plan settles ties.
fn stretches_of(gaps: [Gap]) -> List<Stretch> {
  var stretches = List<Stretch>()
  for i, gap in gaps {
    if not gap.can_merge { stretches.push(Stretch { first: i, end: i }) }
    stretches[stretches.size - 1].end += 1
  }

  stretches.sorted_by(stretch => gaps[stretch.first].file)
}

// Returns the plans if they defer fewer bytes than `to_beat`. Each takes a while to make, so this
// gives up as soon as they can't.
pub fn Plans.beating(to_beat: Int, sent: Schedule, gaps: [Gap], longest: Longest) -> Plans? {
  // Each stretch is planned as a file of its own, so that nothing is merged across a sent request.
  stretches = stretches_of(gaps)
  var needs = stretches.map(stretch => {
    own = gaps[stretch.first..stretch.end]
    Need { ..sent.needs[own[0].file], missing: Ranges.of(own.map(gap => gap.span)) }
  })

  var planned = List<Planned>(), deferred = sent.deferred_bytes()
  for pass, budget in sent.spare {
    at = sent.passes[pass].at
    aboard = needs.sum(need => if need.is_overwritten(at) { 0 } else { need.missing.byte_count() })
    room = sent.spare[pass..].sum(left => left.usable_bytes(longest))
    if deferred - min(i128(aboard), room) >= to_beat { return none }

    chosen = planner.make_plan(needs, budget, at, longest)
    for i, file in chosen.files {
      Stretch { first, end } = stretches[i]
      for span in file.requested.spans {
        gap = first + gaps[first..end].partition_point(each => each.span.end <= span.start)
        planned.push(Planned { pass, gap, span })
      }

      deferred -= file.need.missing.byte_count() - file.deferred.byte_count()
      needs[i].missing = file.deferred  // allow(slow-guard): it costs far less than the plan did
    }
  }

  if deferred < to_beat { Plans { planned, deferred } } else { none }
}

// The requests aren't divided yet.
pub fn Plans.laid_out(self, sent: Schedule, gaps: [Gap], longest: Longest) -> List<Request> {
  var crossed = List.filled(gaps.size, false)
  for range in @planned {
    for i in range.gap + 1..gaps.size {
      if not gaps[i].can_merge or gaps[i].span.start >= range.span.end { break }
      crossed[i] = true
    }
  }

  // Each pass's part of a run is divided from its own start, so the limit can't end a run here.
  runs = runs_of(gaps, crossed, division.no_limit)
  var run_of = List.filled(gaps.size, Size(0))
  for i, run in runs { run_of[run.first..run.end].fill(i) }

  var shares = List.filled(sent.passes.size, List<Share>())
  for range in @planned {
    shares[range.pass].push(Share { run: run_of[range.gap], length: range.span.length() })
  }

  Layout.of(gaps, runs, sent.spare, shares, longest).requests(gaps)
}
