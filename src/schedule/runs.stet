// What's left for a schedule to fetch, in order of urgency.
import /src/ranges { Offset, Ranges, Span }
import /src/resend/division { can_cross }
import /src/resend/gaps { Gap, bridge_width }
import /src/resend/sizes { Longest }
import ./schedule { Schedule, bytes_by_file }

// Returns the gaps that some pass reaches and no sent request covers, by overwrite time, then by
// file and then by offset.
pub fn unsent_gaps(sent: Schedule) -> List<Gap> {
  asked = bytes_by_file(sent.requests, sent.needs.size)
  var gaps = List<Gap>()
  for file in sent.files_by_overwrite() {
    need = sent.needs[file]
    reach = sent.reach(file)
    if reach == 0 { continue }

    // Files are equal if they're first missed by the same pass.
    deadline = if sent.passes.get(reach) is some(missed) {
      missed.at.micros()
    } else {
      need.deadline()
    }

    unasked = Ranges.below(need.size).minus(asked[file])
    spans = sent.deferred[file].spans
    for i, span in spans {
      can_merge = i > 0 and unasked.contains(Span { start: spans[i - 1].end, end: span.start })
      gaps.push(Gap { file, span, deadline, reach, can_merge })
    }
  }

  gaps
}

// The gaps from `first` up to `end`, which could be requested as one range. `length` counts the
// bridges between them, and `missing` doesn't. Unlike a PlanRun, it always has whole gaps, since
// several passes may each fetch a share of it.
pub data ScheduleRun {
  first: Size,
  end: Size,
  reach: Size,
  deadline: Int,
  length: Offset,
  missing: Offset,
}

// About how many missing bytes a request of this length would fetch.
pub fn ScheduleRun.worth(self, length: Offset) -> Int { division.worth(length, @length, @missing) }

// Returns the most urgent runs first, and between equals those with the most missing in a request.
pub fn runs_of(gaps: [Gap], crossed: [Bool], longest: Longest) -> List<ScheduleRun> {
  var runs = runs_in_place(gaps, crossed, longest)
  runs.sort_by_int(run => -run.missing)
  if runs.any(run => run.length > longest) { runs.sort_by_int(run => -run.worth(longest)) }
  runs.sort_by_int(run => run.deadline)
  runs
}

// `crossed` says whether to merge each gap with the one before, if their bridge is inside a
// request.
pub fn runs_in_place(gaps: [Gap], crossed: [Bool], longest: Longest) -> List<ScheduleRun> {
  var runs = List<ScheduleRun>()
  for i, gap in gaps {
    length = gap.span.length()
    if crossed[i] and can_cross(runs[runs.size - 1].length, bridge_width(gaps, i), longest) {
      edit run = runs[runs.size - 1]
      run.end += 1
      run.length += bridge_width(gaps, i) + length
      run.missing += length
    } else {
      runs.push(ScheduleRun {
        first: i,
        end: i + 1,
        reach: gap.reach,
        deadline: gap.deadline,
        length,
        missing: length,
      })
    }
  }

  runs
}
