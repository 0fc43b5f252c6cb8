// What's left for a schedule to fetch, in order of urgency.
//
// As in the planner, a bridge is the data that we already have between two gaps of a file, and is
// named by the gap that follows it. Crossing it merges the gaps into one run.
import ./division { Longest, can_cross }
import ./ranges { Offset, Ranges, Span }
import ./schedule { Schedule, bytes_by_file }

// A missing range that hasn't been sent for.
pub data Gap {
  file: Size,
  span: Span,
  reach: Size,      // how many passes reach the file, from the first
  urgency: Int,     // lower is more urgent
  bridge: Offset?,  // its width, or none if this gap can't be merged with the one before
}

// Returns the gaps that some pass reaches, by overwrite time, then by file and then by offset.
pub fn gaps_of(sent: Schedule) -> List<Gap> {
  asked = bytes_by_file(sent.requests, sent.needs.size)
  var gaps = List<Gap>()
  for file in sent.files_by_overwrite() {
    need = sent.needs[file]
    reach = sent.reach(file)
    if reach == 0 { continue }

    // Files are equal if they're first missed by the same pass.
    urgency = if sent.passes.get(reach) is some(missed) {
      missed.at.micros()
    } else {
      need.deadline()
    }

    unasked = Ranges.below(need.size).minus(asked[file])
    spans = sent.deferred[file].spans
    for i, span in spans {
      can_merge = i > 0 and unasked.contains(Span { start: spans[i - 1].end, end: span.start })
      bridge: Offset? = if can_merge { span.start - spans[i - 1].end } else { none }
      gaps.push(Gap { file, span, reach, urgency, bridge })
    }
  }

  gaps
}

pub fn Gap.bridge_width(self) -> Offset { @bridge else panic("only a bridge is crossed") }

// The gaps from `first` up to `end`, which could be requested as one range. `length` counts the
// bridges between them, and `missing` doesn't.
pub data Run { first: Size, end: Size, reach: Size, urgency: Int, length: Offset, missing: Offset }

// About how many missing bytes a request of this length would fetch.
pub fn Run.worth(self, length: Offset) -> Int { division.worth(length, @length, @missing) }

// Returns the most urgent runs first, and between equals those with the most missing in a request.
pub fn runs_of(gaps: [Gap], crossed: [Bool], longest: Longest) -> List<Run> {
  var runs = runs_in_place(gaps, crossed, longest)
  runs.sort_by_int(run => -run.missing)
  if runs.any(run => run.length > longest) { runs.sort_by_int(run => -run.worth(longest)) }
  runs.sort_by_int(run => run.urgency)
  runs
}

// `crossed` says whether to merge each gap with the one before, if their bridge is inside a
// request.
pub fn runs_in_place(gaps: [Gap], crossed: [Bool], longest: Longest) -> List<Run> {
  var runs = List<Run>()
  for i, gap in gaps {
    length = gap.span.length()
    if crossed[i] and can_cross(runs[runs.size - 1].length, gap.bridge_width(), longest) {
      edit run = runs[runs.size - 1]
      run.end += 1
      run.length += gap.bridge_width() + length
      run.missing += length
    } else {
      runs.push(Run {
        first: i,
        end: i + 1,
        reach: gap.reach,
        urgency: gap.urgency,
        length,
        missing: length,
      })
    }
  }

  runs
}
