// The program's output.
import csv
import printf
import time
import unicode
import ./byte_map { Region, State, bytes_in_state }
import ./plan { Need, Plan }
import ./ranges { Span }

pub data FileMap { file: Text, regions: List<Region> }

pub fn map_csv(maps: [FileMap]) -> Text {
  var out = csv.Writer.for_programs(',', line_ending: :lf)
  out.write_row(["file", "offset", "length", "state"])
  for map in maps {
    for region in map.regions {
      out.write_row([map.file, "{region.span.start}", "{region.span.length()}", region.state.name])
    }
  }

  out.take_text()
}

// A table for people, of how many bytes of each file are in each state.
pub fn survey_table(maps: [FileMap]) -> Text {
  rows = survey_rows(maps)
  alignments = List.filled_by(rows[0].size, column => {
    if column == 0 { unicode.Align.left } else { unicode.Align.right }
  })

  unicode.format_table(rows, alignments)
}

// A header, a row for each file, and a row of totals.
fn survey_rows(maps: [FileMap]) -> List<List<Text>> {
  claim result.size == maps.size + 2
  claim every state: State { result[0].get(2 + Int(state)) == state.name }
  claim every i, map in maps {
    every state: State {
      shows(result[i + 1], state, bytes_in_state(map.regions, state))
    }
  }

  claim every state: State {
    shows(result[maps.size + 1], state, maps.sum(map => bytes_in_state(map.regions, state)))
  }

  header: List<Text> = ["file", "arrived"]
  var rows: List<List<Text>> = [header + State.all.map(state => "{state.name}")]
  var totals = List.filled(State.all.size, 0)
  for done, map in maps {
    invariant rows.size == done + 1 and totals.size == State.all.size
    invariant every state: State { rows[0].get(2 + Int(state)) == state.name }
    invariant every i in 0..done {
      every state: State {
        shows(rows[i + 1], state, bytes_in_state(maps[i].regions, state))
      }
    }

    invariant every state: State {
      totals[Int(state)] == maps[..done].sum(each => bytes_in_state(each.regions, state))
    }

    counts = byte_counts(map.regions)
    totals = List.filled_by(totals.size, i => totals[i] + counts[i])
    rows.push(survey_row(map.file, counts))
  }

  rows.push(survey_row("(all files)", totals))
  rows
}

// The row has this count in the state's column.
spec fn shows(row: [Text], state: State, count: Int) -> Bool {
  row.get(2 + Int(state)) is some(cell) and cell == decimal_with_commas(count)
}

// Returns the number of bytes in each state.
fn byte_counts(regions: [Region]) -> List<Int> {
  claim result.size == State.all.size
  claim every state: State { result[Int(state)] == bytes_in_state(regions, state) }

  var counts = List.filled(State.all.size, 0)
  for done, region in regions {
    invariant counts.size == State.all.size
    invariant every state: State { counts[Int(state)] == bytes_in_state(regions[..done], state) }

    counts[Int(region.state)] += region.span.length()
  }

  counts
}

fn survey_row(name: Str, counts: [Int]) -> List<Text> {
  require counts.size == State.all.size
  claim every state: State { shows(result, state, counts[Int(state)]) }

  arrived = State.all.filter(state => state.has_arrived).sum(state => counts[Int(state)])
  row: List<Text> = [printf.replace_control_chars(name), percentage(arrived, counts.sum())]
  row + counts.map(count => count.with_commas())
}

// This rounds down, so that 100.0% means that no byte is missing.
fn percentage(part: Int, whole: Int) -> Text {
  if part == whole { return "100.0%" }
  tenths = part.mul_div(1000, whole, :down) else panic("a part is less than its whole")
  "{tenths / 10}.{tenths % 10}%"
}

expect percentage(0, 0) == "100.0%" and percentage(0, 5) == "0.0%" and percentage(2, 3) == "66.6%"
expect percentage((1 << 62) - 1, 1 << 62) == "99.9%"

// The requests and then the deferred ranges, each with the most urgent first.
pub fn plan_csv(plan: Plan, resend_at: Moment) -> Text {
  var out = csv.Writer.for_programs(',', line_ending: :lf)
  out.write_row(["action", "file", "offset", "length", "overwritten_at", "reason"])
  files = plan.files.sorted_by(file => file.need.deadline())
  for file in files {
    for span in file.requests.spans { out.write_row(plan_row("request", file.need, span, "")) }
  }

  for file in files {
    reason = if file.need.is_overwritten(resend_at) { "overwritten" } else { "budget" }
    for span in file.deferred.spans { out.write_row(plan_row("defer", file.need, span, reason)) }
  }

  out.take_text()
}

fn plan_row(action: Str, need: Need, span: Span, reason: Str) -> List<Text> {
  overwritten_at: Text = if need.overwritten_at is some(moment) {
    "{time.Timestamp.of(moment)}"
  } else {
    ""
  }

  [action, need.file, "{span.start}", "{span.length()}", overwritten_at, reason]
}

pub fn plan_summary(plan: Plan, resend_at: Moment) -> Text {
  var commands = 0, bytes = 0, missing = 0, waiting = 0, overwritten = 0
  for file in plan.files {
    commands += file.requests.spans.size
    bytes += file.requests.byte_count()
    missing += file.need.missing.byte_count()
    deferred = file.deferred.byte_count()
    if file.need.is_overwritten(resend_at) { overwritten += deferred } else { waiting += deferred }
  }

  requested = missing - waiting - overwritten
  budget = plan.budget
  "Commands: {commands.with_commas()} of {budget.commands.with_commas()}. "
    + "Bytes: {bytes.with_commas()} of {budget.bytes.with_commas()}.\n"
    + "Missing bytes: {requested.with_commas()} requested, {waiting.with_commas()} over budget, "
    + "{overwritten.with_commas()} overwritten aboard."
}
