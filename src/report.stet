// The program's output.
import csv
import printf
import time
import unicode
import ./byte_map { Region, State }
import ./plan { Need, Plan }
import ./ranges { Span }

pub data FileMap { file: Text, regions: List<Region> }

pub fn map_csv(maps: [FileMap]) -> Text {
  var out = csv.Writer.for_programs(',', line_ending: :lf)
  out.write_row(["file", "offset", "length", "state"])
  for map in maps {
    for region in map.regions {
      out.write_row([map.file, "{region.span.start}", "{region.span.length()}", region.state.name])
    }
  }

  out.take_text()
}

// A table for people, of how many bytes of each file are in each state.
pub fn survey_table(maps: [FileMap]) -> Text {
  header: List<Text> = ["file", "arrived"]
  var rows: List<List<Text>> = [header + State.all.map(state => "{state.name}")]
  var totals = List.filled(State.all.size, 0)
  for map in maps {
    var counts = List.filled(State.all.size, 0)
    for region in map.regions {
      counts[Int(region.state)] += region.span.length()
      totals[Int(region.state)] += region.span.length()
    }

    rows.push(survey_row(map.file, counts))
  }

  rows.push(survey_row("(all files)", totals))
  alignments = List.filled_by(rows[0].size, column => {
    if column == 0 { unicode.Align.left } else { unicode.Align.right }
  })

  unicode.format_table(rows, alignments)
}

// `counts` has the number of bytes in each state.
fn survey_row(name: Str, counts: [Int]) -> List<Text> {
  arrived = State.all.filter(state => state.has_arrived).sum(state => counts[Int(state)])
  var row: List<Text> = [printf.replace_control_chars(name), percentage(arrived, counts.sum())]
  for count in counts { row.push(count.with_commas()) }
  row
}

// This rounds down, so that 100.0% means that no byte is missing.
fn percentage(part: Int, whole: Int) -> Text {
  if part == whole { return "100.0%" }
  tenths = part.mul_div(1000, whole, :down) else panic("a part is less than its whole")
  "{tenths / 10}.{tenths % 10}%"
}

expect percentage(0, 0) == "100.0%" and percentage(0, 5) == "0.0%" and percentage(2, 3) == "66.6%"
expect percentage((1 << 62) - 1, 1 << 62) == "99.9%"

// The requests and then the deferred ranges, each with the most urgent first.
pub fn plan_csv(plan: Plan, resend_at: Moment) -> Text {
  var out = csv.Writer.for_programs(',', line_ending: :lf)
  out.write_row(["action", "file", "offset", "length", "overwritten_at", "reason"])
  files = plan.files.sorted_by(file => file.need.deadline())
  for file in files {
    for span in file.requests.spans { out.write_row(plan_row("request", file.need, span, "")) }
  }

  for file in files {
    reason = if file.need.is_overwritten(resend_at) { "overwritten" } else { "budget" }
    for span in file.deferred.spans { out.write_row(plan_row("defer", file.need, span, reason)) }
  }

  out.take_text()
}

fn plan_row(action: Str, need: Need, span: Span, reason: Str) -> List<Text> {
  overwritten_at: Text = if need.overwritten_at is some(moment) {
    "{time.Timestamp.of(moment)}"
  } else {
    ""
  }

  [action, need.file, "{span.start}", "{span.length()}", overwritten_at, reason]
}

pub fn plan_summary(plan: Plan, resend_at: Moment) -> Text {
  var commands = 0, bytes = 0, missing = 0, waiting = 0, overwritten = 0
  for file in plan.files {
    commands += file.requests.spans.size
    bytes += file.requests.byte_count()
    missing += file.need.missing.byte_count()
    deferred = file.deferred.byte_count()
    if file.need.is_overwritten(resend_at) { overwritten += deferred } else { waiting += deferred }
  }

  requested = missing - waiting - overwritten
  budget = plan.budget
  "Commands: {commands.with_commas()} of {budget.commands.with_commas()}. "
    + "Bytes: {bytes.with_commas()} of {budget.bytes.with_commas()}.\n"
    + "Missing bytes: {requested.with_commas()} requested, {waiting.with_commas()} over budget, "
    + "{overwritten.with_commas()} overwritten aboard."
}
