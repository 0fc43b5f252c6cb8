// The program's output.
import printf
import time
import unicode
import ./plan/plan { FilePlan, Plan }
import ./ranges { Ranges, Span }
import ./resend/budget { Budget }
import ./resend/needs { Need, Reason }
import ./schedule/schedule { Request, Schedule, bytes_by_file }
import ./sheet { Sheet, reads_as }
import ./survey/byte_map { Region, State, bytes_in_state }

pub data FileMap { file: Text, regions: List<Region> }

pub spec fn map_rows(maps: [FileMap]) -> List<List<Text>> {
  [["file", "offset", "length", "state"]] + maps.flat_map(map => region_rows(map.file, map.regions))
}

spec fn region_rows(file: Str, regions: [Region]) -> List<List<Text>> {
  regions.map(region => [
    file,
    "{region.span.start}",
    "{region.span.end - region.span.start}",
    region.state.name,
  ])
}

// A row for each region of each file.
pub fn map_csv(maps: [FileMap]) -> Text {
  claim reads_as(result, map_rows(maps))

  var out = Sheet.new()
  out.add(["file", "offset", "length", "state"])
  for done, map in maps {
    invariant out.rows == map_rows(maps[..done])

    add_regions(edit out, map)
  }

  out.finish()
}

fn add_regions(edit out: Sheet, map: FileMap) {
  claim out.rows == old out.rows + region_rows(map.file, map.regions)

  for region in map.regions {
    out.add([map.file, "{region.span.start}", "{region.span.length()}", region.state.name])
  }
}

// A table for people, of how many bytes of each file are in each state.
pub fn survey_table(maps: [FileMap]) -> Text {
  rows = survey_rows(maps)
  alignments = List.filled_by(rows[0].size, column => {
    if column == 0 { unicode.Align.left } else { unicode.Align.right }
  })

  unicode.format_table(rows, alignments)
}

// A header, a row for each file, and a row of totals.
fn survey_rows(maps: [FileMap]) -> List<List<Text>> {
  claim result.size == maps.size + 2
  claim every state: State { result[0].get(2 + Int(state)) == state.name }
  claim every i, map in maps {
    every state: State {
      shows(result[i + 1], state, bytes_in_state(map.regions, state))
    }
  }

  claim every state: State {
    shows(result[maps.size + 1], state, maps.sum(map => bytes_in_state(map.regions, state)))
  }

  header: List<Text> = ["file", "arrived"]
  var rows: List<List<Text>> = [header + State.all.map(state => "{state.name}")]
  var totals = List.filled(State.all.size, 0)
  for done, map in maps {
    invariant rows.size == done + 1 and totals.size == State.all.size
    invariant every i in 0..done {
      every state: State {
        shows(rows[i + 1], state, bytes_in_state(maps[i].regions, state))
      }
    }

    invariant every state: State {
      totals[Int(state)] == maps[..done].sum(each => bytes_in_state(each.regions, state))
    }

    counts = byte_counts(map.regions)
    totals = List.filled_by(totals.size, i => totals[i] + counts[i])
    rows.push(survey_row(map.file, counts))
  }

  rows.push(survey_row("(all files)", totals))
  rows
}

// The row has this count in the state's column.
spec fn shows(row: [Text], state: State, count: Int) -> Bool {
  row.get(2 + Int(state)) is some(cell) and cell == decimal_with_commas(count)
}

// Returns the number of bytes in each state.
fn byte_counts(regions: [Region]) -> List<Int> {
  claim result.size == State.all.size
  claim every state: State { result[Int(state)] == bytes_in_state(regions, state) }

  var counts = List.filled(State.all.size, 0)
  for region in regions { counts[Int(region.state)] += region.span.length() }

  counts
}

fn survey_row(name: Str, counts: [Int]) -> List<Text> {
  require counts.size == State.all.size
  claim every state: State { shows(result, state, counts[Int(state)]) }

  arrived = State.all.filter(state => state.has_arrived).sum(state => counts[Int(state)])
  row: List<Text> = [printf.replace_control_chars(name), percentage(arrived, counts.sum())]
  row + counts.map(count => count.with_commas())
}

// This rounds down, so that 100.0% means that no byte is missing.
fn percentage(part: Int, whole: Int) -> Text {
  if part == whole { return "100.0%" }
  tenths = part.mul_div(1000, whole, :down) else panic("a part is less than its whole")
  "{tenths / 10}.{tenths % 10}%"
}

expect percentage(0, 0) == "100.0%" and percentage(0, 5) == "0.0%" and percentage(2, 3) == "66.6%"
expect percentage((1 << 62) - 1, 1 << 62) == "99.9%"

// The requests of these files, and then their deferred ranges.
pub spec fn plan_rows(files: [FilePlan], resend_at: Moment) -> List<List<Text>> {
  [["action", "file", "offset", "length", "overwritten_at", "reason"]]
    + files.flat_map(file => span_rows("request", none, file.need, file.requests, ""))
    + files.flat_map(file => defer_rows(file, resend_at))
}

spec fn defer_rows(file: FilePlan, resend_at: Moment) -> List<List<Text>> {
  is_overwritten = file.need.overwritten_at is some(moment) and moment <= resend_at
  reason = if is_overwritten { "overwritten" } else { "budget" }
  span_rows("defer", none, file.need, file.deferred.spans, reason)
}

// The requests and then the deferred ranges, each with the most urgent first.
pub fn plan_csv(plan: Plan, resend_at: Moment) -> Text {
  claim reads_as(result, plan_rows(plan.by_urgency(), resend_at))

  var out = Sheet.new()
  out.add(["action", "file", "offset", "length", "overwritten_at", "reason"])
  files = plan.by_urgency()
  spec header = out.rows
  for done, file in files {
    invariant out.rows
      == header
        + files[..done].flat_map(each => span_rows("request", none, each.need, each.requests, ""))

    add_spans(edit out, "request", none, file.need, file.requests, none)
  }

  spec requests = out.rows
  for done, file in files {
    invariant out.rows == requests + files[..done].flat_map(each => defer_rows(each, resend_at))

    add_spans(edit out, "defer", none, file.need, file.deferred.spans, file.reason(resend_at))
  }

  out.finish()
}

pub fn plan_summary(plan: Plan, resend_at: Moment) -> Text {
  var commands = 0, bytes = 0, totals = Totals {}
  for file in plan.files {
    commands += file.requests.size
    bytes += file.requested.byte_count()
    totals.add(file.need, 0, file.deferred, file.reason(resend_at))
  }

  "{usage(commands, bytes, plan.budget)}\n{totals.line(is_schedule: false)}"
}

// These requests, and then the deferred ranges of these files.
pub spec fn schedule_rows(
  schedule: Schedule,
  requests: [Request],
  files: [Size],
) -> List<List<Text>> {
  [["action", "pass", "file", "offset", "length", "overwritten_at", "reason"]]
    + requests.flat_map(request => request_rows(schedule, request))
    + files.flat_map(file => deferred_rows(schedule, file))
}

spec fn request_rows(schedule: Schedule, request: Request) -> List<List<Text>> {
  pass = schedule.passes.get(request.pass) else return []
  need = schedule.needs.get(request.file) else return []
  span_rows(if request.is_sent { "sent" } else { "request" }, pass.name, need, [request.span], "")
}

spec fn deferred_rows(schedule: Schedule, file: Size) -> List<List<Text>> {
  need = schedule.needs.get(file) else return []
  span_rows("defer", "", need, schedule.deferred[file].spans, schedule.reason_for(file).name)
}

// The requests, pass by pass, and then the deferred ranges.
pub fn schedule_csv(schedule: Schedule) -> Text {
  claim reads_as(
    result,
    schedule_rows(schedule, schedule.requests_by_pass(), schedule.files_by_overwrite()),
  )

  var out = Sheet.new()
  out.add(["action", "pass", "file", "offset", "length", "overwritten_at", "reason"])
  requests = schedule.requests_by_pass()
  spec header = out.rows
  for done, request in requests {
    invariant out.rows == header + requests[..done].flat_map(each => request_rows(schedule, each))

    action = if request.is_sent { "sent" } else { "request" }
    pass = schedule.passes[request.pass].name
    add_spans(edit out, action, pass, schedule.needs[request.file], [request.span], none)
  }

  files = schedule.files_by_overwrite()
  spec asked = out.rows
  for done, file in files {
    invariant out.rows == asked + files[..done].flat_map(each => deferred_rows(schedule, each))

    spans = schedule.deferred[file].spans
    add_spans(edit out, "defer", "", schedule.needs[file], spans, schedule.reason_for(file))
  }

  out.finish()
}

pub fn schedule_summary(schedule: Schedule) -> Text {
  var summary = ""
  for i, pass in schedule.passes {
    spare = schedule.spare[i]
    used =
      usage(pass.budget.commands - spare.commands, pass.budget.bytes - spare.bytes, pass.budget)
    summary.add("{printf.replace_control_chars(pass.name)}: {used}\n")
  }

  sent_for = bytes_by_file(schedule.requests.filter(each => each.is_sent), schedule.needs.size)
  var totals = Totals {}
  for file, need in schedule.needs {
    sent = need.missing.intersection(sent_for[file]).byte_count()
    totals.add(need, sent, schedule.deferred[file], schedule.reason_for(file))
  }

  summary + totals.line(is_schedule: true)
}

spec fn span_rows(
  action: Str,
  pass: Str?,
  need: Need,
  spans: [Span],
  reason: Str,
) -> List<List<Text>> {
  spans.map(span => {
    start: List<Text> = if pass is some(name) { [action, name] } else { [action] }
    start + [
      need.file,
      "{span.start}",
      "{span.end - span.start}",
      time_cell(need.overwritten_at),
      reason,
    ]
  })
}

// Adds a row of a plan or a schedule for each span. `pass` is none for a plan, which has no such
// column.
fn add_spans(edit out: Sheet, action: Str, pass: Str?, need: Need, spans: [Span], reason: Reason?) {
  claim out.rows == old out.rows + span_rows(action, pass, need, spans, reason?.name else "")

  overwritten_at = time_cell(need.overwritten_at)
  why = reason?.name else ""
  for done, span in spans {
    invariant out.rows == old out.rows + span_rows(action, pass, need, spans[..done], why)

    (offset, length) = ("{span.start}", "{span.length()}")
    if pass is some(name) {
      out.add([action, name, need.file, offset, length, overwritten_at, why])
    } else {
      out.add([action, need.file, offset, length, overwritten_at, why])
    }
  }
}

fn time_cell(moment: Moment?) -> Text {
  if moment is some(known) { "{time.Timestamp.of(known)}" } else { "" }
}

// What becomes of the missing bytes.
data Totals {
  sent: Int = 0,
  requested: Int = 0,
  over_budget: Int = 0,
  lost: Int = 0,
  overwritten: Int = 0,
}

// Counts one file. Whatever it lacks that isn't sent or deferred is requested.
fn Totals.add(edit self, need: Need, sent: Int, deferred: Ranges, reason: Reason) {
  waiting = deferred.byte_count()
  @sent += sent
  @requested += need.missing.byte_count() - sent - waiting
  match reason {
    :budget => @over_budget += waiting
    :lost => @lost += waiting
    :overwritten => @overwritten += waiting
  }
}

// Only a schedule has sent or lost bytes.
fn Totals.line(self, is_schedule: Bool) -> Text {
  var line = "Missing bytes: "
  if is_schedule { line.add("{@sent.with_commas()} sent, ") }
  line.add("{@requested.with_commas()} requested, {@over_budget.with_commas()} over budget, ")
  if is_schedule { line.add("{@lost.with_commas()} lost, ") }
  line + "{@overwritten.with_commas()} overwritten aboard."
}

fn usage(commands: Int, bytes: Int, budget: Budget) -> Text {
  "Commands: {commands.with_commas()} of {budget.commands.with_commas()}. "
    + "Bytes: {bytes.with_commas()} of {budget.bytes.with_commas()}."
}
