// What `survey`, `map` and `plan` should print, worked out a byte at a time from README.md and
// NOTES.md. It shares no code with the program.
import crc
import csv
import server/scenarios { CommandResult, write_file }
import /src/samples { SmallSpan, world_size }

pub table Overwrite | time: Str {
  past              | "2100-01-01T00:00:00Z"
  soon              | "2100-01-01T00:00:01Z"
  later             | "9999-12-31T23:59:59Z"
  unscheduled       | ""
}

pub type Logging = unlogged | plain | with_checksum
pub data Delivery { piece: SmallSpan, is_zeros: Bool, is_written: Bool, logging: Logging }
pub data ModelFile { overwrite: Overwrite, deliveries: List<Delivery> }
pub type Commands = Int where 0 <= it <= 8
pub type Bytes = Int where 0 <= it <= 120
pub type SmallLimit = Int where 1 <= it <= 48

// The last has every character that CSV has to quote.
pub const names: List<Text> = ["image", "day1/radar", `a,"b`]

fn Delivery.has(self, at: Int) -> Bool { @piece.start <= at < @piece.span().end }

fn Delivery.bytes(self) -> List<u8> {
  List.filled_by(@piece.length, i => if @is_zeros { 0 } else { u8(1 + @piece.start + i) })
}

// As in the FakeExtents of main.fakes.
fn is_hole(at: Int) -> Bool { 8 <= at < 16 }

// What's written into the hole is lost.
fn ModelFile.contents(self) -> List<u8> {
  var contents = List<u8>()
  for delivery in @deliveries.filter(each => each.is_written) {
    contents.grow_to(delivery.piece.span().end, 0)
    for i, byte in delivery.bytes() {
      if not is_hole(delivery.piece.start + i) { contents[delivery.piece.start + i] = byte }
    }
  }

  contents
}

// A byte's state, if zeros weren't told from other data.
fn ModelFile.plain_state(self, contents: [u8], at: Int) -> Text {
  logged = @deliveries.filter(each => each.logging is not :unlogged and each.has(at))
  whole = logged.filter(each => each.piece.span().end <= contents.size)
  checked = whole.filter(each => each.logging is :with_checksum)
  if checked.any(each => contents[each.piece.start..each.piece.span().end] == each.bytes()) {
    return "received"
  }

  if not checked.is_empty() { return "damaged" }
  if whole.any(each => each.piece.span().end <= 8 or each.piece.start >= 16) { return "received" }
  if not logged.is_empty() { return "disputed" }
  if at >= contents.size or is_hole(at) { "hole" } else { "unlogged" }
}

// These files are too short for a run of 512 zeros, so only a whole stretch of them counts.
pub fn ModelFile.states(self) -> List<Text> {
  contents = @contents()
  plain = List.filled_by(world_size, at => @plain_state(contents, at))
  List.filled_by(world_size, at => {
    if plain[at] != "received" and plain[at] != "unlogged" { return plain[at] }
    if is_hole(at) { return "zeros" }

    var start = at, end = at
    while start > 0 and plain[start - 1] == plain[at] and not is_hole(start - 1) { start -= 1 }
    while end < contents.size and plain[end] == plain[at] and not is_hole(end) { end += 1 }
    if contents[start..end].any(byte => byte != 0) { return plain[at] }
    if plain[at] == "received" { "zeros" } else { "unfilled" }
  })
}

fn has_arrived(state: Str) -> Bool { state == "received" or state == "zeros" }

// The receipts go to two logs by turns.
pub fn write_inputs(files: [ModelFile]) {
  var manifest = "file,size,overwritten_at\n"
  header: Text = "file,offset,length,crc32\n"
  var logs = List.filled(2, header)
  write_file("data/unlisted", "")
  for n, file in files {
    csv.add_exact_row(edit manifest, [names[n], "{world_size}", file.overwrite.time], ',')
    if not file.contents().is_empty() { write_file("data/{names[n]}", file.contents()) }
    for turn, each in file.deliveries.filter(each => each.logging is not :unlogged) {
      digits: Text = if each.logging is :plain { "" } else { crc.crc32(0, each.bytes()).hex(8) }
      row: List<Text> = [names[n], "{each.piece.start}", "{each.piece.length}", digits]
      csv.add_exact_row(edit logs[turn % 2], row, ',')
    }
  }

  write_file("manifest.csv", manifest)
  write_file("a.csv", logs[0])
  write_file("b.csv", logs[1])
}

pub fn expected_map(states: [List<Text>]) -> List<List<Text>> {
  var rows: List<List<Text>> = [["file", "offset", "length", "state"]]
  for n, of_file in states {
    var start = 0
    for end in 1..=world_size {
      if end < world_size and of_file[end] == of_file[start] { continue }
      rows.push([names[n], "{start}", "{end - start}", of_file[start]])
      start = end
    }
  }

  rows
}

// A row of the survey, with one space between its cells.
pub fn expected_counts(name: Str, states: [Text]) -> Text {
  tenths = 1000 * states.count(state => has_arrived(state)) / states.size
  var line = "{name} {tenths / 10}.{tenths % 10}%"
  for column in "received zeros hole unfilled unlogged disputed damaged".words() {
    line.add(" {states.count(state => state == column)}")
  }

  line
}

data ListedRange {
  action: Text,
  file: Text,
  offset: Int,
  length: Int,
  overwritten_at: Text,
  reason: Text,
}

ListedRange is csv.Csv

// Checks a printed plan against each rule in NOTES.md.
pub fn check_plan(
  printed: CommandResult,
  files: [ModelFile],
  states: [List<Text>],
  commands: Commands,
  bytes: Bytes,
  longest: SmallLimit?,
) {
  var listed = List.filled(files.size, List.filled(world_size, false))
  var order = List<(Bool, Int, Int, Int)>(), served = List<Int>(), waiting = List<Int>()
  var used = 0, requested = 0, over_budget = 0, overwritten = 0
  var previous: ListedRange? = none
  for row in csv.decode<ListedRange>(printed.stdout, ',') {
    n = names.find(row.file) else panic("{row.file} isn't in the manifest")
    overwrite = files[n].overwrite
    expect row.overwritten_at == overwrite.time and row.length > 0
    order.push((row.action == "defer", Int(overwrite), n, row.offset))
    for at in row.offset..row.offset + row.length {
      expect not listed[n][at]
      listed[n][at] = true
    }

    missing = states[n][row.offset..row.offset + row.length].count(state => not has_arrived(state))
    if row.action == "request" {
      expect row.reason == "" and overwrite is not :past
      expect row.length <= (longest else world_size)

      // Only a request of exactly the limit is continued by another.
      if previous is some(last)
          and last.file == row.file
          and last.offset + last.length == row.offset {
        expect last.length == longest
      }

      previous = row
      served.push(Int(overwrite))
      used += row.length
      requested += missing
    } else if overwrite is :past {
      expect row.action == "defer" and row.reason == "overwritten" and missing == row.length
      overwritten += missing
    } else {
      expect row.action == "defer" and row.reason == "budget" and missing == row.length
      waiting.push(Int(overwrite))
      over_budget += missing
    }
  }

  for n, of_file in states {
    for at, state in of_file { expect has_arrived(state) or listed[n][at] }
  }

  expect order == order.sorted()
  expect served.size <= commands and used <= bytes
  expect waiting.all(deferred => served.all(sent => sent <= deferred))
  expect waiting.is_empty() or served.size == commands or used == bytes
  expect printed.exit_code == 0
    and printed.stderr.lines() == [
      "Commands: {served.size} of {commands}. Bytes: {used} of {bytes}.",
      "Missing bytes: {requested} requested, {over_budget} over budget, {overwritten} overwritten aboard.",
    ]
}
