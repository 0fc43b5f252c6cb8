// Receipt logs, in which the ground station writes a line for each piece that arrives.
import csv
import /src/ranges { Offset, Span }
import ./manifest { Manifest }

// `checksum` is the CRC-32 of the piece, if the station logged one.
pub data Receipt { span: Span, checksum: u32? }

// A line of a log, as the library decodes it.
pub data Row { file: Text, offset: Offset, length: Offset, crc32: Text? }
Row is csv.Csv

pub type Problem =
  | not_utf8
  | no_header
  | report_column(column: Text)
  | misspelled_crc32(column: Text)
  | bad_checksum(line: Size)
  | past_end(line: Size, file: Text, size: Offset)

pub Problem is Shown {
  fn text(self) -> LogLine {
    match self {
      :not_utf8 => "the log isn't UTF-8"
      :no_header => "the first line must name the columns file, offset and length"
      :report_column(column) => "the column {column} belongs to a report, not a log of receipts"
      :misspelled_crc32(column) => "the column {column} must be spelled crc32"
      :bad_checksum(line) => "line {line}: crc32 must be 8 hex digits, or blank"
      :past_end(line, file, size) =>
        "line {line}: the piece ends past the {size} bytes that the manifest gives {file}"
    }
  }
}

// What a log had that wasn't used.
pub data LeftOut {
  unlisted_count: Int,  // receipts for files that aren't in the manifest
  has_unfinished_line: Bool,
  unchecked_columns: List<Text> = [],  // those that seem to hold checksums, other than crc32
}

// The receipts for each product, in the manifest's order. `rows` is all that the logs have said.
pub type Receipts {
  pub readonly manifest: Manifest,
  pub readonly by_product: List<List<Receipt>>,
  pub readonly rows: ProofOnly<List<Row>>,
}
  // Each file has the receipts of the rows that name it, and no others.
  claim @by_product.size == @manifest.products.size
    and every position, product in @manifest.products {
      are_receipts_of(@by_product[position], rows_for(product.file, @rows))
    }

// Some line of a log says that this byte of the file arrived.
pub spec fn Receipts.covers(self, file: Str, at: Int) -> Bool {
  any row in @rows {
    row.file == file and row.offset <= at < row.offset + row.length
  }
}

// A piece of no bytes says nothing.
pub spec fn rows_for(file: Str, rows: [Row]) -> List<Row> {
  rows.filter(row => row.file == file and row.length > 0)
}

pub spec fn are_receipts_of(found: [Receipt], rows: [Row]) -> Bool {
  found.size == rows.size and every i in 0..rows.size { found[i].is_from(rows[i]) }
}

pub spec fn Receipt.is_from(self, row: Row) -> Bool {
  @span.start == row.offset
    and @span.end == row.offset + row.length
    and if row.crc32 is some(digits) {
      digits.size == 8 and @checksum is some(logged) and logged == value_of_digits(digits, 16)
    } else {
      @checksum is none
    }
}

pub fn Receipts.new(take manifest: Manifest) -> Receipts {
  claim identical(result.manifest, manifest) and result.rows.size == 0

  by_product = List.filled(manifest.products.size, List<Receipt>())
  Receipts { manifest, by_product, rows: proof_only([]) }
}

pub fn Receipts.add_log(edit self, log: [u8]) -> LeftOut {
  claim identical(@manifest, old @manifest)

  // Every finished line after the header is added, once and in order.
  claim if succeeds {
    are_decoded(@rows[(old @rows).size..], finished_lines(log)) and (old @rows).is_prefix_of(@rows)
  }

  // The station may be writing the last line right now, and half of a number is still a number.
  finished_size = if log.find_last('\n') is some(newline) { newline + 1 } else { 0 }
  text = log[..finished_size].utf8() else fail Problem.not_utf8
  var left_out = LeftOut { unlisted_count: 0, has_unfinished_line: finished_size < log.size }
  if text.is_empty() { return left_out }

  var rows = csv.named_reader(text, ',')
  check_header(rows.names)
  left_out.unchecked_columns =
    rows.names.filter(name => name != "crc32" and hints_at_checksum(name))

  spec lines = finished_lines(log)
  spec first = @rows.size
  proof csv.table_splits_at_first_record(rows.names, csv.without_bom(text, true), ',')
  while rows.next() {
    invariant csv.table_of(rows.remaining(), ',') == lines[@rows.size - first + 1..]
    invariant every i in first..@rows.size { @rows[i].is_decoded(lines[0], lines[i - first + 1]) }

    row = decode_row(rows)
    if not @add_row(row, rows.line) { left_out.unlisted_count += 1 }
  }

  left_out
}

fn check_header(columns: [Text]) {
  // A saved plan, schedule or map has a log's columns too, but lists bytes that haven't arrived.
  if columns.first_where(name => name == "action" or name == "state") is some(name) {
    fail Problem.report_column(name)
  }

  if not ["file", "offset", "length"].all(name => columns.has(name)) { fail Problem.no_header }

  // Ignoring it like any other column would let damaged pieces pass for received.
  if columns.first_where(name => name != "crc32" and means_crc32(name)) is some(name) {
    fail Problem.misspelled_crc32(name)
  }
}

// Whether this is crc32, but for its case, spaces and punctuation.
fn means_crc32(column: Str) -> Bool {
  column.bytes.filter(byte => byte.is_letter() or byte.is_digit()).equals_no_case_ascii("crc32")
}

fn hints_at_checksum(column: Str) -> Bool {
  name = column.lower_ascii()
  name.contains("crc") or name.contains("checksum")
}

fn decode_row(reader: csv.Reader) -> Row {
  reader.decode<Row>(csv.RecordOptions { allow_missing: ["crc32"] })
}

// The cells of each line of the log, up to its last line ending.
pub spec fn finished_lines(log: [u8]) -> List<List<List<u8>>> {
  last = log.find_last('\n') else return []
  csv.table_of(csv.without_bom(log[..last + 1], true), ',')
}

pub spec fn are_decoded(rows: [Row], lines: [List<List<u8>>]) -> Bool {
  rows.size == max(lines.size - 1, 0)
    and every i, row in rows { row.is_decoded(lines[0], lines[i + 1]) }
}

// The library decodes these cells as this row. How it does that is only tested.
spec fn Row.is_decoded(self, header: List<List<u8>>, cells: List<List<u8>>) -> Bool {
  any reader: csv.Reader {
    csv.has_same_cells([reader.names, reader.row], [header, cells])
      and decode_row(reader) returns row
      and row == self
  }
}

// Returns false if the row's file isn't in the manifest.
fn Receipts.add_row(edit self, row: Row, line: Size) -> Bool {
  claim identical(@manifest, old @manifest)
  claim if succeeds { @rows == old @rows + [row] }

  checksum: u32? = if row.crc32 is some(digits) {
    parse_checksum(digits) else fail Problem.bad_checksum(line)
  } else {
    none
  }

  position = @manifest.find(row.file) else {
    @rows = proof_only(@rows + [row])
    return false
  }

  size = @manifest.products[position].size
  if row.length > size - row.offset { fail Problem.past_end(line, row.file, size) }
  if row.length > 0 {
    span = Span { start: row.offset, end: row.offset + row.length }
    @by_product[position].push(Receipt { span, checksum })
  }

  @rows = proof_only(@rows + [row])
  true
}

fn parse_checksum(digits: Str) -> u32? {
  if digits.size != 8 { return none }
  u32.of(try digits.parse_digits(16))
}
