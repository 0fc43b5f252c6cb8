// Receipt logs, in which the ground station writes a line for each piece that arrives.
import csv
import ./manifest { Manifest }
import ./ranges { Offset, Span }

// `checksum` is the CRC-32 of the piece, if the station logged one.
pub data Receipt { span: Span, checksum: u32? }

data Row { file: Text, offset: Offset, length: Offset, crc32: Text? }
Row is csv.Csv

pub type Problem =
  | not_utf8
  | no_header
  | bad_checksum(line: Size)
  | past_end(line: Size, file: Text, size: Offset)

pub Problem is Shown {
  fn text(self) -> LogLine {
    match self {
      :not_utf8 => "the log isn't UTF-8"
      :no_header => "the first line must name the columns file, offset and length"
      :bad_checksum(line) => "line {line}: crc32 must be 8 hex digits, or blank"
      :past_end(line, file, size) =>
        "line {line}: the piece ends past the {size} bytes that the manifest gives {file}"
    }
  }
}

// What a log had that wasn't used.
pub data LeftOut {
  unlisted_count: Int,  // receipts for files that aren't in the manifest
  has_unfinished_line: Bool,
}

// The receipts for each product, in the manifest's order.
pub type Receipts { pub readonly by_product: List<List<Receipt>> }

pub fn Receipts.new(manifest: Manifest) -> Receipts {
  Receipts { by_product: List.filled(manifest.products.size, List<Receipt>()) }
}

pub fn Receipts.add_log(edit self, manifest: Manifest, log: [u8]) -> LeftOut {
  // The station may be writing the last line right now, and half of a number is still a number.
  finished_size = if log.find_last('\n') is some(newline) { newline + 1 } else { 0 }
  text = log[..finished_size].utf8() else fail Problem.not_utf8
  var left_out = LeftOut { unlisted_count: 0, has_unfinished_line: finished_size < log.size }
  if text.is_empty() { return left_out }

  var rows = csv.named_reader(text, ',')
  if not ["file", "offset", "length"].all(column => rows.names.has(column)) {
    fail Problem.no_header
  }

  while rows.next() {
    row = rows.decode<Row>(csv.RecordOptions { allow_missing: ["crc32"] })
    checksum: u32? = if row.crc32 is some(digits) {
      parse_checksum(digits) else fail Problem.bad_checksum(rows.line)
    } else {
      none
    }

    position = manifest.find(row.file) else {
      left_out.unlisted_count += 1
      continue
    }

    size = manifest.products[position].size
    if row.length > size - row.offset { fail Problem.past_end(rows.line, row.file, size) }
    if row.length > 0 {
      span = Span { start: row.offset, end: row.offset + row.length }
      @by_product[position].push(Receipt { span, checksum })
    }
  }

  left_out
}

fn parse_checksum(digits: Str) -> u32? {
  if digits.size != 8 { return none }
  u32.of(try digits.parse_digits(16))
}
