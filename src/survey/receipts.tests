import random
import /src/samples { SmallSpan, span }

// The manifest lists a, of 100 bytes, and b, of 50.
pub fn read_logs(logs: [Str]) -> (Receipts, List<LeftOut>) {
  manifest = Manifest.parse("file,size,overwritten_at\na,100,\nb,50,\n")
  var receipts = Receipts.new(manifest), left_out = List<LeftOut>()
  for log in logs { left_out.push(receipts.add_log(log)) }
  (receipts, left_out)
}

test "several logs add up, with or without checksums" {
  (receipts, _) = read_logs([
    "station,file,offset,length\r\nmadrid,b,40,10\r\nmadrid,a,7,0\r\n",
    "",
    "file,offset,length,crc32\na,0,9,CBf43926\nb,0,5,\n",
  ])
  expect receipts.by_product[0] == [Receipt { span: span(0, 9), checksum: 0xcbf43926 }]
  expect receipts.by_product[1] == [
    Receipt { span: span(40, 50), checksum: none },
    Receipt { span: span(0, 5), checksum: none },
  ]
}

test "a log that's cut off anywhere gives only its whole receipts" {
  log = "file,offset,length,crc32\na,10,25,\né,0,1,\na,50,25,0000ffff\n".bytes
  size = each(0..log.size)
  manifest = Manifest.parse("file,size,overwritten_at\na,100,\n")
  var receipts = Receipts.new(manifest)
  left_out = receipts.add_log(log[..size])
  expect receipts.by_product[0].all(receipt => receipt.span == span(10, 35))
  expect receipts.by_product[0].size == if size >= 34 { 1 } else { 0 }
  expect left_out.has_unfinished_line == (size > 0 and log[size - 1] != '\n')
}

test "receipts for other files are counted and left out" {
  (receipts, left_out) = read_logs(["file,offset,length\nc,0,5\n./a,0,5\n"])
  expect receipts.by_product.all(of_product => of_product.is_empty())
  expect left_out == [LeftOut { unlisted_count: 2, has_unfinished_line: false }]
}

test "a piece can't end past its file" {
  piece = each("41,10", "51,0", "{ranges.max_offset},{ranges.max_offset}")
  expect read_logs(["file,offset,length\nb,{piece}\n"]) fails Problem.past_end(2, "b", 50)
}

test "a malformed log is refused" {
  digits = each("1234567", "0x123456", "+1234567", "123456789")
  expect read_logs(["file,offset,length,crc32\na,0,1,{digits}\n"]) fails Problem.bad_checksum(2)
  expect read_logs(["a,0,5\n"]) fails Problem.no_header
  expect read_logs(["file,offset,length\na,-1,5\n"]) fails csv.RecordError { line: 2, .. }
}

// Each name is nearly that of another file. `cell` is how CSV spells it.
table Name | cell: Str | position: Size? {
  plain    | "a"       | 0
  quoted   | `"a"`     | 0
  capital  | "A"       | 1
  spaced   | "a "      | 2
  odd      | `"a,""b"` | 3
  unlisted | "aa"      | none
}

data Logged { name: Name, piece: SmallSpan, checksum: u32? }
data SampleLog { lines: List<Logged>, column_seed: u8, has_crlf: Bool }

fn SampleLog.spelled(self) -> Text {
  var order: List<Size> = [0, 1, 2, 3, 4], rng = random.new(@column_seed)
  rng.shuffle(edit order)
  var rows: List<List<Text>> = [["file", "offset", "length", "crc32", "station"]]
  for line in @lines {
    digits: Text = if line.checksum is some(checksum) { checksum.hex(8) } else { "" }
    rows.push([line.name.cell, "{line.piece.start}", "{line.piece.length}", digits, "7"])
  }

  ending = if @has_crlf { "\r\n" } else { "\n" }
  rows.map(row => order.map(column => row[column]).join(",") + ending).join("")
}

// The proof leaves it to the library to decode a line's cells, so this starts from the text.
test "each line becomes a receipt of its own file, in any order of columns" (
  logs: List<SampleLog>,
) {
  manifest = Manifest.parse("file,size,overwritten_at\na,48,\nA,48,\na ,48,\n{Name.odd.cell},48,\n")
  var receipts = Receipts.new(manifest), expected = List.filled(4, List<Receipt>())
  for log in logs {
    expect receipts.add_log(log.spelled()) == LeftOut {
      unlisted_count: log.lines.count(line => line.name is :unlisted),
      has_unfinished_line: false,
    }

    for line in log.lines {
      position = line.name.position else continue
      expected[position].push(Receipt { span: line.piece.span(), checksum: line.checksum })
    }
  }

  expect receipts.by_product == expected
}

test "only the columns action and state mark a report" {
  column = each("action", "state")
  expect read_logs(["file,offset,length,{column}\n"]) fails Problem.report_column(column)
  (receipts, _) = read_logs(["pass,file,offset,length,reaction,State\nmon,a,0,9,,\n"])
  expect receipts.by_product[0] == [Receipt { span: span(0, 9), checksum: none }]
}
