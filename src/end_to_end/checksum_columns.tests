// Which of a log's columns are read as checksums, which are refused, and which get a warning.
import server/scenarios { CommandResult, run_command, write_file }
import /src/main
import /src/samples { span }
import /src/survey/receipts { Receipt, read_logs }
import ./helpers { arguments, bad_input, with_downlink }

with main

test "a misspelled crc32 is refused, even beside the real one" with scenarios {
  with_downlink(() => {
    write_file(
      "a.csv",
      each(
        "file,offset,length,CRC32\nimage,0,4,00000000\n",
        "file,offset,length,crc32,CRC32\nimage,0,4,,deadbeef\n",
      ),
    )
    expect run_command("map {arguments}")
      == bad_input(`"a.csv": the column CRC32 must be spelled crc32`)
  })
}

test "checksums under another name get a warning, and the report is the same" with scenarios {
  with_downlink(() => {
    column = each("crc", "checksum", "Frame_Checksum")
    write_file("a.csv", "file,offset,length\nimage,0,4\n")
    without = run_command("map {arguments}")
    write_file("a.csv", "file,offset,length,pass,{column}\nimage,0,4,mon,deadbeef\n")
    warning = "the column {column} isn't checked, since only crc32 is"
    expect run_command("map {arguments}")
      == CommandResult { ..without, stderr: "downlink: warning: \"a.csv\": {warning}\n" }
  })
}

test "a column with another name is ignored, even one that resembles crc32" {
  other = each("crc", "crc32c", "crc32_ok", "frame crc32")
  (receipts, left_out) = read_logs(["file,offset,length,md5,{other}\na,0,9,0,cbf43926\n"])
  expect left_out[0].unchecked_columns == [other]
  expect receipts.by_product[0] == [Receipt { span: span(0, 9), checksum: none }]
}

type Stem = crc | checksum

// `word` is what's left of the text without its spaces and punctuation.
table Affix  | text: Str | word: Str {
  nothing    | ""        | ""
  space      | " "       | ""
  tab        | "\t"      | ""
  hard_space | "\u{a0}"  | ""
  dash       | "-"       | ""
  underscore | "_"       | ""
  bits       | "32"      | "32"
  dashed     | "-32"     | "32"
  frame      | "frame"   | "frame"
  joined     | "_ok_"    | "ok"
}

type Filler = Affix where it.word == ""

// A heading that someone might give a column of checksums.
data Heading { before: Affix, stem: Stem, capitals: [Bool; 8], after: [Affix; 3] }

fn Heading.spelled(self) -> Text {
  letters = List.filled_by(@stem.name.size, i => {
    if @capitals[i] { @stem.name[i..i + 1].upper_ascii() } else { "{@stem.name[i..i + 1]}" }
  })

  "{@before.text}{letters.join("")}{@after.map(affix => affix.text).join("")}"
}

fn Heading.means_crc32(self) -> Bool {
  "{@before.word}{@stem.name}{@after.map(affix => affix.word).join("")}" == "crc32"
}

test "a log is only accepted with its checksums, however crc32 is spelled" (
  drawn: Heading,
  fillers: [Filler; 3],
  checksum: u32,
) {
  after = [fillers[1], Affix.bits, fillers[2]]
  column = Heading { ..drawn, before: fillers[0], stem: :crc, after }.spelled()
  (receipts, _) = read_logs(["file,{column},offset,length\na,{checksum.hex(8)},0,9\n"]) catch _ {
    expect column != "crc32"
    return
  }

  expect receipts.by_product[0] == [Receipt { span: span(0, 9), checksum }]
}

// Few drawn headings are near misses, so each is also tried as one.
test "a damaged piece never passes in silence, whichever column has its checksum" (drawn: Heading)
    with scenarios {
  set_time_limit(120s)
  near = Heading { ..drawn, before: :nothing, stem: :crc, after: [:bits, :nothing, :nothing] }
  heading = each(drawn, near, Heading { ..near, after: [:dashed, :nothing, :nothing] })
  column = heading.spelled()
  mention: LogLine = " {column} "  // This quotes the name if a message would.
  with_downlink(() => {
    for other in ["station", "crc32", "crc16"].filter(name => name != column) {
      write_file("a.csv", "{other},file,offset,length,{column}\n,image,0,2,deadbeef\n,image,2,2,\n")
      result = run_command("map {arguments}")
      mentions =
        result.stderr.lines().count(line => line.contains("a.csv") and line.contains("{mention}"))
      if column == "crc32" {
        expect result.stdout.contains("image,0,2,damaged")
      } else {
        expect mentions == 1 and result.exit_code == if heading.means_crc32() { 1 } else { 0 }
      }
    }
  })
}
