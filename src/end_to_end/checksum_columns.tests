// Which of a log's columns are read as checksums, which are refused, and which get a warning.
import server/scenarios { CommandResult, run_command, write_file }
import /src/main
import ./helpers { arguments, refusal, with_downlink }

with main

test "a damaged piece doesn't pass because its checksum's column is misspelled" with scenarios {
  with_downlink(() => {
    write_file("a.csv", "file,offset,length,CRC32\nimage,0,4,00000000\n")
    expect run_command("map {arguments}")
      == refusal(`"a.csv": the column CRC32 must be spelled crc32`)
  })
}

test "a misspelled crc32 is refused even beside the real one" with scenarios {
  with_downlink(() => {
    write_file("a.csv", "file,offset,length,crc32,CRC32\nimage,0,4,,deadbeef\n")
    expect run_command("map {arguments}")
      == refusal(`"a.csv": the column CRC32 must be spelled crc32`)
  })
}

test "checksums under another name get a warning, and the report is the same" with scenarios {
  with_downlink(() => {
    column = each("crc", "checksum", "Frame_Checksum")
    write_file("a.csv", "file,offset,length\nimage,0,4\n")
    without = run_command("map {arguments}")
    write_file("a.csv", "file,offset,length,pass,{column}\nimage,0,4,mon,deadbeef\n")
    warning = "the column {column} isn't checked, since only crc32 is"
    expect run_command("map {arguments}")
      == CommandResult { ..without, stderr: "downlink: warning: \"a.csv\": {warning}\n" }
  })
}

type Stem = crc | checksum

table Affix | text: Str {
  nothing   | ""
  bits      | "32"
  dashed    | "-32"
  word      | "frame"
  joined    | "_ok_"
}

// A heading that someone might give a column of checksums.
data Heading { before: Affix, stem: Stem, after: Affix, capitals: [Bool; 8] }

fn Heading.spelled(self) -> Text {
  letters = List.filled_by(@stem.name.size, i => {
    if @capitals[i] { @stem.name[i..i + 1].upper_ascii() } else { "{@stem.name[i..i + 1]}" }
  })

  "{@before.text}{letters.join("")}{@after.text}"
}

test "a damaged piece never passes in silence, whichever column has its checksum" (heading: Heading)
    with scenarios {
  set_time_limit(120s)
  column = heading.spelled()
  is_near_miss =
    heading.before is :nothing and heading.stem is :crc and heading.after is :bits | :dashed
  with_downlink(() => {
    for other in ["station", "crc32", "crc16"].filter(name => name != column) {
      write_file("a.csv", "{other},file,offset,length,{column}\n,image,0,2,deadbeef\n,image,2,2,\n")
      result = run_command("map {arguments}")
      mentions =
        result.stderr.lines().count(line => line.contains("a.csv") and line.contains(" {column} "))
      if column == "crc32" {
        expect result.stdout.contains("image,0,2,damaged")
      } else {
        expect mentions == 1 and result.exit_code == if is_near_miss { 1 } else { 0 }
      }
    }
  })
}
