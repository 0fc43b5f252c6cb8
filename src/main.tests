// These tests run the real main on a simulated machine. test/sparse.py uses real sparse files.
import crc
import csv
import grants
import tasks
import server/scenarios { CommandResult, run_command, start_command, write_file }
import ./extents { Extent, Extents, OpenedFile }
import ./model { ModelFile, Overwrite, expected_counts, expected_map, names }
import ./ranges
import ./samples

// In every file, bytes 8 to 16 are a hole.
shared type FakeExtents {}

FakeExtents is Extents {
  fn allocated(self, _folder: grants.Readable, file: OpenedFile) -> List<Extent> {
    var found = List<Extent>()
    if file.size > 0 { found.push(Extent { start: 0, end: min(file.size, 8) }) }
    if file.size > 16 { found.push(Extent { start: 16, end: file.size }) }
    found
  }
}

with Extents = FakeExtents {}

const arguments = "--folder data --manifest manifest.csv --log a.csv"

fn with_downlink(scene: fn()) {
  scenarios.run(main, autostart: false, () => {
    write_file(
      "manifest.csv",
      "file,size,overwritten_at\nimage,30,2100-01-02T00:00:00Z\nradar,10,2100-01-01T00:00:00Z\n",
    )
    write_file("a.csv", "file,offset,length\nimage,0,4\nimage,16,4\n")
    write_file("data/image", concat(["abcd", List.filled(16, u8(0)), "wxyz"]))
    scene()
  })
}

test "the map tells real zeros from the others" with scenarios {
  with_downlink(() => {
    expect run_command("map {arguments}") == CommandResult {
      stdout: """
        file,offset,length,state
        image,0,4,received
        image,4,4,unfilled
        image,8,8,hole
        image,16,4,zeros
        image,20,4,unlogged
        image,24,6,hole
        radar,0,10,hole

        """,
    }
  })
}

test "the survey counts the bytes in each state" with scenarios {
  with_downlink(() => {
    expect run_command("survey {arguments}") == CommandResult {
      stdout: """
        file         arrived  received  zeros  hole  unfilled  unlogged  disputed  damaged
        image          26.6%         4      4    14         4         4         0        0
        radar           0.0%         0      0    10         0         0         0        0
        (all files)    20.0%         4      4    24         4         4         0        0

        """,
    }
  })
}

test "the plan asks for the urgent file first, and defers the rest" with scenarios {
  with_downlink(() => {
    expect run_command("plan {arguments} --commands 2 --bytes 15") == CommandResult {
      stdout: """
        action,file,offset,length,overwritten_at,reason
        request,radar,0,10,2100-01-01T00:00:00Z,
        request,image,4,5,2100-01-02T00:00:00Z,
        defer,image,9,7,2100-01-02T00:00:00Z,budget
        defer,image,20,10,2100-01-02T00:00:00Z,budget

        """,
      stderr: """
        Commands: 2 of 2. Bytes: 15 of 15.
        Missing bytes: 15 requested, 17 over budget, 0 overwritten aboard.

        """,
    }
  })
}

test "data that's gone by the time of the resend is listed, and not requested" with scenarios {
  with_downlink(() => {
    expect run_command("plan {arguments} -c 9 -b 2KiB --at 2100-01-01T00:00:00Z") == CommandResult {
      stdout: """
        action,file,offset,length,overwritten_at,reason
        request,image,4,12,2100-01-02T00:00:00Z,
        request,image,20,10,2100-01-02T00:00:00Z,
        defer,radar,0,10,2100-01-01T00:00:00Z,overwritten

        """,
      stderr: """
        Commands: 2 of 9. Bytes: 22 of 2,048.
        Missing bytes: 22 requested, 0 over budget, 10 overwritten aboard.

        """,
    }
  })
}

test "the resend is now, unless a time is given" with scenarios {
  with_downlink(() => {
    write_file("manifest.csv", "file,size,overwritten_at\nimage,30,{Clock.now() + 1h}\n")
    expect run_command("plan {arguments} -c 9 -b 1K").stderr.contains("22 requested")
    _ = tasks.sleep(1h)
    expect run_command("plan {arguments} -c 9 -b 1K").stderr.contains("22 overwritten")
  })
}

test "both budgets are required, and have to be in range" with scenarios {
  with_downlink(() => {
    for budgets in ["-c 1", "-b 1", "-c -1 -b 1", "-c 1 -b -1", "-c 1 -b 5000P", "-c 1 -b many"] {
      expect run_command("plan {arguments} {budgets}").exit_code == 2
    }
  })
}

test "what's left out of a survey gets a warning" with scenarios {
  with_downlink(() => {
    write_file("b.csv", "file,offset,length\nother,0,1\nradar,0,1")
    write_file("data/radar", "12345678901")
    result = run_command("map {arguments} --log b.csv")
    expect result.exit_code == 0
    expect result.stderr.lines() == [
      `downlink: warning: "b.csv": left out its last line, which has no line ending yet`,
      `downlink: warning: "b.csv": receipts for files that aren't in the manifest: 1`,
      `downlink: warning: "radar": only the 10 bytes that the manifest gives it are surveyed`,
    ]
  })
}

fn refusal(message: Str) -> CommandResult {
  CommandResult { exit_code: 1, stderr: "downlink: {message}\n" }
}

test "a bad input ends the run with no report" with scenarios {
  with_downlink(() => {
    expect run_command("map {arguments} --log b.csv") == refusal(`"b.csv": no such file or folder`)
    expect run_command("map -f typo -m manifest.csv -l a.csv")
      == refusal(`"typo": no such file or folder`)
    write_file("b.csv", "file,offset,length\nradar,5,6\n")
    expect run_command("map {arguments} --log b.csv")
      == refusal(`"b.csv": line 2: the piece ends past the 10 bytes that the manifest gives radar`)
    write_file("b.csv", "file,offset,length\nradar,five,1\n")
    expect run_command("map {arguments} --log b.csv")
      == refusal(`"b.csv": offset: must be a whole number, on line 2`)
    write_file("data/radar/part", "")
    expect run_command("map {arguments}") == refusal(`"data/radar": it's a folder`)
    expect run_command("map -f data -m manifest.csv").exit_code == 2
  })
}

test "a log or a manifest that can't be parsed is named, with what's wrong" with scenarios {
  with_downlink(() => {
    write_file("a.csv", concat(["file,offset,length\nimage", [0xff], ",0,4\n"]))
    expect run_command("map {arguments}") == refusal(`"a.csv": the log isn't UTF-8`)
    write_file("a.csv", "image,0,4\n")
    expect run_command("survey {arguments}")
      == refusal(`"a.csv": the first line must name the columns file, offset and length`)
    write_file("a.csv", "file,offset,length,crc32\nimage,0,4,\nimage,4,4,bad\n")
    expect run_command("plan {arguments} -c 1 -b 1")
      == refusal(`"a.csv": line 3: crc32 must be 8 hex digits, or blank`)
    write_file("manifest.csv", "image,30,\n")
    expect run_command("map {arguments}") == refusal(
      `"manifest.csv": the first line must name the columns file, size and overwritten_at`
    )
  })
}

test "a damaged piece doesn't pass because its checksum's column is misspelled" with scenarios {
  with_downlink(() => {
    write_file("a.csv", "file,offset,length,CRC32\nimage,0,4,00000000\n")
    expect run_command("map {arguments}")
      == refusal(`"a.csv": the column CRC32 must be spelled crc32`)
  })
}

test "lost output isn't reported as success" with scenarios {
  with_downlink(() => {
    process = start_command("map {arguments}")
    process.close_output()
    expect process.wait_for_exit(1m) == 3
  })
}

test "the largest sizes are counted exactly" with scenarios {
  with_downlink(() => {
    half = ranges.max_offset / 2
    write_file("manifest.csv", "file,size,overwritten_at\nimage,{half},\nradar,{half},\n")
    expect run_command("survey {arguments}").stdout.contains(" {(2 * half - 16).with_commas()} ")
    expect run_command("plan {arguments} -c 3 -b {2 * half}").stderr
      .contains("{(2 * half - 8).with_commas()} requested, 0 over budget")
  })
}

// This covers what the proofs leave out, from the text of the inputs to that of the output.
test "map, survey, plan and schedule agree with a model of each byte" (
  files: [ModelFile; 3],
  commands: model.Commands,
  bytes: model.Bytes,
  longest: model.Limit,
) with scenarios {
  set_time_limit(120s)
  states = files.map(file => file.states())
  inputs = "{arguments} --log b.csv"
  scenarios.run(main, autostart: false, () => {
    model.write_inputs(files)
    expect csv.rows(run_command("map {inputs}").stdout, ',') == expected_map(states)

    table = run_command("survey {inputs}").stdout.lines().map(line => line.words().list().join(" "))
    expect table[1..]
      == List.filled_by(files.size, n => expected_counts(names[n], states[n]))
        + [expected_counts("(all files)", states.flat_map(of_file => of_file))]

    printed = run_command("plan {inputs} -c {commands} -b {bytes} --at {Overwrite.past.time}")
    model.check_plan(printed, files, states, commands, bytes, none)
    limited = run_command(
      "plan {inputs} -c {commands} -b {bytes} --at {Overwrite.past.time} --longest {longest}"
    )
    model.check_plan(limited, files, states, commands, bytes, longest)

    // But for its column of passes, a schedule of that one resend is the same list.
    write_file("p.csv", "pass,at,commands,bytes\nmon,{Overwrite.past.time},{commands},{bytes}\n")
    scheduled = csv.rows(run_command("schedule {inputs} --passes p.csv").stdout, ',')
    expect scheduled.map(row => row[..1] + row[2..]) == csv.rows(printed.stdout, ',')
    divided = run_command("schedule {inputs} --passes p.csv --longest {longest}").stdout
    expect csv.rows(divided, ',').map(row => row[..1] + row[2..]) == csv.rows(limited.stdout, ',')
  })
}

// In these tests, a dot in a file's contents is a byte that hasn't arrived. The pieces between the
// dots are logged with their checksums, since the fake's hole would otherwise dispute them.
fn write_received(manifest: Str, contents: Str) {
  write_file("manifest.csv", "file,size,overwritten_at\n{manifest}\n")
  write_file("data/a", contents)
  var log = "file,offset,length,crc32\n", at = 0
  for piece in contents.split('.') {
    log.add("a,{at},{piece.size},{crc.crc32(0, piece).hex(8)}\n")
    at += piece.size + 1
  }

  write_file("a.csv", log)
}

fn schedule(
  manifest: Str,
  contents: Str,
  passes: Str,
  sent: Str? = none,
  options: Str = "",
) -> CommandResult {
  write_received(manifest, contents)
  write_file("passes.csv", "pass,at,commands,bytes\n{passes}\n")
  command = "schedule {arguments} --passes passes.csv {options}"
  rows = sent else return run_command(command)
  write_file("sent.csv", rows)
  run_command("{command} --sent sent.csv")
}

const schedule_header = "action,pass,file,offset,length,overwritten_at,reason"
const mon = "mon,2027-03-01T00:00:00Z"
const tue = "tue,2027-03-02T00:00:00Z"

test "files that the same passes reach are equal, so a large gap beats a merge" with scenarios {
  with_downlink(() => {
    manifest = """
      c,30,2027-03-05T00:00:00Z
      b,60,2027-03-01T18:00:00Z
      a,92,2027-03-01T06:00:00Z
      old,7,2027-03-01T00:00:00Z
      """
    expect schedule(manifest, "...{"x".repeat(87)}", "{mon},2,100\n{tue},2,1K") == CommandResult {
      stdout: """
        {schedule_header}
        request,mon,a,0,3,2027-03-01T06:00:00Z,
        request,mon,b,0,60,2027-03-01T18:00:00Z,
        request,tue,c,0,30,2027-03-05T00:00:00Z,
        defer,,old,0,7,2027-03-01T00:00:00Z,overwritten
        defer,,a,90,2,2027-03-01T06:00:00Z,lost

        """,
      stderr: """
        mon: Commands: 2 of 2. Bytes: 63 of 100.
        tue: Commands: 1 of 2. Bytes: 30 of 1,000.
        Missing bytes: 0 sent, 93 requested, 0 over budget, 2 lost, 7 overwritten aboard.

        """,
    }
  })
}

test "the larger gap comes back first, and isn't merged while a pass is free" with scenarios {
  with_downlink(() => {
    contents = "....{"x".repeat(40)}..........xxxxxx"
    result = schedule("a,60,", contents, "{tue},1,1KiB\nmon,2027-03-01T02:00:00+02:00,1,1K")
    expect result.stdout == "{schedule_header}\nrequest,mon,a,44,10,,\nrequest,tue,a,0,4,,\n"
    expect result.stderr.lines() == [
      "mon: Commands: 1 of 1. Bytes: 10 of 1,000.",
      "tue: Commands: 1 of 1. Bytes: 4 of 1,024.",
      "Missing bytes: 0 sent, 14 requested, 0 over budget, 0 lost, 0 overwritten aboard.",
    ]
  })
}

test "urgent gaps are merged to free a command, and a large gap spans two passes" with scenarios {
  with_downlink(() => {
    manifest = "b,120,\na,30,2027-03-02T00:00:00Z"
    result = schedule(manifest, "....xxxxxxxxxx..........xxxxxx", "{mon},2,50\n{tue},1,40")
    expect result.stdout.lines()[1..] == [
      "request,mon,a,0,24,2027-03-02T00:00:00Z,",
      "request,mon,b,0,26,,",
      "request,tue,b,26,40,,",
      "defer,,b,66,54,,budget",
    ]
    expect result.stderr.ends_with("80 requested, 54 over budget, 0 lost, 0 overwritten aboard.\n")
  })
}

test "a schedule of one pass is the plan" with scenarios {
  with_downlink(() => {
    manifest = "b,60,2027-03-01T18:00:00Z\na,92,2027-03-01T06:00:00Z"
    result = schedule(manifest, "...{"x".repeat(87)}", "{mon},2,100")
    expect result.stdout.lines() == [
      schedule_header,
      "request,mon,a,0,92,2027-03-01T06:00:00Z,",
      "request,mon,b,0,8,2027-03-01T18:00:00Z,",
      "defer,,b,8,52,2027-03-01T18:00:00Z,budget",
    ]
    expect result.stderr.ends_with("13 requested, 52 over budget, 0 lost, 0 overwritten aboard.\n")
  })
}

test "a past pass's request is wanted again, and a coming one's isn't merged over" with scenarios {
  with_downlink(() => {
    contents = "..........xxxxxxxxxx..........xxxxxxxxxx.....xxxxx"
    sent = """
      {schedule_header}
      request,sun,a,0,10,,
      request,tue,a,20,10,,
      defer,,a,40,5,,budget
      """
    result = schedule("a,50,", contents, "{mon},1,1K\n{tue},1,1K", sent)
    expect result.stdout.lines()
      == [schedule_header, "request,mon,a,0,10,,", "sent,tue,a,20,10,,", "defer,,a,40,5,,budget"]
    expect result.stderr.lines() == [
      `downlink: warning: "sent.csv": left out the requests for sun, which isn't one of the passes`,
      "mon: Commands: 1 of 1. Bytes: 10 of 1,000.",
      "tue: Commands: 1 of 1. Bytes: 10 of 1,000.",
      "Missing bytes: 10 sent, 10 requested, 5 over budget, 0 lost, 0 overwritten aboard.",
    ]
  })
}

test "a sent request counts against its pass even if its bytes have arrived" with scenarios {
  with_downlink(() => {
    sent = "pass,file,offset,length\nmon,a,30,20\nmon,a,0,5\n"
    result = schedule("a,100,", "x".repeat(40), "{mon},3,55", sent)
    expect result.stdout.lines()[1..] == [
      "sent,mon,a,0,5,,", "sent,mon,a,30,20,,", "request,mon,a,50,30,,", "defer,,a,80,20,,budget",
    ]
    expect result.stderr.lines() == [
      "mon: Commands: 3 of 3. Bytes: 55 of 55.",
      "Missing bytes: 10 sent, 30 requested, 20 over budget, 0 lost, 0 overwritten aboard.",
    ]
  })
}

fn schedule_after(sent_rows: Str) -> CommandResult {
  manifest = "a,100,\nb,9,2027-03-02T00:00:00Z"
  schedule(
    manifest,
    "x".repeat(40),
    "{mon},2,50\n{tue},3,1K",
    "pass,file,offset,length\n{sent_rows}",
  )
}

test "sent requests that break a rule end the run with no report" with scenarios {
  with_downlink(() => {
    expect schedule_after("mon,a,40,20\ntue,a,59,10")
      == refusal(`"sent.csv": two requests for a overlap at offset 59`)
    expect schedule_after("mon,a,0,1\nmon,a,1,1\nmon,b,0,1")
      == refusal(`"sent.csv": the requests for mon take more commands than it has`)
    expect schedule_after("mon,a,0,51")
      == refusal(`"sent.csv": the requests for mon take more bytes than it has`)
    expect schedule_after("tue,b,0,1")
      == refusal(`"sent.csv": "b" is overwritten by the time of tue`)
    expect schedule_after("tue,b,0,0") == refusal(`"sent.csv": line 2: the request is empty`)
  })
}

test "the passes are required, and a bad or missing file is named" with scenarios {
  with_downlink(() => {
    expect run_command("schedule {arguments}").exit_code == 2
    expect run_command("schedule {arguments} --passes passes.csv")
      == refusal(`"passes.csv": no such file or folder`)
    expect schedule("a,100,", "x", "{mon},3,1K\nagain,2027-03-01T01:00:00+01:00,3,1K")
      == refusal(`"passes.csv": line 3: again is at the same time as another pass`)
    expect schedule("a,100,", "x", "{mon},3,1K").exit_code == 0
    expect run_command("schedule {arguments} --passes passes.csv --sent sent.csv")
      == refusal(`"sent.csv": no such file or folder`)
  })
}

test "a schedule that's given back is all sent, and nothing is added" with scenarios {
  with_downlink(() => {
    passes = "\"a,\"\"b\",2027-03-01T00:00:00Z,1,3\n{tue},2,9"
    first = schedule("a,30,", "..x....xx...x", passes)
    expect first.stdout.count("request,") == 2
    expect schedule("a,30,", "..x....xx...x", passes, first.stdout).stdout
      == first.stdout.replace("request,", "sent,")
  })
}

fn plan_march(manifest: Str, contents: Str, options: Str) -> CommandResult {
  write_received(manifest, contents)
  run_command("plan {arguments} --at 2027-03-01T00:00:00Z {options}")
}

test "a range that's longer than the limit has a row for each request" with scenarios {
  with_downlink(() => {
    result = plan_march("a,280,2027-03-02T00:00:00Z", "x".repeat(30), "-c 10 -b 1K --longest 100")
    expect result == CommandResult {
      stdout: """
        action,file,offset,length,overwritten_at,reason
        request,a,30,100,2027-03-02T00:00:00Z,
        request,a,130,100,2027-03-02T00:00:00Z,
        request,a,230,50,2027-03-02T00:00:00Z,

        """,
      stderr: """
        Commands: 3 of 10. Bytes: 250 of 1,000.
        Missing bytes: 250 requested, 0 over budget, 0 overwritten aboard.

        """,
    }
  })
}

test "a range of exactly the limit stays whole, even if it's merged" with scenarios {
  with_downlink(() => {
    apart = plan_march("a,56,", "xxxxx..........xxxxx...........xxxxx", "-c 10 -b 1K --longest 10")
    expect apart.stdout.lines()[1..] == [
      "request,a,5,10,,", "request,a,20,10,,", "request,a,30,1,,", "request,a,36,10,,",
      "request,a,46,10,,",
    ]
    expect apart.stderr.starts_with("Commands: 5 of 10. Bytes: 41 of 1,000.\n")

    merged = plan_march("a,30,", "....xxxxxxxxxx..........xxxxxx", "-c 1 -b 1K --longest 24")
    expect merged.stdout.lines()[1..] == ["request,a,0,24,,"]
    expect merged.stderr.starts_with("Commands: 1 of 1. Bytes: 24 of 1,000.\n")
  })
}

test "deferred rows aren't divided" with scenarios {
  with_downlink(() => {
    manifest = """
      late,9000,2027-03-05T00:00:00Z
      old,5000,2027-03-01T00:00:00Z
      a,2500,2027-03-02T00:00:00Z
      """
    result = plan_march(manifest, "xxxx", "-c 20 -b 4K --longest 1KiB")
    expect result.stdout.lines()[1..] == [
      "request,a,4,1024,2027-03-02T00:00:00Z,",
      "request,a,1028,1024,2027-03-02T00:00:00Z,",
      "request,a,2052,448,2027-03-02T00:00:00Z,",
      "request,late,0,1024,2027-03-05T00:00:00Z,",
      "request,late,1024,480,2027-03-05T00:00:00Z,",
      "defer,old,0,5000,2027-03-01T00:00:00Z,overwritten",
      "defer,late,1504,7496,2027-03-05T00:00:00Z,budget",
    ]
    expect result.stderr.starts_with("Commands: 5 of 20. Bytes: 4,000 of 4,000.\n")
  })
}

test "the limit has to be a size above zero, and is only for requests" with scenarios {
  with_downlink(() => {
    command = each("plan -c 1 -b 1", "schedule --passes passes.csv")
    for size in ["0", "0K", "-1", "long", "5000P"] {
      result = run_command("{command} {arguments} --longest {size}")
      expect result.exit_code == 2 and result.stdout == "" and result.stderr.contains("--longest")
    }

    expect run_command("{each("survey", "map")} {arguments} --longest 100").exit_code == 2
  })
}

test "each pass's part of a gap is divided from its own start" with scenarios {
  with_downlink(() => {
    passes = "{mon},10,150\n{tue},10,1K"
    result = schedule("a,410,", "x".repeat(10), passes, options: "--longest 100")
    expect result.stdout.lines() == [
      schedule_header,
      "request,mon,a,10,100,,",
      "request,mon,a,110,50,,",
      "request,tue,a,160,100,,",
      "request,tue,a,260,100,,",
      "request,tue,a,360,50,,",
    ]
    expect result.stderr.lines()[..2] == [
      "mon: Commands: 2 of 10. Bytes: 150 of 150.",
      "tue: Commands: 3 of 10. Bytes: 250 of 1,000.",
    ]
  })
}

test "a sent row is one command, however long it is" with scenarios {
  with_downlink(() => {
    passes = "{mon},10,450\n{tue},10,1K"
    sent = "pass,file,offset,length\nmon,a,10,300\n"
    result = schedule("a,810,2027-03-02T00:00:00Z", "x".repeat(10), passes, sent, "--longest 100")
    expect result.stdout.lines()[1..] == [
      "sent,mon,a,10,300,2027-03-02T00:00:00Z,",
      "request,mon,a,310,100,2027-03-02T00:00:00Z,",
      "request,mon,a,410,50,2027-03-02T00:00:00Z,",
      "defer,,a,460,350,2027-03-02T00:00:00Z,lost",
    ]
    expect result.stderr.starts_with("mon: Commands: 3 of 10. Bytes: 450 of 450.\n")
  })
}

const wed = "wed,2027-03-03T00:00:00Z"

test "a schedule saves everything if planning before each pass would" with scenarios {
  with_downlink(() => {
    passes = "{mon},1,7\n{tue},1,14\n{wed},1,10"
    result = schedule("a,21,2027-03-02T12:00:00Z", "..........x.....xxx..", passes)
    expect result.stdout.lines()[1..]
      == ["request,mon,a,0,7,2027-03-02T12:00:00Z,", "request,tue,a,7,14,2027-03-02T12:00:00Z,"]
    expect result.stderr.ends_with("17 requested, 0 over budget, 0 lost, 0 overwritten aboard.\n")
  })
}

test "a schedule saves what plans would with the budgets that sent requests leave" with scenarios {
  with_downlink(() => {
    manifest = "b,5,2027-03-02T12:00:00Z\na,14,2027-03-02T12:00:00Z\nc,20,"
    passes = "{mon},3,25\n{tue},1,16\n{wed},1,10"
    sent = "pass,file,offset,length\nmon,c,0,20\n"
    result = schedule(manifest, "...xxxxx..xxx.", passes, sent, "--longest 16")
    expect result.stdout.lines()[1..] == [
      "request,mon,b,0,5,2027-03-02T12:00:00Z,",
      "sent,mon,c,0,20,,",
      "request,tue,a,0,14,2027-03-02T12:00:00Z,",
    ]
    expect result.stderr.contains("20 sent, 11 requested, 0 over budget, 0 lost, 0 overwritten")
  })
}

test "a second --sent adds to the first" with scenarios {
  with_downlink(() => {
    write_file("wed.csv", "length,offset,file,pass\n100,0,c,wed\n")
    manifest = "a,100,2027-03-02T00:00:00Z\nb,100,\nc,100,"
    monday = "pass,file,offset,length\nmon,b,0,100\n"
    result = schedule(manifest, "", "{mon},1,100\n{wed},2,200", monday, "--sent wed.csv")
    expect result.stdout.lines()[1..]
      == ["sent,mon,b,0,100,,", "sent,wed,c,0,100,,", "defer,,a,0,100,2027-03-02T00:00:00Z,lost"]
    expect result.stderr.contains("200 sent, 0 requested, 0 over budget, 100 lost, 0 overwritten")
  })
}

test "a second manifest is refused" with scenarios {
  with_downlink(() => {
    write_file("other.csv", "file,size,overwritten_at\nimage,30,\n")
    result = run_command("survey {arguments} -m other.csv")
    expect result.exit_code == 2 and result.stdout == "" and result.stderr.contains("--manifest")
  })
}

// The options come from the help, so one that's added later is tried too.
test "no option that's given twice loses either value" with scenarios {
  with_downlink(() => {
    write_file("p.csv", "pass,at,commands,bytes\n{mon},1,1\n")
    write_file("s.csv", "pass,file,offset,length\n")
    (command, own) = each(
      ("survey", ""),
      ("map", ""),
      ("plan", "--commands 1 --bytes 1 --at 2027-03-01T00:00:00Z --longest 1"),
      ("schedule", "--passes p.csv --sent s.csv --longest 1"),
    )
    given = "{arguments} {own}".words().list()
    line = "{command} {given.join(" ")}"
    expect run_command(line).exit_code == 0

    for help in run_command("{command} --help").stdout.lines() {
      spellings =
        help.words().filter(word => word.starts_with("-")).map(word => word.trim_suffix(","))
      if spellings.is_empty() or spellings.has("--help") { continue }
      long = spellings[spellings.size - 1]
      value = given[1 + (given.find(long) else panic("this test has no value for {long}"))]
      for name in spellings {
        if long == "--log" or long == "--sent" {
          for both in ["{line} {name} gone", line.replace(long, "{name} gone {long}")] {
            expect run_command(both) == refusal(`"gone": no such file or folder`)
          }
        } else {
          for second in ["{name} {value}", "{long}={value}"] {
            result = run_command("{line} {second}")
            expect result.exit_code == 2 and result.stdout == "" and result.stderr.contains(long)
          }
        }
      }
    }

    // The shared options may also come before the command.
    expect run_command("-l gone {line}") == refusal(`"gone": no such file or folder`)
    expect run_command("{each("-f data", "-m manifest.csv")} {line}").exit_code == 2
  })
}

type SentPass = mon | tue | over
type Uplink = Int where 0 <= it < 3
data SentRow { uplink: Uplink, pass: SentPass, is_urgent: Bool, span: samples.SmallSpan }

fn sent_csv(rows: [SentRow]) -> Text {
  lines = rows.map(row => {
    "{row.pass.name},{if row.is_urgent { "b" } else { "a" }},{row.span.start},{row.span.length}\n"
  })

  "pass,file,offset,length\n{lines.join("")}"
}

// The messages, but for the files that they name.
fn remarks(result: CommandResult) -> List<Text> {
  result.stderr.lines().map(line => "{line.cut_text(`.csv": `).1 else line}")
}

test "sent requests count the same, however they're shared among files" (rows: [SentRow?; 5])
    with scenarios {
  set_time_limit(120s)
  all = rows.filter_map(row => row).sorted_by(row => row.uplink)
  with_downlink(() => {
    manifest = "a,48,\nb,48,2027-03-02T00:00:00Z"
    together = schedule(manifest, "xxx..xx", "{mon},2,12\n{tue},3,20", sent_csv(all))
    for n in 0..3 {
      write_file("{n}.csv", sent_csv(all.filter(row => row.uplink == n)))
    }

    apart =
      run_command("schedule {arguments} --passes passes.csv --sent 0.csv --sent 1.csv --sent 2.csv")
    expect apart.exit_code == together.exit_code and apart.stdout == together.stdout
    expect remarks(apart) == remarks(together)
  })
}

test "sent files that only break a rule together are all named" with scenarios {
  with_downlink(() => {
    write_file("more.csv", "pass,file,offset,length\nmon,a,50,1\n")
    sent = "pass,file,offset,length\nmon,a,0,1\n"
    expect schedule("a,100,", "", "{mon},1,9", sent, "--sent more.csv")
      == refusal(`"more.csv, sent.csv": the requests for mon take more commands than it has`)
  })
}

test "a saved plan or map is refused as a log" with scenarios {
  with_downlink(() => {
    (command, column) = each(("plan -c 9 -b 1K", "action"), ("map", "state"))
    write_file("b.csv", run_command("{command} {arguments}").stdout)
    expect run_command("survey {arguments} --log b.csv")
      == refusal(`"b.csv": the column ` + column + " belongs to a report, not a log of receipts")
  })
}

test "nothing that the program prints counts as a receipt" (files: [ModelFile; 3]) with scenarios {
  set_time_limit(120s)
  inputs = "{arguments} --log b.csv"
  scenarios.run(main, autostart: false, () => {
    model.write_inputs(files)
    write_file("p.csv", "pass,at,commands,bytes\nmon,{Overwrite.past.time},2,20\n")
    for command in ["survey", "map", "plan -c 2 -b 20", "schedule --passes p.csv"] {
      result = run_command("{command} {inputs}")
      expect result.exit_code == 0

      // It may be saved by itself, or added to the end of a log.
      for printed in [result.stdout, result.stderr].filter(text => not text.is_empty()) {
        for start in ["", "file,offset,length\n", "file,offset,length,crc32\n"] {
          write_file("saved.csv", start + printed)
          again = run_command("map {inputs} --log saved.csv")
          expect again.exit_code == 1 and again.stdout == "" and again.stderr.contains("saved.csv")
        }
      }
    }
  })
}

test "checksums under another name get a warning, and the report is the same" with scenarios {
  with_downlink(() => {
    column = each("crc", "checksum", "Frame_Checksum")
    write_file("a.csv", "file,offset,length\nimage,0,4\n")
    without = run_command("map {arguments}")
    write_file("a.csv", "file,offset,length,pass,{column}\nimage,0,4,mon,deadbeef\n")
    warning = "the column {column} isn't checked, since only crc32 is"
    expect run_command("map {arguments}")
      == CommandResult { ..without, stderr: "downlink: warning: \"a.csv\": {warning}\n" }
  })
}

test "a misspelled crc32 is refused even beside the real one" with scenarios {
  with_downlink(() => {
    write_file("a.csv", "file,offset,length,crc32,CRC32\nimage,0,4,,deadbeef\n")
    expect run_command("map {arguments}")
      == refusal(`"a.csv": the column CRC32 must be spelled crc32`)
  })
}

type Stem = crc | checksum

table Affix | text: Str {
  nothing   | ""
  bits      | "32"
  dashed    | "-32"
  word      | "frame"
  joined    | "_ok_"
}

// A heading that someone might give a column of checksums.
data Heading { before: Affix, stem: Stem, after: Affix, capitals: [Bool; 8] }

fn Heading.spelled(self) -> Text {
  letters = List.filled_by(@stem.name.size, i => {
    if @capitals[i] { @stem.name[i..i + 1].upper_ascii() } else { "{@stem.name[i..i + 1]}" }
  })

  "{@before.text}{letters.join("")}{@after.text}"
}

test "a damaged piece never passes in silence, whichever column has its checksum" (heading: Heading)
    with scenarios {
  set_time_limit(120s)
  column = heading.spelled()
  is_near_miss =
    heading.before is :nothing and heading.stem is :crc and heading.after is :bits | :dashed
  with_downlink(() => {
    for other in ["station", "crc32", "crc16"].filter(name => name != column) {
      write_file("a.csv", "{other},file,offset,length,{column}\n,image,0,2,deadbeef\n,image,2,2,\n")
      result = run_command("map {arguments}")
      mentions =
        result.stderr.lines().count(line => line.contains("a.csv") and line.contains(" {column} "))
      if column == "crc32" {
        expect result.stdout.contains("image,0,2,damaged")
      } else {
        expect mentions == 1 and result.exit_code == if is_near_miss { 1 } else { 0 }
      }
    }
  })
}

test "megabits aren't taken for megabytes" with scenarios {
  with_downlink(() => {
    result = run_command("plan {arguments} -c 3 --bytes 20Mb")
    expect result.exit_code == 2 and result.stdout == ""
    expect result.stderr.contains("--bytes") and result.stderr.contains("bytes, not bits")
  })
}

test "the error for a bad limit says that it begins at 1" with scenarios {
  with_downlink(() => {
    result = run_command("plan {arguments} -c 3 -b 1K --longest {each("x", "0")}")
    expect result.stderr.contains("--longest must be a size from 1 to 2^62 bytes")
  })
}

test "wherever a size is read, a unit of bytes has its value and one of bits is refused"
    with scenarios {
  set_time_limit(120s)
  with_downlink(() => {
    (prefix, scale) = each(
      ("", 1),
      ("K", 1000),
      ("k", 1000),
      ("Ki", 1 << 10),
      ("M", 1_000_000),
      ("Mi", 1 << 20),
      ("G", 1_000_000_000),
      ("gi", 1 << 30),
      ("T", 1_000_000_000_000),
      ("Pi", 1 << 50),
    )
    manifest = "a,{30 * scale},"
    for ending in ["", "B", "b"] {
      size = "20{prefix}{ending}"
      for (result, bad_exit) in [
        (plan_march(manifest, "", "-c 1 --bytes {size}"), 2),
        (plan_march(manifest, "", "-c 1 -b 99PiB --longest {size}"), 2),
        (schedule(manifest, "", "{mon},1,99PiB", options: "--longest {size}"), 2),
        (schedule(manifest, "", "{mon},1,{size}"), 1),
      ] {
        if ending == "b" {
          expect result.exit_code == bad_exit and result.stdout == ""
          expect result.stderr.contains("sizes are in bytes, not bits")
        } else {
          expect result.stdout.contains(",a,0,{20 * scale},,\n")
        }
      }
    }
  })
}
