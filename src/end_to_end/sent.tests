// What `schedule` makes of the requests that are given back with --sent.
import server/scenarios { CommandResult, run_command, write_file }
import /src/main
import /src/samples
import ./helpers { arguments, mon, bad_input, schedule, schedule_header, tue, wed, with_downlink }

with main

test "a schedule that's given back is all sent, and nothing is added" with scenarios {
  with_downlink(() => {
    passes = "\"a,\"\"b\",2027-03-01T00:00:00Z,1,3\n{tue},2,9"
    first = schedule("a,30,", "..x....xx...x", passes)
    expect first.stdout.count("request,") == 2
    expect schedule("a,30,", "..x....xx...x", passes, first.stdout).stdout
      == first.stdout.replace("request,", "sent,")
  })
}

test "a past pass's request is wanted again, and a coming one's isn't merged over" with scenarios {
  with_downlink(() => {
    contents = "..........xxxxxxxxxx..........xxxxxxxxxx.....xxxxx"
    sent = """
      {schedule_header}
      request,sun,a,0,10,,
      request,tue,a,20,10,,
      defer,,a,40,5,,budget
      """
    result = schedule("a,50,", contents, "{mon},1,1K\n{tue},1,1K", sent)
    expect result.stdout.lines()
      == [schedule_header, "request,mon,a,0,10,,", "sent,tue,a,20,10,,", "defer,,a,40,5,,budget"]
    expect result.stderr.lines() == [
      `downlink: warning: "sent.csv": left out the requests for sun, which isn't one of the passes`,
      "mon: Commands: 1 of 1. Bytes: 10 of 1,000.",
      "tue: Commands: 1 of 1. Bytes: 10 of 1,000.",
      "Missing bytes: 10 sent, 10 requested, 5 over budget, 0 lost, 0 overwritten aboard.",
    ]
  })
}

test "a sent request counts against its pass even if its bytes have arrived" with scenarios {
  with_downlink(() => {
    sent = "pass,file,offset,length\nmon,a,30,20\nmon,a,0,5\n"
    result = schedule("a,100,", "x".repeat(40), "{mon},3,55", sent)
    expect result.stdout.lines()[1..] == [
      "sent,mon,a,0,5,,", "sent,mon,a,30,20,,", "request,mon,a,50,30,,", "defer,,a,80,20,,budget",
    ]
    expect result.stderr.lines() == [
      "mon: Commands: 3 of 3. Bytes: 55 of 55.",
      "Missing bytes: 10 sent, 30 requested, 20 over budget, 0 lost, 0 overwritten aboard.",
    ]
  })
}

test "a sent row is one command, however long it is" with scenarios {
  with_downlink(() => {
    passes = "{mon},10,450\n{tue},10,1K"
    sent = "pass,file,offset,length\nmon,a,10,300\n"
    result = schedule("a,810,2027-03-02T00:00:00Z", "x".repeat(10), passes, sent, "--longest 100")
    expect result.stdout.lines()[1..] == [
      "sent,mon,a,10,300,2027-03-02T00:00:00Z,",
      "request,mon,a,310,100,2027-03-02T00:00:00Z,",
      "request,mon,a,410,50,2027-03-02T00:00:00Z,",
      "defer,,a,460,350,2027-03-02T00:00:00Z,lost",
    ]
    expect result.stderr.starts_with("mon: Commands: 3 of 10. Bytes: 450 of 450.\n")
  })
}

test "a schedule saves what plans would with the budgets that sent requests leave" with scenarios {
  with_downlink(() => {
    manifest = "b,5,2027-03-02T12:00:00Z\na,14,2027-03-02T12:00:00Z\nc,20,"
    passes = "{mon},3,25\n{tue},1,16\n{wed},1,10"
    sent = "pass,file,offset,length\nmon,c,0,20\n"
    result = schedule(manifest, "...xxxxx..xxx.", passes, sent, "--longest 16")
    expect result.stdout.lines()[1..] == [
      "request,mon,b,0,5,2027-03-02T12:00:00Z,",
      "sent,mon,c,0,20,,",
      "request,tue,a,0,14,2027-03-02T12:00:00Z,",
    ]
    expect result.stderr.contains("20 sent, 11 requested, 0 over budget, 0 lost, 0 overwritten")
  })
}

fn schedule_after(sent_rows: Str) -> CommandResult {
  manifest = "a,100,\nb,9,2027-03-02T00:00:00Z"
  schedule(
    manifest,
    "x".repeat(40),
    "{mon},2,50\n{tue},3,1K",
    "pass,file,offset,length\n{sent_rows}",
  )
}

test "sent requests that break a rule end the run with no report" with scenarios {
  with_downlink(() => {
    expect schedule_after("mon,a,40,20\ntue,a,59,10")
      == bad_input(`"sent.csv": two requests for a overlap at offset 59`)
    expect schedule_after("mon,a,0,1\nmon,a,1,1\nmon,b,0,1")
      == bad_input(`"sent.csv": the requests for mon take more commands than it has`)
    expect schedule_after("mon,a,0,51")
      == bad_input(`"sent.csv": the requests for mon take more bytes than it has`)
    expect schedule_after("tue,b,0,1")
      == bad_input(`"sent.csv": "b" is overwritten by the time of tue`)
    expect schedule_after("tue,b,0,0") == bad_input(`"sent.csv": line 2: the request is empty`)
  })
}

test "a second --sent adds to the first" with scenarios {
  with_downlink(() => {
    write_file("wed.csv", "length,offset,file,pass\n100,0,c,wed\n")
    manifest = "a,100,2027-03-02T00:00:00Z\nb,100,\nc,100,"
    monday = "pass,file,offset,length\nmon,b,0,100\n"
    result = schedule(manifest, "", "{mon},1,100\n{wed},2,200", monday, "--sent wed.csv")
    expect result.stdout.lines()[1..]
      == ["sent,mon,b,0,100,,", "sent,wed,c,0,100,,", "defer,,a,0,100,2027-03-02T00:00:00Z,lost"]
    expect result.stderr.contains("200 sent, 0 requested, 0 over budget, 100 lost, 0 overwritten")
  })
}

test "sent files that only break a rule together are all named" with scenarios {
  with_downlink(() => {
    write_file("more.csv", "pass,file,offset,length\nmon,a,50,1\n")
    sent = "pass,file,offset,length\nmon,a,0,1\n"
    expect schedule("a,100,", "", "{mon},1,9", sent, "--sent more.csv")
      == bad_input(`"more.csv, sent.csv": the requests for mon take more commands than it has`)
  })
}

type SentPass = mon | tue | over
type Uplink = Int where 0 <= it < 3
data SentRow { uplink: Uplink, pass: SentPass, is_urgent: Bool, span: samples.SmallSpan }

fn sent_csv(rows: [SentRow]) -> Text {
  lines = rows.map(row => {
    "{row.pass.name},{if row.is_urgent { "b" } else { "a" }},{row.span.start},{row.span.length}\n"
  })

  "pass,file,offset,length\n{lines.join("")}"
}

// The messages, but for the files that they name.
fn remarks(result: CommandResult) -> List<Text> {
  result.stderr.lines().map(line => "{line.cut_text(`.csv": `).1 else line}")
}

test "sent requests count the same, however they're shared among files" (rows: [SentRow?; 5])
    with scenarios {
  set_time_limit(120s)
  all = rows.filter_map(row => row).sorted_by(row => row.uplink)
  with_downlink(() => {
    manifest = "a,48,\nb,48,2027-03-02T00:00:00Z"
    together = schedule(manifest, "xxx..xx", "{mon},2,12\n{tue},3,20", sent_csv(all))
    for n in 0..3 {
      write_file("{n}.csv", sent_csv(all.filter(row => row.uplink == n)))
    }

    apart =
      run_command("schedule {arguments} --passes passes.csv --sent 0.csv --sent 1.csv --sent 2.csv")
    expect apart.exit_code == together.exit_code and apart.stdout == together.stdout
    expect remarks(apart) == remarks(together)
  })
}
