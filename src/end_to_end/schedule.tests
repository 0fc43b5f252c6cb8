// What `schedule` prints when nothing has been sent.
import server/scenarios { CommandResult }
import /src/main
import ./helpers { mon, schedule, schedule_header, tue, wed, with_downlink }

with main

test "a schedule of one pass is the plan" with scenarios {
  with_downlink(() => {
    manifest = "b,60,2027-03-01T18:00:00Z\na,92,2027-03-01T06:00:00Z"
    result = schedule(manifest, "...{"x".repeat(87)}", "{mon},2,100")
    expect result.stdout.lines() == [
      schedule_header,
      "request,mon,a,0,92,2027-03-01T06:00:00Z,",
      "request,mon,b,0,8,2027-03-01T18:00:00Z,",
      "defer,,b,8,52,2027-03-01T18:00:00Z,budget",
    ]
    expect result.stderr.ends_with("13 requested, 52 over budget, 0 lost, 0 overwritten aboard.\n")
  })
}

test "files that the same passes reach are equal, so a large gap beats a merge" with scenarios {
  with_downlink(() => {
    manifest = """
      c,30,2027-03-05T00:00:00Z
      b,60,2027-03-01T18:00:00Z
      a,92,2027-03-01T06:00:00Z
      old,7,2027-03-01T00:00:00Z
      """
    expect schedule(manifest, "...{"x".repeat(87)}", "{mon},2,100\n{tue},2,1K") == CommandResult {
      stdout: """
        {schedule_header}
        request,mon,a,0,3,2027-03-01T06:00:00Z,
        request,mon,b,0,60,2027-03-01T18:00:00Z,
        request,tue,c,0,30,2027-03-05T00:00:00Z,
        defer,,old,0,7,2027-03-01T00:00:00Z,overwritten
        defer,,a,90,2,2027-03-01T06:00:00Z,lost

        """,
      stderr: """
        mon: Commands: 2 of 2. Bytes: 63 of 100.
        tue: Commands: 1 of 2. Bytes: 30 of 1,000.
        Missing bytes: 0 sent, 93 requested, 0 over budget, 2 lost, 7 overwritten aboard.

        """,
    }
  })
}

test "the larger gap comes back first, and isn't merged while a pass is free" with scenarios {
  with_downlink(() => {
    contents = "....{"x".repeat(40)}..........xxxxxx"
    result = schedule("a,60,", contents, "{tue},1,1KiB\nmon,2027-03-01T02:00:00+02:00,1,1K")
    expect result.stdout == "{schedule_header}\nrequest,mon,a,44,10,,\nrequest,tue,a,0,4,,\n"
    expect result.stderr.lines() == [
      "mon: Commands: 1 of 1. Bytes: 10 of 1,000.",
      "tue: Commands: 1 of 1. Bytes: 4 of 1,024.",
      "Missing bytes: 0 sent, 14 requested, 0 over budget, 0 lost, 0 overwritten aboard.",
    ]
  })
}

test "urgent gaps are merged to free a command, and a large gap spans two passes" with scenarios {
  with_downlink(() => {
    manifest = "b,120,\na,30,2027-03-02T00:00:00Z"
    result = schedule(manifest, "....xxxxxxxxxx..........xxxxxx", "{mon},2,50\n{tue},1,40")
    expect result.stdout.lines()[1..] == [
      "request,mon,a,0,24,2027-03-02T00:00:00Z,",
      "request,mon,b,0,26,,",
      "request,tue,b,26,40,,",
      "defer,,b,66,54,,budget",
    ]
    expect result.stderr.ends_with("80 requested, 54 over budget, 0 lost, 0 overwritten aboard.\n")
  })
}

test "a schedule saves everything if planning before each pass would" with scenarios {
  with_downlink(() => {
    passes = "{mon},1,7\n{tue},1,14\n{wed},1,10"
    result = schedule("a,21,2027-03-02T12:00:00Z", "..........x.....xxx..", passes)
    expect result.stdout.lines()[1..]
      == ["request,mon,a,0,7,2027-03-02T12:00:00Z,", "request,tue,a,7,14,2027-03-02T12:00:00Z,"]
    expect result.stderr.ends_with("17 requested, 0 over budget, 0 lost, 0 overwritten aboard.\n")
  })
}

test "each pass's part of a gap is divided from its own start" with scenarios {
  with_downlink(() => {
    passes = "{mon},10,150\n{tue},10,1K"
    result = schedule("a,410,", "x".repeat(10), passes, options: "--longest 100")
    expect result.stdout.lines() == [
      schedule_header,
      "request,mon,a,10,100,,",
      "request,mon,a,110,50,,",
      "request,tue,a,160,100,,",
      "request,tue,a,260,100,,",
      "request,tue,a,360,50,,",
    ]
    expect result.stderr.lines()[..2] == [
      "mon: Commands: 2 of 10. Bytes: 150 of 150.",
      "tue: Commands: 3 of 10. Bytes: 250 of 1,000.",
    ]
  })
}
