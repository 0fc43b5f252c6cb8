// What `plan` prints.
import tasks
import server/scenarios { CommandResult, run_command, write_file }
import /src/main
import ./helpers { arguments, plan_march, with_downlink, write_solid }

with main

test "the plan asks for the urgent file first, and defers the rest" with scenarios {
  with_downlink(() => {
    expect run_command("plan {arguments} --commands 2 --bytes 15") == CommandResult {
      stdout: """
        action,file,offset,length,overwritten_at,reason
        request,radar,0,10,2100-01-01T00:00:00Z,
        request,image,4,5,2100-01-02T00:00:00Z,
        defer,image,9,7,2100-01-02T00:00:00Z,budget
        defer,image,20,10,2100-01-02T00:00:00Z,budget

        """,
      stderr: """
        Commands: 2 of 2. Bytes: 15 of 15.
        Missing bytes: 15 requested, 17 over budget, 0 overwritten aboard.

        """,
    }
  })
}

test "data that's gone by the time of the resend is listed, and not requested" with scenarios {
  with_downlink(() => {
    expect run_command("plan {arguments} -c 9 -b 2KiB --at 2100-01-01T00:00:00Z") == CommandResult {
      stdout: """
        action,file,offset,length,overwritten_at,reason
        request,image,4,12,2100-01-02T00:00:00Z,
        request,image,20,10,2100-01-02T00:00:00Z,
        defer,radar,0,10,2100-01-01T00:00:00Z,overwritten

        """,
      stderr: """
        Commands: 2 of 9. Bytes: 22 of 2,048.
        Missing bytes: 22 requested, 0 over budget, 10 overwritten aboard.

        """,
    }
  })
}

test "the resend is now, unless a time is given" with scenarios {
  with_downlink(() => {
    write_file("manifest.csv", "file,size,overwritten_at\nimage,30,{Clock.now() + 1h}\n")
    expect run_command("plan {arguments} -c 9 -b 1K").stderr.contains("22 requested")
    _ = tasks.sleep(1h)
    expect run_command("plan {arguments} -c 9 -b 1K").stderr.contains("22 overwritten")
  })
}

test "a piece whose receipt is half written is requested again" with scenarios {
  with_downlink(() => {
    write_solid("a,30,", "file,offset,length\na,0,10\na,10,20", [("a", "x".repeat(30))])
    result = run_command("plan {arguments} -c 3 -b 1K --at 2027-03-01T00:00:00Z")
    expect result.stdout == "action,file,offset,length,overwritten_at,reason\nrequest,a,10,20,,\n"
    expect result.exit_code == 0 and result.stderr.contains("no line ending")
  })
}

test "deferred ranges go by overwrite time, which is printed in UTC" with scenarios {
  with_downlink(() => {
    manifest = """
      never,9,
      "day1/a,b",45,2027-03-02T02:00:00+02:00
      gone,7,2027-03-01T01:00:00+01:00
      """
    write_solid(manifest, "file,offset,length\n\"day1/a,b\",0,5\n", [("day1/a,b", "xxxxx")])
    expect run_command("plan {arguments} -c 5 -b 25 --at 2027-03-01T00:00:00Z") == CommandResult {
      stdout: """
        action,file,offset,length,overwritten_at,reason
        request,"day1/a,b",5,25,2027-03-02T00:00:00Z,
        defer,gone,0,7,2027-03-01T00:00:00Z,overwritten
        defer,"day1/a,b",30,15,2027-03-02T00:00:00Z,budget
        defer,never,0,9,,budget

        """,
      stderr: """
        Commands: 1 of 5. Bytes: 25 of 25.
        Missing bytes: 25 requested, 24 over budget, 7 overwritten aboard.

        """,
    }
  })
}

test "the nearest gaps of any file are merged until the commands are enough" with scenarios {
  with_downlink(() => {
    write_solid(
      "a,60,2027-03-02T00:00:00Z\nb,20,2027-03-03T00:00:00Z",
      "file,offset,length\na,5,3\na,12,38\nb,4,10\n",
      [("a", "x".repeat(60)), ("b", "x".repeat(20))],
    )
    result = run_command("plan {arguments} -c 3 -b 1K --at 2027-03-01T00:00:00Z")
    expect result.stdout.lines()[1..] == [
      "request,a,0,12,2027-03-02T00:00:00Z,",
      "request,a,50,10,2027-03-02T00:00:00Z,",
      "request,b,0,20,2027-03-03T00:00:00Z,",
    ]
    expect result.exit_code == 0
      and result.stderr.starts_with("Commands: 3 of 3. Bytes: 42 of 1,000.")
  })
}

test "a range that's longer than the limit has a row for each request" with scenarios {
  with_downlink(() => {
    result = plan_march("a,280,2027-03-02T00:00:00Z", "x".repeat(30), "-c 10 -b 1K --longest 100")
    expect result == CommandResult {
      stdout: """
        action,file,offset,length,overwritten_at,reason
        request,a,30,100,2027-03-02T00:00:00Z,
        request,a,130,100,2027-03-02T00:00:00Z,
        request,a,230,50,2027-03-02T00:00:00Z,

        """,
      stderr: """
        Commands: 3 of 10. Bytes: 250 of 1,000.
        Missing bytes: 250 requested, 0 over budget, 0 overwritten aboard.

        """,
    }
  })
}

test "a range of exactly the limit stays whole, even if it's merged" with scenarios {
  with_downlink(() => {
    apart = plan_march("a,56,", "xxxxx..........xxxxx...........xxxxx", "-c 10 -b 1K --longest 10")
    expect apart.stdout.lines()[1..] == [
      "request,a,5,10,,", "request,a,20,10,,", "request,a,30,1,,", "request,a,36,10,,",
      "request,a,46,10,,",
    ]
    expect apart.stderr.starts_with("Commands: 5 of 10. Bytes: 41 of 1,000.\n")

    merged = plan_march("a,30,", "....xxxxxxxxxx..........xxxxxx", "-c 1 -b 1K --longest 24")
    expect merged.stdout.lines()[1..] == ["request,a,0,24,,"]
    expect merged.stderr.starts_with("Commands: 1 of 1. Bytes: 24 of 1,000.\n")
  })
}

test "deferred rows aren't divided" with scenarios {
  with_downlink(() => {
    manifest = """
      late,9000,2027-03-05T00:00:00Z
      old,5000,2027-03-01T00:00:00Z
      a,2500,2027-03-02T00:00:00Z
      """
    result = plan_march(manifest, "xxxx", "-c 20 -b 4K --longest 1KiB")
    expect result.stdout.lines()[1..] == [
      "request,a,4,1024,2027-03-02T00:00:00Z,",
      "request,a,1028,1024,2027-03-02T00:00:00Z,",
      "request,a,2052,448,2027-03-02T00:00:00Z,",
      "request,late,0,1024,2027-03-05T00:00:00Z,",
      "request,late,1024,480,2027-03-05T00:00:00Z,",
      "defer,old,0,5000,2027-03-01T00:00:00Z,overwritten",
      "defer,late,1504,7496,2027-03-05T00:00:00Z,budget",
    ]
    expect result.stderr.starts_with("Commands: 5 of 20. Bytes: 4,000 of 4,000.\n")
  })
}
