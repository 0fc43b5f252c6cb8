// Which command lines are refused, and how a size is read.
import server/scenarios { run_command, write_file }
import /src/main
import ./helpers { arguments, mon, plan_march, bad_input, schedule, with_downlink }

with main

test "both budgets are required, and have to be in range" with scenarios {
  with_downlink(() => {
    for budgets in ["-c 1", "-b 1", "-c -1 -b 1", "-c 1 -b -1", "-c 1 -b 5000P", "-c 1 -b many"] {
      expect run_command("plan {arguments} {budgets}").exit_code == 2
    }
  })
}

// The options come from the help, so one that's added later is tried too.
test "no option that's given twice loses either value" with scenarios {
  with_downlink(() => {
    write_file("p.csv", "pass,at,commands,bytes\n{mon},1,1\n")
    write_file("other.csv", "file,size,overwritten_at\nimage,30,\n")
    write_file("s.csv", "pass,file,offset,length\n")
    (command, own) = each(
      ("survey", ""),
      ("map", ""),
      ("plan", "--commands 1 --bytes 1 --at 2027-03-01T00:00:00Z --longest 1"),
      ("schedule", "--passes p.csv --sent s.csv --longest 1"),
    )
    given = "{arguments} {own}".words().list()
    line = "{command} {given.join(" ")}"
    expect run_command(line).exit_code == 0

    for help in run_command("{command} --help").stdout.lines() {
      spellings =
        help.words().filter(word => word.starts_with("-")).map(word => word.trim_suffix(","))
      if spellings.is_empty() or spellings.has("--help") { continue }
      long = spellings[spellings.size - 1]
      value = given[1 + (given.find(long) else panic("this test has no value for {long}"))]
      for name in spellings {
        if long == "--log" or long == "--sent" {
          for both in ["{line} {name} gone", line.replace(long, "{name} gone {long}")] {
            expect run_command(both) == bad_input(`"gone": no such file or folder`)
          }
        } else {
          for second in ["{name} {value}", "{long}={value}", "{name} other.csv"] {
            result = run_command("{line} {second}")
            expect result.exit_code == 2 and result.stdout == "" and result.stderr.contains(long)
          }
        }
      }
    }

    // The shared options may also come before the command.
    expect run_command("-l gone {line}") == bad_input(`"gone": no such file or folder`)
    expect run_command("{each("-f data", "-m manifest.csv")} {line}").exit_code == 2
  })
}

test "the limit has to be a size above zero, and is only for requests" with scenarios {
  with_downlink(() => {
    command = each("plan -c 1 -b 1", "schedule --passes passes.csv")
    for size in ["0", "0K", "-1", "long", "5000P"] {
      result = run_command("{command} {arguments} --longest {size}")
      expect result.exit_code == 2 and result.stdout == "" and result.stderr.contains("--longest")
    }

    expect run_command("{each("survey", "map")} {arguments} --longest 100").exit_code == 2
  })
}

test "the error for a bad limit says that it begins at 1" with scenarios {
  with_downlink(() => {
    result = run_command("plan {arguments} -c 3 -b 1K --longest {each("x", "0")}")
    expect result.stderr.contains("--longest must be a size from 1 to 2^62 bytes")
  })
}

test "wherever a size is read, a unit of bytes has its value and one of bits is refused"
    with scenarios {
  set_time_limit(120s)
  with_downlink(() => {
    (prefix, scale) = each(
      ("", 1),
      ("K", 1000),
      ("k", 1000),
      ("Ki", 1 << 10),
      ("M", 1_000_000),
      ("Mi", 1 << 20),
      ("G", 1_000_000_000),
      ("gi", 1 << 30),
      ("T", 1_000_000_000_000),
      ("Pi", 1 << 50),
    )
    manifest = "a,{30 * scale},"
    for ending in ["", "B", "b"] {
      size = "20{prefix}{ending}"
      for (result, source, bad_exit) in [
        (plan_march(manifest, "", "-c 1 --bytes {size}"), "--bytes", 2),
        (plan_march(manifest, "", "-c 1 -b 99PiB --longest {size}"), "--longest", 2),
        (schedule(manifest, "", "{mon},1,99PiB", options: "--longest {size}"), "--longest", 2),
        (schedule(manifest, "", "{mon},1,{size}"), "passes.csv", 1),
      ] {
        if ending == "b" {
          expect result.exit_code == bad_exit and result.stdout == ""
          expect result.stderr.contains(source)
          expect result.stderr.contains("sizes are in bytes, not bits")
        } else {
          expect result.stdout.contains(",a,0,{20 * scale},,\n")
        }
      }
    }
  })
}
