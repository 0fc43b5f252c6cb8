// These tests run the real main on a simulated machine. test/sparse.py uses real sparse files.
import csv
import grants
import tasks
import server/scenarios { CommandResult, run_command, start_command, write_file }
import ./extents { Extent, Extents, OpenedFile }
import ./model { ModelFile, Overwrite, expected_counts, expected_map, names }
import ./ranges

// In every file, bytes 8 to 16 are a hole.
shared type FakeExtents {}

FakeExtents is Extents {
  fn allocated(self, _folder: grants.Readable, file: OpenedFile) -> List<Extent> {
    var found = List<Extent>()
    if file.size > 0 { found.push(Extent { start: 0, end: min(file.size, 8) }) }
    if file.size > 16 { found.push(Extent { start: 16, end: file.size }) }
    found
  }
}

with Extents = FakeExtents {}

const arguments = "--folder data --manifest manifest.csv --log a.csv"

fn with_downlink(scene: fn()) {
  scenarios.run(main, autostart: false, () => {
    write_file(
      "manifest.csv",
      "file,size,overwritten_at\nimage,30,2100-01-02T00:00:00Z\nradar,10,2100-01-01T00:00:00Z\n",
    )
    write_file("a.csv", "file,offset,length\nimage,0,4\nimage,16,4\n")
    write_file("data/image", concat(["abcd", List.filled(16, u8(0)), "wxyz"]))
    scene()
  })
}

test "the map tells real zeros from the others" with scenarios {
  with_downlink(() => {
    expect run_command("map {arguments}") == CommandResult {
      stdout: """
        file,offset,length,state
        image,0,4,received
        image,4,4,unfilled
        image,8,8,hole
        image,16,4,zeros
        image,20,4,unlogged
        image,24,6,hole
        radar,0,10,hole

        """,
    }
  })
}

test "the survey counts the bytes in each state" with scenarios {
  with_downlink(() => {
    expect run_command("survey {arguments}") == CommandResult {
      stdout: """
        file         arrived  received  zeros  hole  unfilled  unlogged  disputed  damaged
        image          26.6%         4      4    14         4         4         0        0
        radar           0.0%         0      0    10         0         0         0        0
        (all files)    20.0%         4      4    24         4         4         0        0

        """,
    }
  })
}

test "the plan asks for the urgent file first, and defers the rest" with scenarios {
  with_downlink(() => {
    expect run_command("plan {arguments} --commands 2 --bytes 15") == CommandResult {
      stdout: """
        action,file,offset,length,overwritten_at,reason
        request,radar,0,10,2100-01-01T00:00:00Z,
        request,image,4,5,2100-01-02T00:00:00Z,
        defer,image,9,7,2100-01-02T00:00:00Z,budget
        defer,image,20,10,2100-01-02T00:00:00Z,budget

        """,
      stderr: """
        Commands: 2 of 2. Bytes: 15 of 15.
        Missing bytes: 15 requested, 17 over budget, 0 overwritten aboard.

        """,
    }
  })
}

test "data that's gone by the time of the resend is listed, and not requested" with scenarios {
  with_downlink(() => {
    expect run_command("plan {arguments} -c 9 -b 2KiB --at 2100-01-01T00:00:00Z") == CommandResult {
      stdout: """
        action,file,offset,length,overwritten_at,reason
        request,image,4,12,2100-01-02T00:00:00Z,
        request,image,20,10,2100-01-02T00:00:00Z,
        defer,radar,0,10,2100-01-01T00:00:00Z,overwritten

        """,
      stderr: """
        Commands: 2 of 9. Bytes: 22 of 2,048.
        Missing bytes: 22 requested, 0 over budget, 10 overwritten aboard.

        """,
    }
  })
}

test "the resend is now, unless a time is given" with scenarios {
  with_downlink(() => {
    write_file("manifest.csv", "file,size,overwritten_at\nimage,30,{Clock.now() + 1h}\n")
    expect run_command("plan {arguments} -c 9 -b 1K").stderr.contains("22 requested")
    _ = tasks.sleep(1h)
    expect run_command("plan {arguments} -c 9 -b 1K").stderr.contains("22 overwritten")
  })
}

test "both budgets are required, and have to be in range" with scenarios {
  with_downlink(() => {
    for budgets in ["-c 1", "-b 1", "-c -1 -b 1", "-c 1 -b -1", "-c 1 -b 5000P", "-c 1 -b many"] {
      expect run_command("plan {arguments} {budgets}").exit_code == 2
    }
  })
}

test "what's left out of a survey gets a warning" with scenarios {
  with_downlink(() => {
    write_file("b.csv", "file,offset,length\nother,0,1\nradar,0,1")
    write_file("data/radar", "12345678901")
    result = run_command("map {arguments} --log b.csv")
    expect result.exit_code == 0
    expect result.stderr.lines() == [
      `downlink: warning: "b.csv": left out its last line, which has no line ending yet`,
      `downlink: warning: "b.csv": receipts for files that aren't in the manifest: 1`,
      `downlink: warning: "radar": only the 10 bytes that the manifest gives it are surveyed`,
    ]
  })
}

fn refusal(message: Str) -> CommandResult {
  CommandResult { exit_code: 1, stderr: "downlink: {message}\n" }
}

test "a bad input ends the run with no report" with scenarios {
  with_downlink(() => {
    expect run_command("map {arguments} --log b.csv") == refusal(`"b.csv": no such file or folder`)
    expect run_command("map -f typo -m manifest.csv -l a.csv")
      == refusal(`"typo": no such file or folder`)
    write_file("b.csv", "file,offset,length\nradar,5,6\n")
    expect run_command("map {arguments} --log b.csv")
      == refusal(`"b.csv": line 2: the piece ends past the 10 bytes that the manifest gives radar`)
    write_file("b.csv", "file,offset,length\nradar,five,1\n")
    expect run_command("map {arguments} --log b.csv")
      == refusal(`"b.csv": offset: must be a whole number, on line 2`)
    write_file("data/radar/part", "")
    expect run_command("map {arguments}") == refusal(`"data/radar": it's a folder`)
    expect run_command("map -f data -m manifest.csv").exit_code == 2
  })
}

test "a log or a manifest that can't be parsed is named, with what's wrong" with scenarios {
  with_downlink(() => {
    write_file("a.csv", concat(["file,offset,length\nimage", [0xff], ",0,4\n"]))
    expect run_command("map {arguments}") == refusal(`"a.csv": the log isn't UTF-8`)
    write_file("a.csv", "image,0,4\n")
    expect run_command("survey {arguments}")
      == refusal(`"a.csv": the first line must name the columns file, offset and length`)
    write_file("a.csv", "file,offset,length,crc32\nimage,0,4,\nimage,4,4,bad\n")
    expect run_command("plan {arguments} -c 1 -b 1")
      == refusal(`"a.csv": line 3: crc32 must be 8 hex digits, or blank`)
    write_file("manifest.csv", "image,30,\n")
    expect run_command("map {arguments}") == refusal(
      `"manifest.csv": the first line must name the columns file, size and overwritten_at`
    )
  })
}

test "a damaged piece doesn't pass because its checksum's column is misspelled" with scenarios {
  with_downlink(() => {
    write_file("a.csv", "file,offset,length,CRC32\nimage,0,4,00000000\n")
    expect run_command("map {arguments}")
      == refusal(`"a.csv": the column CRC32 must be spelled crc32`)
  })
}

test "lost output isn't reported as success" with scenarios {
  with_downlink(() => {
    process = start_command("map {arguments}")
    process.close_output()
    expect process.wait_for_exit(1m) == 3
  })
}

test "the largest sizes are counted exactly" with scenarios {
  with_downlink(() => {
    half = ranges.max_offset / 2
    write_file("manifest.csv", "file,size,overwritten_at\nimage,{half},\nradar,{half},\n")
    expect run_command("survey {arguments}").stdout.contains(" {(2 * half - 16).with_commas()} ")
    expect run_command("plan {arguments} -c 3 -b {2 * half}").stderr
      .contains("{(2 * half - 8).with_commas()} requested, 0 over budget")
  })
}

// This covers what the proofs leave out, from the text of the inputs to that of the output.
test "map, survey and plan agree with a model of each byte" (
  files: [ModelFile; 3],
  commands: model.Commands,
  bytes: model.Bytes,
) with scenarios {
  set_time_limit(120s)
  states = files.map(file => file.states())
  inputs = "{arguments} --log b.csv"
  scenarios.run(main, autostart: false, () => {
    model.write_inputs(files)
    expect csv.rows(run_command("map {inputs}").stdout, ',') == expected_map(states)

    table = run_command("survey {inputs}").stdout.lines().map(line => line.words().list().join(" "))
    expect table[1..]
      == List.filled_by(files.size, n => expected_counts(names[n], states[n]))
        + [expected_counts("(all files)", states.flat_map(of_file => of_file))]

    printed = run_command("plan {inputs} -c {commands} -b {bytes} --at {Overwrite.past.time}")
    model.check_plan(printed, files, states, commands, bytes)
  })
}
