// These tests run the real main on a simulated machine. test/sparse.py uses real sparse files.
import grants
import server/scenarios { CommandResult, run_command, start_command, write_file }
import ./extents { Extent, Extents, OpenedFile }

// In every file, bytes 8 to 16 are a hole.
shared type FakeExtents {}

FakeExtents is Extents {
  fn allocated(self, _folder: grants.Readable, file: OpenedFile) -> List<Extent> {
    var found = List<Extent>()
    if file.size > 0 { found.push(Extent { start: 0, end: min(file.size, 8) }) }
    if file.size > 16 { found.push(Extent { start: 16, end: file.size }) }
    found
  }
}

with Extents = FakeExtents {}

const arguments = "--folder data --manifest manifest.csv --log a.csv"

fn with_downlink(scene: fn()) {
  scenarios.run(main, autostart: false, () => {
    write_file(
      "manifest.csv",
      "file,size,overwritten_at\nimage,30,2100-01-02T00:00:00Z\nradar,10,2100-01-01T00:00:00Z\n",
    )
    write_file("a.csv", "file,offset,length\nimage,0,4\nimage,16,4\n")
    write_file("data/image", concat(["abcd", List.filled(16, u8(0)), "wxyz"]))
    scene()
  })
}

test "the map tells real zeros from the others" with scenarios {
  with_downlink(() => {
    expect run_command("map {arguments}") == CommandResult {
      stdout: """
        file,offset,length,state
        image,0,4,received
        image,4,4,unfilled
        image,8,8,hole
        image,16,4,zeros
        image,20,4,unlogged
        image,24,6,hole
        radar,0,10,hole

        """,
    }
  })
}

test "the survey counts the bytes in each state" with scenarios {
  with_downlink(() => {
    expect run_command("survey {arguments}") == CommandResult {
      stdout: """
        file         arrived  received  zeros  hole  unfilled  unlogged  disputed  damaged
        image          26.6%         4      4    14         4         4         0        0
        radar           0.0%         0      0    10         0         0         0        0
        (all files)    20.0%         4      4    24         4         4         0        0

        """,
    }
  })
}

test "what's left out of a survey gets a warning" with scenarios {
  with_downlink(() => {
    write_file("b.csv", "file,offset,length\nother,0,1\nradar,0,1")
    write_file("data/radar", "12345678901")
    result = run_command("map {arguments} --log b.csv")
    expect result.exit_code == 0
    expect result.stderr.lines() == [
      `downlink: warning: "b.csv": left out its last line, which has no line ending yet`,
      `downlink: warning: "b.csv": receipts for files that aren't in the manifest: 1`,
      `downlink: warning: "radar": only the 10 bytes that the manifest gives it are surveyed`,
    ]
  })
}

fn refusal(message: Str) -> CommandResult {
  CommandResult { exit_code: 1, stderr: "downlink: {message}\n" }
}

test "a bad input ends the run with no report" with scenarios {
  with_downlink(() => {
    expect run_command("map {arguments} --log b.csv") == refusal(`"b.csv": no such file or folder`)
    expect run_command("map -f typo -m manifest.csv -l a.csv")
      == refusal(`"typo": no such file or folder`)
    write_file("b.csv", "file,offset,length\nradar,5,6\n")
    expect run_command("map {arguments} --log b.csv")
      == refusal(`"b.csv": line 2: the piece ends past the 10 bytes that the manifest gives radar`)
    write_file("data/radar/part", "")
    expect run_command("map {arguments}") == refusal(`"data/radar": it's a folder`)
    expect run_command("map -f data -m manifest.csv").exit_code == 2
  })
}

test "lost output isn't reported as success" with scenarios {
  with_downlink(() => {
    process = start_command("map {arguments}")
    process.close_output()
    expect process.wait_for_exit(1m) == 3
  })
}
