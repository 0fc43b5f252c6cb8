// Which inputs are refused, and which get a warning.
import server/scenarios { run_command, write_file }
import /src/main { with_machine }
import ./helpers { arguments, mon, bad_input, schedule, with_downlink }
import ./model { ModelFile, Overwrite }

with main

test "what's left out of a survey gets a warning" with scenarios {
  with_downlink(() => {
    write_file("b.csv", "file,offset,length\nother,0,1\nradar,0,1")
    write_file("data/radar", "12345678901")
    result = run_command("map {arguments} --log b.csv")
    expect result.exit_code == 0
    expect result.stderr.lines() == [
      `downlink: warning: "b.csv": left out its last line, which has no line ending yet`,
      `downlink: warning: "b.csv": receipts for files that aren't in the manifest: 1`,
      `downlink: warning: "radar": only the 10 bytes that the manifest gives it are surveyed`,
    ]
  })
}

test "a bad input ends the run with no report" with scenarios {
  with_downlink(() => {
    expect run_command("map {arguments} --log b.csv")
      == bad_input(`"b.csv": no such file or folder`)
    expect run_command("map -f typo -m manifest.csv -l a.csv")
      == bad_input(`"typo": no such file or folder`)
    write_file("b.csv", "file,offset,length\nradar,5,6\n")
    expect run_command("map {arguments} --log b.csv") == bad_input(
      `"b.csv": line 2: the piece ends past the 10 bytes that the manifest gives radar`
    )
    write_file("b.csv", "file,offset,length\nradar,five,1\n")
    expect run_command("map {arguments} --log b.csv")
      == bad_input(`"b.csv": offset: must be a whole number, on line 2`)
    write_file("data/radar/part", "")
    expect run_command("map {arguments}") == bad_input(`"data/radar": it's a folder`)
    expect run_command("map -f data -m manifest.csv").exit_code == 2
  })
}

test "a log or a manifest that can't be parsed is named, with what's wrong" with scenarios {
  with_downlink(() => {
    write_file("a.csv", concat(["file,offset,length\nimage", [0xff], ",0,4\n"]))
    expect run_command("map {arguments}") == bad_input(`"a.csv": the log isn't UTF-8`)
    write_file("a.csv", "image,0,4\n")
    expect run_command("survey {arguments}")
      == bad_input(`"a.csv": the first line must name the columns file, offset and length`)
    write_file("a.csv", "file,offset,length,crc32\nimage,0,4,\nimage,4,4,bad\n")
    expect run_command("plan {arguments} -c 1 -b 1")
      == bad_input(`"a.csv": line 3: crc32 must be 8 hex digits, or blank`)
    write_file("manifest.csv", "image,30,\n")
    expect run_command("map {arguments}") == bad_input(
      `"manifest.csv": the first line must name the columns file, size and overwritten_at`
    )
  })
}

test "one receipt past its file's end spoils the whole log" with scenarios {
  with_downlink(() => {
    write_file("a.csv", "file,offset,length\nradar,0,5\nradar,5,6\n")
    expect run_command("survey {arguments}") == bad_input(
      `"a.csv": line 3: the piece ends past the 10 bytes that the manifest gives radar`
    )
  })
}

test "the manifest can't name a file outside the folder" with scenarios {
  with_downlink(() => {
    write_file("secret", "x".repeat(10))
    write_file("manifest.csv", "file,size,overwritten_at\nimage,30,\n../secret,10,\n")
    expect run_command("map {arguments}") == bad_input(
      `"manifest.csv": file: must be a relative path with no empty, . or .. part, on line 3`
    )
  })
}

test "the passes are required, and a bad or missing file is named" with scenarios {
  with_downlink(() => {
    expect run_command("schedule {arguments}").exit_code == 2
    expect run_command("schedule {arguments} --passes passes.csv")
      == bad_input(`"passes.csv": no such file or folder`)
    expect schedule("a,100,", "x", "{mon},3,1K\nagain,2027-03-01T01:00:00+01:00,3,1K")
      == bad_input(`"passes.csv": line 3: again is at the same time as another pass`)
    expect schedule("a,100,", "x", "{mon},3,1K").exit_code == 0
    expect run_command("schedule {arguments} --passes passes.csv --sent sent.csv")
      == bad_input(`"sent.csv": no such file or folder`)
  })
}

test "a saved plan or map is refused as a log" with scenarios {
  with_downlink(() => {
    (command, column) = each(("plan -c 9 -b 1K", "action"), ("map", "state"))
    write_file("b.csv", run_command("{command} {arguments}").stdout)
    expect run_command("survey {arguments} --log b.csv")
      == bad_input(`"b.csv": the column ` + column + " belongs to a report, not a log of receipts")
  })
}

test "nothing that the program prints counts as a receipt" (files: [ModelFile; 3]) with scenarios {
  set_time_limit(120s)
  inputs = "{arguments} --log b.csv"
  with_machine(() => {
    model.write_inputs(files)
    write_file("p.csv", "pass,at,commands,bytes\nmon,{Overwrite.past.time},2,20\n")
    for command in ["survey", "map", "plan -c 2 -b 20", "schedule --passes p.csv"] {
      result = run_command("{command} {inputs}")
      expect result.exit_code == 0

      // It may be saved by itself, or added to the end of a log.
      for printed in [result.stdout, result.stderr].filter(text => not text.is_empty()) {
        for start in ["", "file,offset,length\n", "file,offset,length,crc32\n"] {
          write_file("saved.csv", start + printed)
          again = run_command("map {inputs} --log saved.csv")
          expect again.exit_code == 1 and again.stdout == "" and again.stderr.contains("saved.csv")
        }
      }
    }
  })
}
