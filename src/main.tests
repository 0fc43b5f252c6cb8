// The simulated machine on which tests run the real main, and the tests of all its commands at
// once. end_to_end/ has the others, by subject. test/sparse.py uses real sparse files.
import csv
import server/scenarios { run_command, start_command, write_file }
import ./end_to_end/helpers { arguments, with_downlink }
import ./end_to_end/model { ModelFile, Overwrite, expected_counts, expected_map, names }
import ./ranges

with main

// Runs the scene on a machine that has the program, and no files.
pub fn with_machine(scene: fn()) { scenarios.run(main, autostart: false, scene) }

// This covers what the proofs leave out, from the text of the inputs to that of the output.
test "map, survey, plan and schedule agree with a model of each byte" (
  files: [ModelFile; 3],
  commands: model.Commands,
  bytes: model.Bytes,
  longest: model.SmallLimit,
) with scenarios {
  set_time_limit(120s)
  states = files.map(file => file.states())
  inputs = "{arguments} --log b.csv"
  with_machine(() => {
    model.write_inputs(files)
    expect csv.rows(run_command("map {inputs}").stdout, ',') == expected_map(states)

    table = run_command("survey {inputs}").stdout.lines().map(line => line.words().list().join(" "))
    expect table[1..]
      == List.filled_by(files.size, n => expected_counts(names[n], states[n]))
        + [expected_counts("(all files)", states.flat_map(of_file => of_file))]

    printed = run_command("plan {inputs} -c {commands} -b {bytes} --at {Overwrite.past.time}")
    model.check_plan(printed, files, states, commands, bytes, none)
    limited = run_command(
      "plan {inputs} -c {commands} -b {bytes} --at {Overwrite.past.time} --longest {longest}"
    )
    model.check_plan(limited, files, states, commands, bytes, longest)

    // But for its column of passes, a schedule of that one resend is the same list.
    write_file("p.csv", "pass,at,commands,bytes\nmon,{Overwrite.past.time},{commands},{bytes}\n")
    scheduled = csv.rows(run_command("schedule {inputs} --passes p.csv").stdout, ',')
    expect scheduled.map(row => row[..1] + row[2..]) == csv.rows(printed.stdout, ',')
    divided = run_command("schedule {inputs} --passes p.csv --longest {longest}").stdout
    expect csv.rows(divided, ',').map(row => row[..1] + row[2..]) == csv.rows(limited.stdout, ',')
  })
}

test "the largest sizes are counted exactly" with scenarios {
  with_downlink(() => {
    half = ranges.max_offset / 2
    write_file("manifest.csv", "file,size,overwritten_at\nimage,{half},\nradar,{half},\n")
    expect run_command("survey {arguments}").stdout.contains(" {(2 * half - 16).with_commas()} ")
    expect run_command("plan {arguments} -c 3 -b {2 * half}").stderr
      .contains("{(2 * half - 8).with_commas()} requested, 0 over budget")
  })
}

test "lost output isn't reported as success" with scenarios {
  with_downlink(() => {
    process = start_command("map {arguments}")
    process.close_output()
    expect process.wait_for_exit(1m) == 3
  })
}
