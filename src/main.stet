// The command line. README.md describes the commands and the formats.
import cli
import io
import ./inputs
import ./plan/planner
import ./ranges
import ./report { FileMap }
import ./resend/budget { Budget }
import ./resend/division
import ./resend/needs { Need }
import ./resend/sizes { ByteCount, Longest }
import ./schedule/scheduler
import ./sheet
import ./survey/byte_map
import ./survey/manifest { Manifest }
import ./survey/receipts { Receipts }
import ./survey/survey

// A survey never changes our files. The code in C is only granted the right to read.
claim never uses files except [files.read]

// Surveys partly received spacecraft files, and plans which bytes to request again.
data Options {
  command: Command,
  folder: cli.File,    // where the files are being received
  manifest: cli.File,  // CSV of file, size, overwritten_at
  logs: Logs,          // CSV of file, offset, length, and optionally crc32
}

Options is cli.Cli {
  command as "COMMAND"
  folder as "-f --folder DIR"
  manifest as "-m --manifest FILE"
  logs as "-l --log FILE"
}

type Logs = List<cli.File> where it.size > 0, "is required"

type Command =
  | survey                     // count each file's bytes in each state
  | map                        // list every range of every file with its state, as CSV
  | plan(PlanOptions)          // list the ranges to request and those that are deferred, as CSV
  | schedule(ScheduleOptions)  // list what to request in each of several passes, as CSV

data PlanOptions {
  commands: Size,     // the most resend commands to use
  bytes: ByteCount,   // the most bytes to request, such as 500000, 500K or 2MiB
  at: Moment?,        // when the resend will happen, in RFC 3339, if not now
  longest: Longest?,  // the most bytes in one request, such as 65535 or 64KiB
}

PlanOptions is cli.Cli {
  commands as "-c --commands N",
  bytes as "-b --bytes SIZE",
  at as "--at TIME",
  longest as "--longest SIZE"
}

data ScheduleOptions {
  passes: cli.File,      // CSV of pass, at, commands, bytes
  sent: List<cli.File>,  // CSV of pass, file, offset, length, such as an earlier schedule
  longest: Longest?,     // the most bytes in one new request, in every pass
}

ScheduleOptions is cli.Cli {
  passes as "--passes FILE", sent as "--sent FILE", longest as "--longest SIZE"
}

fn map_files(folder: Path, receipts: Receipts) -> List<FileMap> {
  claim if succeeds {
    are_maps_of(result, receipts) and result.size == receipts.manifest.products.size
  }

  claim if succeeds {
    every i, map in result {
      any inputs.judged_pieces(file, _, position) returned pieces {
        position == i and every region in map.regions {
          every at in region.span.start..region.span.end {
            region.state.has_arrived == survey.is_believed(pieces, at)
              and region.state.is_true_of(at, file.on_disk, pieces)
          }
        }
      }
    }
  }

  var maps = List<FileMap>()
  inputs.examine_each(folder, receipts, (product, file, pieces) => {
    regions = byte_map.regions(product.size, file.on_disk, pieces, span => file.zero_runs(span))
    maps.push(FileMap { file: product.file, regions })
  })

  maps
}

// Each map covers its file, and shows a byte as having a receipt just if a log has one for it.
spec fn are_maps_of(maps: [FileMap], receipts: Receipts) -> Bool {
  every i, map in maps {
    receipts.manifest.products.get(i) is some(product)
      and map.file == product.file
      and byte_map.tile(map.regions, product.size)
      and every region in map.regions {
        every at in region.span.start..region.span.end {
          receipts.covers(map.file, at) == (region.state is not :hole | :unfilled | :unlogged)
        }
      }
  }
}

fn find_needs(folder: Path, receipts: Receipts) -> List<Need> {
  claim if succeeds {
    are_needs_of(result, receipts) and result.size == receipts.manifest.products.size
  }

  // As in a map, a byte is missing exactly when none of the file's own pieces is believed for it.
  claim if succeeds {
    every i, need in result {
      any inputs.judged_pieces(_, _, position) returned pieces {
        position == i and every at in 0..need.size {
          need.missing.has(at) == not survey.is_believed(pieces, at)
        }
      }
    }
  }

  var needs = List<Need>()
  inputs.examine_each(folder, receipts, (product, _, pieces) => {
    missing = survey.missing_bytes(product.size, pieces)
    needs.push(Need {
      file: product.file,
      size: product.size,
      missing,
      overwritten_at: product.overwritten_at,
    })
  })

  needs
}

// Each need is for its file in the manifest, and has every byte that no log has a receipt for.
spec fn are_needs_of(needs: [Need], receipts: Receipts) -> Bool {
  every i, need in needs {
    receipts.manifest.products.get(i) is some(product)
      and need.file == product.file
      and need.size == product.size
      and need.overwritten_at == product.overwritten_at
      and every at in 0..need.size { need.missing.has(at) or receipts.covers(need.file, at) }
  }
}

// The summary goes to standard error, so that it can't end up in a request list.
data Output { report: Text, summary: Text? = none }

fn plan_resend(needs: [Need], options: PlanOptions) -> Output {
  // The list is that of a plan for these needs, with the budgets, time and limit that were asked
  // for.
  claim any planner.make_plan(planned, budget, resend_at, longest) returned chosen {
    planned == needs
      and budget == Budget { commands: options.commands, bytes: options.bytes }
      and longest == (options.longest else ranges.max_offset)
      and (options.at == resend_at
        or (options.at is none and any Clock.now() returned now { now == resend_at }))
      and sheet.reads_as(result.report, report.plan_rows(chosen.by_urgency(), resend_at))
  }

  resend_at = options.at else Clock.now()
  budget = Budget { commands: options.commands, bytes: options.bytes }
  chosen = planner.make_plan(needs, budget, resend_at, options.longest else division.no_limit)
  Output {
    report: report.plan_csv(chosen, resend_at),
    summary: report.plan_summary(chosen, resend_at),
  }
}

fn schedule_resends(needs: [Need], manifest: Manifest, options: ScheduleOptions) -> Output {
  // The list is that of a schedule for these needs, and for the passes and requests that were read.
  claim if succeeds {
    any scheduler.make_schedule(sent, longest) returned chosen {
      chosen.needs == needs
        and longest == (options.longest else ranges.max_offset)
        and (any inputs.read_passes(file) returned passes {
          file == options.passes and chosen.passes == passes
        })
        and (any inputs.read_sent(files, _, _, _) returned found {
          files == options.sent and found.requests == sent.requests
        })
        and sheet.reads_as(
          result.report,
          report.schedule_rows(chosen, chosen.requests_by_pass(), chosen.files_by_overwrite()),
        )
    }
  }

  sent = inputs.read_sent(options.sent, inputs.read_passes(options.passes), manifest, needs)
  chosen = scheduler.make_schedule(sent, options.longest else division.no_limit)
  Output { report: report.schedule_csv(chosen), summary: report.schedule_summary(chosen) }
}

fn run(options: Options) -> Output {
  // Every command goes by all the receipts that were read.
  claim before map_files(_, given) {
    any inputs.read_logs returned logged { identical(logged, given) }
  }

  claim before find_needs(_, given) {
    any inputs.read_logs returned logged { identical(logged, given) }
  }

  claim if succeeds {
    match options.command {
      :survey => any map_files returned maps {
        any report.survey_table(shown) returned text { shown == maps and text == result.report }
      }
      :map => any map_files returned maps { sheet.reads_as(result.report, report.map_rows(maps)) }
      :plan(asked) => any find_needs returned needs {
        any plan_resend(planned, given) returned output {
          planned == needs and given == asked and output == result
        }
      }
      :schedule(asked) => any find_needs returned needs {
        any schedule_resends(scheduled, _, given) returned output {
          scheduled == needs and given == asked and output == result
        }
      }
    }
  }

  receipts = inputs.read_logs(options.logs, inputs.read_manifest(options.manifest))
  folder = options.folder.path()
  match options.command {
    :survey => Output { report: report.survey_table(map_files(folder, receipts)) }
    :map => Output { report: report.map_csv(map_files(folder, receipts)) }
    :plan(plan_options) => plan_resend(find_needs(folder, receipts), plan_options)
    :schedule(files) => schedule_resends(find_needs(folder, receipts), receipts.manifest, files)
  }
}

// Nothing is printed until every input has been read, so a failed run leaves no partial report.
fn main() -> u8 {
  claim before io.write_stdout(text) {
    any run returned output { text == output.report }
  }

  claim if result == 0 {
    run never failed and after run returned _ { io.write_stdout returned _ }
  }

  claim io.write_stdout.calls.size <= 1

  options = cli.read<Options>("downlink", reject_repeats: true) catch e { return cli.report(e) }
  output = run(options) catch e { return io.report(1, "downlink: {e}") }
  io.write_stdout(output.report) catch e {
    return io.report(3, "downlink: the output is incomplete: {e}")
  }

  if output.summary is some(summary) { io.print_error(summary) }
  0
}
