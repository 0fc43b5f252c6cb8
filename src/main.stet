// The command line. README.md describes the commands and the formats.
import cli
import io
import ./byte_map
import ./inputs
import ./report { FileMap }

// Surveys partly received spacecraft files, and plans which bytes to request again.
data Options {
  command: Command,
  folder: cli.File,    // where the files are being received
  manifest: cli.File,  // CSV of file, size, overwritten_at
  logs: Logs,          // CSV of file, offset, length, and optionally crc32
}

Options is cli.Cli {
  command as "COMMAND"
  folder as "-f --folder DIR"
  manifest as "-m --manifest FILE"
  logs as "-l --log FILE"
}

type Logs = List<cli.File> where it.size > 0, "is required"

type Command =
  | survey  // count each file's bytes in each state
  | map     // list every range of every file with its state, as CSV

fn map_files(options: Options) -> List<FileMap> {
  manifest = inputs.read_manifest(options.manifest)
  var maps = List<FileMap>()
  inputs.examine_each(options.folder.path(), manifest, options.logs, (product, file, pieces) => {
    regions = byte_map.regions(product.size, file.layout, pieces, span => file.zero_runs(span))
    maps.push(FileMap { file: product.file, regions })
  })

  maps
}

fn run(options: Options) -> Text {
  match options.command {
    :survey => report.survey_table(map_files(options))
    :map => report.map_csv(map_files(options))
  }
}

// Nothing is printed until every input has been read, so a failed run leaves no partial report.
fn main() -> u8 {
  options = cli.read<Options>("downlink") catch e { return cli.report(e) }
  output = run(options) catch e { return io.report(1, "downlink: {e}") }
  io.write_stdout(output) catch e {
    return io.report(3, "downlink: the output is incomplete: {e}")
  }

  0
}
