// Reads the inputs and the surveyed files, and says which of them a failure is about.
import cli
import grants
import io
import system
import ./resend/needs { Need }
import ./schedule/passes { Pass }
import ./schedule/schedule { Request, Schedule }
import ./schedule/sent
import ./survey/disk { PartialFile }
import ./survey/manifest { Manifest, Product }
import ./survey/receipts { Receipts }
import ./survey/survey { Piece, has_receipt }

pub data BadInput { file: Text, reason: Text }

pub BadInput is Shown {
  fn text(self) -> LogLine { "{@file}: {system.unquoted_line(@reason)}" }
}

pub fn read_manifest(file: cli.File) -> Manifest {
  text = io.read_text(file.path())
  Manifest.parse(text) catch e { fail BadInput { file: file.text(), reason: "{e}" } }
}

pub fn read_logs(logs: [cli.File], manifest: Manifest) -> Receipts {
  claim if succeeds { identical(result.manifest, manifest) }
  claim if succeeds {
    Receipts.add_log.calls.size == logs.size and Receipts.add_log never failed
  }

  var receipts = Receipts.new(manifest)
  for log in logs {
    // Unlike io.read, a reader doesn't mind that the log is growing.
    bytes = io.reader(log.path()).read_all()
    left_out = receipts.add_log(bytes) catch e { fail BadInput { file: log.text(), reason: "{e}" } }

    for column in left_out.unchecked_columns {
      warn("{log.text()}: the column {column} isn't checked, since only crc32 is")
    }

    if left_out.has_unfinished_line {
      warn("{log.text()}: left out its last line, which has no line ending yet")
    }

    if left_out.unlisted_count > 0 {
      warn(
        "{log.text()}: receipts for files that aren't in the manifest: {left_out.unlisted_count}"
      )
    }
  }

  receipts
}

pub fn read_passes(file: cli.File) -> List<Pass> {
  text = io.read_text(file.path())
  passes.parse(text) catch e { fail BadInput { file: file.text(), reason: "{e}" } }
}

// Returns a schedule of just the sent requests. There's a need for each product in the manifest.
pub fn read_sent(files: [cli.File], listed: [Pass], manifest: Manifest, needs: [Need]) -> Schedule {
  claim if succeeds { result.needs == needs and result.passes == listed }

  // Every file is read, and none of its requests is dropped.
  claim if succeeds {
    sent.parse.calls.size == files.size and after sent.parse returned rows {
      every request in rows.requests { result.requests.has(request) }
    }
  }

  var requests = List<Request>(), unlisted = Set<Text>()
  for file in files {
    text = io.read_text(file.path())
    rows = sent.parse(text, listed, manifest) catch e {
      fail BadInput { file: file.text(), reason: "{e}" }
    }

    for name in rows.unlisted_passes {
      if unlisted.add(name) {
        warn("{file.text()}: left out the requests for {name}, which isn't one of the passes")
      }
    }

    requests.extend(rows.requests)
  }

  // The requests are checked together, so a failure names all of their files.
  Schedule.of(needs, listed, requests) catch e {
    fail BadInput { file: files.map(file => file.text()).join(", "), reason: "{e}" }
  }
}

fn warn(message: LogLine) { Log.line("downlink: warning: {message}") }

// Calls `visit` for each product in the manifest, with its file and its judged pieces.
//
// The logs have been read by now. A piece that arrives after that lacks a receipt, and is at worst
// requested again. The other way around, its receipt would seem to be false.
pub fn examine_each<E>(
  path: Path,
  receipts: Receipts,
  visit: fn(Product, PartialFile, [Piece]) fails E,
) {
  folder = io.Folder.open_to_read(path)
  for position, product in receipts.manifest.products {
    file = PartialFile.open(folder, grants.readable(path), product.file)
    if file.on_disk.size > product.size {
      warn("{product.file}: only the {product.size} bytes that the manifest gives it are surveyed")
    }

    visit(product, file, judged_pieces(file, receipts, position))
  }
}

// The pieces of the file at this position in the manifest cover just what the logs say arrived.
fn judged_pieces(file: PartialFile, receipts: Receipts, position: Size) -> List<Piece> {
  require position < receipts.by_product.size
  claim if succeeds {
    every at: Int {
      has_receipt(result, at) == receipts.covers(receipts.manifest.products[position].file, at)
    }
  }

  // Their verdicts are those of the file's own receipts, checksums and all.
  claim if succeeds {
    any PartialFile.check_all(checked, given) returned pieces {
      checked.on_disk == file.on_disk
        and given == receipts.by_product[position]
        and pieces == result
    }
  }

  file.check_all(receipts.by_product[position])
}
