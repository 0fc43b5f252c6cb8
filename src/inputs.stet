// Reads the manifest, the logs and the files, and says which of them a failure is about.
import cli
import grants
import io
import system
import ./disk { PartialFile }
import ./manifest { Manifest, Product }
import ./receipts { Receipts }
import ./survey { Piece }

pub data BadInput { file: Text, reason: Text }

pub BadInput is Shown {
  fn text(self) -> LogLine { "{@file}: {system.unquoted_line(@reason)}" }
}

pub fn read_manifest(file: cli.File) -> Manifest {
  text = io.read_text(file.path())
  Manifest.parse(text) catch e { fail BadInput { file: file.text(), reason: "{e}" } }
}

fn read_logs(logs: [cli.File], manifest: Manifest) -> Receipts {
  var receipts = Receipts.new(manifest)
  for log in logs {
    // Unlike io.read, a reader doesn't mind that the log is growing.
    bytes = io.reader(log.path()).read_all()
    left_out = receipts.add_log(bytes) catch e { fail BadInput { file: log.text(), reason: "{e}" } }

    if left_out.has_unfinished_line {
      warn("{log.text()}: left out its last line, which has no line ending yet")
    }

    if left_out.unlisted_count > 0 {
      warn(
        "{log.text()}: receipts for files that aren't in the manifest: {left_out.unlisted_count}"
      )
    }
  }

  receipts
}

fn warn(message: LogLine) { Log.line("downlink: warning: {message}") }

// Calls `visit` for each product in the manifest, with its file and its judged pieces.
pub fn examine_each<E>(
  path: Path,
  manifest: Manifest,
  logs: [cli.File],
  visit: fn(Product, PartialFile, [Piece]) fails E,
) {
  // The logs come first. A piece that arrives in between then lacks a receipt, and is at worst
  // requested again. The other way around, its receipt would seem to be false.
  receipts = read_logs(logs, manifest)
  folder = io.Folder.open_to_read(path)
  for position, product in manifest.products {
    file = PartialFile.open(folder, grants.readable(path), product.file)
    if file.layout.size > product.size {
      warn("{product.file}: only the {product.size} bytes that the manifest gives it are surveyed")
    }

    // Pieces arrive in any order, but the kernel only reads ahead if they're read in the file's.
    in_order = receipts.by_product[position].sorted_by(receipt => receipt.span.start)
    visit(product, file, in_order.map(receipt => file.check(receipt)))
  }
}
